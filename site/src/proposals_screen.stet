// Every proposal that this person may read, open or closed.
import fields
import extra/data_table { DataTable, FilterOption }
import ../../src/proposals { Summary }
import ../../src/stages { Stage }
import ./layout { Day, Shell }
import ./standing { StageBadge }

data Row {
  id: Text,
  name: Text,
  stage: Stage,
  area: Text,
  development: Text,
  developer: Text,
  proposed_at: Moment,
}

Row is fields.Fields

fn Row.new(summary: Summary) -> Row {
  Summary { id, name, stage, area, development, developer, proposed_at, .. } = summary
  Row { id, name, stage, area, development, developer, proposed_at }
}

fn columns() -> List<data_table.Column> {
  options = Stage.all.map(stage => FilterOption { value: stage.name, label: standing.label(stage) })
  [
    data_table.column("name", "Name"),
    data_table.column("stage", "Stage", options: options, cell_class: "card-top"),
    data_table.column("area", "Area", filter: true),
    data_table.column("development", "Development", cell_class: "wrap"),
    data_table.column("developer", "Developer"),
    data_table.column("proposed_at", "Proposed"),
  ]
}

view ProposalsScreen() at "/proposals" in Shell {
  live listed = await Server.proposals.list()
  live rows = @listed.map(summary => Row(summary))
  live table = data_table.table(@rows, row => row.id, columns(), default_sort: "-proposed_at")

  <title>"Proposals"</title>
  <header>
    <hgroup><h1>"Proposals"</h1><p>"Open and closed, with the newest first."</p></hgroup>
  </header>
  <DataTable table={@table} label="Proposals" empty="There are no proposals yet.">
    view cell(row, field) {
      match field {
        "name" => <a class="row-link" href="/proposals/{row.id}">{row.name}</a>
        "stage" => <StageBadge stage={row.stage}/>
        "proposed_at" => <Day at={row.proposed_at}/>
        else => "{@table.cell_text(row, field)}"
      }
    }
  </DataTable>
}
