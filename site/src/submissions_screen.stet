// Every submission that this person may read.
import fields
import icons { Icon }
import extra/data_table { DataTable }
import ../../src/account
import ../../src/submission_files { Overview }
import ./layout { Day, Shell }

data Row {
  id: Text,
  development: Text,
  named: Text,
  area: Text,
  developer: Text,
  submitted_at: Moment,
}

Row is fields.Fields

fn Row.new(overview: Overview) -> Row {
  Overview { id, development, area, developer, submitted_at, .. } = overview
  named = "{overview.named_count} of {overview.street_count}"
  Row { id, development, named, area, developer, submitted_at }
}

fn columns() -> List<data_table.Column> {
  [
    data_table.column("development", "Development", cell_class: "wrap"),
    data_table.column("named", "Streets named", sortable: false),
    data_table.column("area", "Area", filter: true),
    data_table.column("developer", "Developer"),
    data_table.column("submitted_at", "Submitted"),
  ]
}

view SubmissionsScreen() at "/submissions" in Shell {
  live me = await Server.account.me()
  live listed = await Server.submission_files.list()
  live rows = @listed.map(overview => Row(overview))
  live table = data_table.table(@rows, row => row.id, columns(), default_sort: "-submitted_at")

  <title>"Submissions"</title>
  <header>
    <hgroup><h1>"Submissions"</h1><p>"Whole developments, with the newest first."</p></hgroup>
    if @me.role is :developer {
      <a class="button primary" href="/submissions/new">
        <Icon name={icons.plus}/>"Submit a development"
      </a>
    }
  </header>
  <DataTable table={@table} label="Submissions" empty="There are no submissions yet.">
    view cell(row, field) {
      match field {
        "development" => <a class="row-link" href="/submissions/{row.id}">{row.development}</a>
        "submitted_at" => <Day at={row.submitted_at}/>
        else => "{@table.cell_text(row, field)}"
      }
    }
  </DataTable>
}
