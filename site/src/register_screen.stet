// One area's list of streets.
import browser
import csv
import fields
import icons { Icon }
import locale
import time
import extra/data_table { DataTable }
import ../../src/account
import ../../src/streets { ListedStreet, RetiredStreet }
import ./layout { Day, Shell }
import ./name_lists
import ./record_dialog { RecordDialog }
import ./register_dialogs { RenameAreaDialog, RetireButton }

view RegisterScreen(area_id: Text) at "/streets/{area_id}" in Shell {
  live me = await Server.account.me()
  live register = await Server.streets.register(area_id)
  live is_registrar = @me.role is :registrar
  var is_renaming = false
  var is_recording = false

  <title>{@register.area}</title>
  <header>
    <hgroup>
      <h1>{@register.area}</h1>
      <p>{summary(@register.streets)}</p>
    </hgroup>
    <button class="ghost" on.click={download(@register)}>
      <Icon name={icons.download}/>"Download"
    </button>
    if @is_registrar {
      <button class="ghost" on.click={@is_renaming = true}>
        <Icon name={icons.pencil}/>"Rename area"
      </button>
      <button class="primary" on.click={@is_recording = true}>
        <Icon name={icons.list_plus}/>"Record streets"
      </button>
    }
  </header>
  <StreetTable area_id={area_id} listed={@register.streets} may_retire={@is_registrar}/>
  if not @register.retired.is_empty() { <RetiredStreets retired={@register.retired}/> }
  if @is_recording {
    <RecordDialog area_id={area_id} on.close={@is_recording = false}/>
  }
  if @is_renaming {
    <RenameAreaDialog area_id={area_id} name={@register.area} on.close={@is_renaming = false}/>
  }
}

fn summary(listed: [ListedStreet]) -> Text {
  alike = listed.count(street => street.look_alike_count > 0)
  total = listed.size.with_noun("street", "streets")
  if alike == 0 { total } else { "{total}, {alike} with a look-alike" }
}

// Saves the list as a spreadsheet, which a dispatch system can import.
fn download(register: streets.Register) {
  var sheet = csv.Writer.for_people(',', [:words, :words, :general])
  sheet.write_row(["Street", "Dispatch area", "Soundex"])
  for street in register.streets.sorted_by(it => it.name.lower_ascii()) {
    sheet.write_row([street.name, register.area, street.code])
  }

  // Excel needs the byte-order mark to read accents.
  Files.download(File(["\u{feff}{sheet.take_text()}"], "{register.area} streets.csv"))
}

data Row {
  id: Text,
  name: Text,
  code: Text,
  resembles: Text,
  source: Text,
  by: Text?,
  added: Moment,
  is_timed: Bool,  // false if only the day is known, which `added` then begins in UTC
}

Row is fields.Fields

fn Row.new(street: ListedStreet) -> Row {
  Row {
    id: street.id,
    name: street.name,
    code: street.code,
    resembles: name_lists.with_rest_counted(street.look_alikes, street.look_alike_count),
    source: if street.origin is :approved { "Approved" } else { "Recorded" },
    by: street.added_by,
    added: street.added_at else street.added_on.start_of_day(),
    is_timed: street.added_at is not none,
  }
}

fn columns(may_retire: Bool) -> List<data_table.Column> {
  var all: List<data_table.Column> = [
    data_table.column("name", "Street", cell_class: "name"),
    data_table.column("code", "Soundex", cell_class: "card-top"),
    data_table.column("resembles", "Resembles", cell_class: "wrap"),
    data_table.column("source", "Source", filter: true, cell_class: "wide-only"),
    data_table.column("added", "Listed", cell_class: "wide-only"),
  ]
  if may_retire { all.push(data_table.actions_column("Actions", 88)) }
  all
}

view StreetTable(area_id: Text, listed: List<ListedStreet>, may_retire: Bool) {
  live rows = listed.map(street => Row(street))
  live table = data_table.table(@rows, row => row.id, columns(may_retire), default_sort: "name")

  <DataTable table={@table} label="Streets" empty="No streets are listed in this area yet.">
    view cell(row, field) {
      match field {
        "code" => <code>{row.code}</code>
        "resembles" => if not row.resembles.is_empty() {
          <span class="look-alikes warning">{row.resembles}</span>
        }
        "source" => <span class="source">
          {row.source}
          if row.by is some(by) { <span class="muted">" by {by}"</span> }
        </span>
        "added" => if row.is_timed {
          <Day at={row.added}/>
        } else {
          "{locale.date(time.date(row.added))}"
        }
        "actions" => <RetireButton area_id={area_id} id={row.id} name={row.name}/>
        else => "{@table.cell_text(row, field)}"
      }
    }
  </DataTable>
}

view RetiredStreets(retired: List<RetiredStreet>) {
  <section>
    <h2>"Retired streets"</h2>
    <ul class="list retired">
      for street in retired {
        <li>
          <div>{street.name}<small>{street.reason}</small></div>
          <small class="muted">"{street.by}, "<Day at={street.at}/></small>
        </li>
      }
    </ul>
  </section>
}
