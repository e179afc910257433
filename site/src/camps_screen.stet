// The list of the river's camps.
import fields
import icons { Icon }
import extra/data_table
import ../../share/measures { Miles }
import ../../src/account
import ../../src/camps { Camp, ListedCamp }
import ../../src/river
import ./camp_forms { NewCampDialog }
import ./layout { Shell }
import ./river_screen { NoRiverYet }

data CampRow { id: Text, name: Text, mile: Miles, capacity: Int, remark: Text }

CampRow is fields.Fields

const columns = [
  data_table.column("name", "Camp"),
  data_table.column("mile", "Mile"),
  data_table.column("capacity", "Holds"),
  data_table.column("remark", "What it's like", sortable: false, cell_class: "wrap"),
]

fn CampRow.new(listed: ListedCamp) -> CampRow {
  Camp { name, mile, capacity, remark } = listed.camp
  CampRow { id: listed.id, name, mile, capacity, remark }
}

view CampsScreen() at "/camps" in Shell {
  live overview = await Server.river.overview()
  live listed = await Server.camps.list()
  live is_manager = await Server.account.is_staff()
  var is_adding = false

  <title>"Camps"</title>
  <main class="flow">
    if @overview.settings is some(settings) {
      (put_in, take_out) = (settings.put_in, settings.take_out)
      <header>
        <hgroup>
          <h1>"Camps"</h1>
          <p>
            "{settings.name}, {take_out.mile - put_in.mile} miles from {put_in.name} to {take_out.name}"
          </p>
        </hgroup>
        if @is_manager {
          <a class="button" href="/river">"Edit the river"</a>
          <button class="primary" on.click={@is_adding = true}>
            <Icon name={icons.plus}/>
            "Add a camp"
          </button>
        }
      </header>
      <CampTable listed={@listed}/>
    } else {
      <NoRiverYet is_manager={@is_manager}/>
    }
    if @is_adding { <NewCampDialog on.close={@is_adding = false}/> }
  </main>
}

view CampTable(listed: List<ListedCamp>) {
  live rows = listed.map(it => CampRow(it))
  live table =
    data_table.table(@rows, row => row.id, columns, default_sort: "mile", is_paged: false)

  <data_table.Search table={@table} label="Search camps"/>
  <data_table.Table table={@table} label="Camps" empty="No camps are listed yet.">
    view cell(row, field) {
      match field {
        "name" => <a class="row-link" href="/camps/{row.id}">{row.name}</a>
        "mile" => "{row.mile}"
        else => "{@table.cell_text(row, field)}"
      }
    }
  </data_table.Table>
}
