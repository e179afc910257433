// The trip book, as a table.
import fields
import time { Date }
import extra/data_table
import ../../share/measures { Miles }
import ../../src/trips { Trip }
import ./layout { Shell }
import ./trip_screen { StatusBadge }
import ./words

data TripRow {
  id: Text,
  name: Text,
  leader: Text,
  launch: Date,
  nights: Int,
  people: Int,
  longest_day: Miles,
}

TripRow is fields.Fields

const columns = [
  data_table.column("name", "Trip", cell_class: "wrap"),
  data_table.column("phase", "Status", cell_class: "card-top", has_data: false),
  data_table.column("leader", "Leader"),
  data_table.column("launch", "Dates"),
  data_table.column("nights", "Nights"),
  data_table.column("people", "People"),
  data_table.column("longest_day", "Longest day"),
]

fn TripRow.new(trip: Trip) -> TripRow {
  request = trip.booking.request
  TripRow {
    id: trip.id,
    name: trip.name,
    leader: trip.leader,
    launch: request.launch,
    nights: request.nights,
    people: request.people,
    longest_day: trip.booking.route.longest_day(),
  }
}

view TripsScreen(edit past: Bool = false, edit mine: Bool = false) at "/trips" in Shell {
  live listed = await Server.trips.list(@past)
  live by_id = Map.of(@listed, trip => (Text(trip.id), copy trip))
  live rows = @listed.filter(trip => trip.is_mine or not @mine).map(trip => TripRow(trip))
  live order = if @past { "-launch" } else { "launch" }
  live table = data_table.table(@rows, row => row.id, columns, default_sort: @order)

  <title>"Trips"</title>
  <main class="flow">
    <header>
      <h1>"Trips"</h1>
      <a class="button primary" href="/plan">"Plan a trip"</a>
    </header>
    <div class="row">
      <div class="segmented">
        <button aria-pressed={not @past} on.click={@past = false}>"Ahead"</button>
        <button aria-pressed={@past} on.click={@past = true}>"Past"</button>
      </div>
      <label><input type="checkbox" checked={edit @mine}/> "Only mine"</label>
      <div class="end"><data_table.Search table={@table} label="Search trips"/></div>
    </div>
    <data_table.Table table={@table} label="Trips" empty="There are no trips to show.">
      view cell(row, field) {
        trip = @by_id.get(row.id) else return
        match field {
          "name" => <a class="row-link" href="/trips/{row.id}">{row.name}</a>
          "phase" => {
            <StatusBadge trip={trip}/>
            if not trip.reroutes.is_empty() { " " <span class="badge">"Rerouted"</span> }
          }
          "launch" => "{words.trip_dates(trip.booking.request)}"
          "longest_day" => "{row.longest_day} mi"
          else => "{@table.cell_text(row, field)}"
        }
      }
    </data_table.Table>
    <data_table.Footer table={@table}/>
  </main>
}
