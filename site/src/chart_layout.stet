// Where things go on the chart. Across it, a day is one unit wide. Down it, the unit is a pixel.
import time
import ../../share/booking { Booking }
import ../../share/measures { Place }
import ../../src/chart { Chart }

// A trip floats in the first part of each day, and is in camp for the rest.
pub const arrival = 0.45

const river_height = 500
const least_row_gap = 22
const margin = 18

pub data Row { place: Place, y: Int }

pub type Rows { pub readonly all: List<Row>, pub readonly height: Int }

// Gives each place a row. They're to scale, except where that would crowd their labels.
pub fn Rows.new(chart: Chart, offer: Booking?) -> Rows {
  places = places_on(chart, offer)
  length = places[places.size - 1].mile - places[0].mile
  var all = List<Row>(), y = margin
  for i, place in places {
    if i > 0 {
      y += max(least_row_gap, (place.mile - places[i - 1].mile).units * river_height / length.units)
    }

    all.push(Row { place, y })
  }

  Rows { all, height: y + margin }
}

// A trip may have stayed somewhere that has since been moved or removed.
fn places_on(chart: Chart, offer: Booking?) -> List<Place> {
  var places = Set.of([chart.put_in, chart.take_out])
  for listed in chart.camps {
    places.add(Place { name: listed.camp.name, mile: listed.camp.mile })
  }

  var routes = chart.trips.map(trip => copy trip.booking.route)
  if offer is some(booking) { routes.push(booking.route) }
  for route in routes {
    for day in 0..route.stops.size + 2 { places.add(route.start_of(day)) }
  }

  var sorted = List<Place>()
  for place in places { sorted.push(place) }
  sorted.sorted_by(place => place.mile)
}

pub fn Rows.y_of(self, place: Place) -> Int? { @all.first_where(row => row.place == place)?.y }

pub fn column_of(chart: Chart, date: time.Date) -> Int { time.days_between(chart.first, date) }

// The points of a trip's line, as SVG writes them.
pub fn Rows.line(self, chart: Chart, booking: Booking) -> Text {
  var points = List<Text>()
  for day in 0..=booking.request.nights {
    x = F64(column_of(chart, booking.request.launch) + day)
    if @y_of(booking.route.start_of(day)) is some(y) { points.push("{x.to_fixed(2)},{y}") }
    if @y_of(booking.route.start_of(day + 1)) is some(y) {
      points.push("{(x + arrival).to_fixed(2)},{y}")
    }
  }

  points.join(" ")
}
