// The chart: dates run across, the river runs down, and each trip is a line that steps from camp to
// camp. Only the lines are SVG, so the chart can stretch without stretching its text.
import locale
import ../../share/booking { Booking }
import ../../share/calendar { days_after }
import ../../share/measures { Place }
import ../../src/chart { Chart }
import ../../src/closures { Closure }
import ./chart_layout { Rows, arrival, column_of }
import ./words

// While a trip is `highlighted`, by its id, the others fade. With no legend to name them, the
// trips are gray, and an `offer` is drawn over them.
pub view RiverChart(
  chart: Chart,
  edit highlighted: Text?,
  has_legend: Bool = true,
  offer: Booking? = none,
) {
  live rows = Rows(chart, offer)

  <div class="chart" role="group" aria-label="Trips moving downriver, by date" tabindex="0">
    <div class="sheet" style.--days="{chart.days}">
      <div class="corner">"Mile"</div>
      <Dates chart={chart}/>
      <PlaceLabels chart={chart} rows={@rows}/>
      <div class="plot" class.gray={not has_legend} style.height="{@rows.height}px">
        <Grid chart={chart} rows={@rows}/>
        for closure in chart.closures {
          <ClosedNights chart={chart} rows={@rows} closure={closure}/>
        }
        for index, trip in chart.trips key trip.id {
          <a
            class="trip series-{index % 10 + 1}"
            class.faded={@highlighted is some(id) and id != trip.id}
            href="/trips/{trip.id}"
            aria-label="{trip.name} on the chart"
            on.pointerenter={@highlighted = trip.id}
            on.pointerleave={@highlighted = none}
          >
            <Course
              chart={chart}
              rows={@rows}
              booking={trip.booking}
              name={trip.name}
              tag={if has_legend { "{index + 1}" } else { "" }}
            />
          </a>
        }
        if offer is some(booking) {
          <div class="trip offer series-1">
            <Course chart={chart} rows={@rows} booking={booking} name="This trip" tag={none}/>
          </div>
        }
      </div>
    </div>
  </div>
}

view Dates(chart: Chart) {
  <div class="dates">
    for column in 0..chart.days key column {
      date = days_after(chart.first, column)
      <div class.today={date == chart.today}>
        <small>
          if column == 0 or date.day == 1 {
            <b>{locale.date(date, :short_month)}</b>
          } else {
            {locale.date(date, :short_weekday)}
          }
        </small>
        <span>"{date.day}"</span>
      </div>
    }
  </div>
}

view PlaceLabels(chart: Chart, rows: Rows) {
  <div class="places">
    for i, row in rows.all key i {
      <div
        class.landing={row.place == chart.put_in or row.place == chart.take_out}
        style.top="{row.y}px"
      >
        <span>{row.place.name}</span>
        <small>"{row.place.mile}"</small>
      </div>
    }
  </div>
}

view Grid(chart: Chart, rows: Rows) {
  for column in 0..chart.days key column {
    date = days_after(chart.first, column)
    <div class="day" class.weekend={date.weekday() > 5} class.today={date == chart.today}></div>
  }
  for i, row in rows.all key i { <div class="rule" style.top="{row.y}px"></div> }
}

view ClosedNights(chart: Chart, rows: Rows, closure: Closure) {
  camp = chart.camps.first_where(it => it.id == closure.camp_id)?.camp else return
  y = rows.y_of(Place { name: camp.name, mile: camp.mile }) else return

  for column in max(0, column_of(chart, closure.first))..min(
    chart.days,
    column_of(chart, closure.last) + 1,
  )
      key column {
    <Mark
      class="closure"
      chart={chart}
      column={column}
      y={y}
      data-tip="{camp.name} is closed: {closure.reason}"
    />
  }
}

// One trip's line, with a mark for each night that's on the chart. With no `tag`, the marks have
// the nights' numbers.
view Course(chart: Chart, rows: Rows, booking: Booking, name: Str, tag: Text?) {
  <svg viewBox="0 0 {chart.days} {rows.height}" preserveAspectRatio="none" aria-hidden="true">
    <polyline points={rows.line(chart, booking)}/>
  </svg>
  for index, stop in booking.route.stops key index {
    night = booking.request.night(index)
    column = column_of(chart, night)
    if not (0 <= column < chart.days) { continue }
    y = rows.y_of(booking.route.start_of(index + 1)) else continue
    <Mark
      class="night"
      chart={chart}
      column={column}
      y={y}
      data-tip="{name}: {stop.name}, {words.day_name(night)}"
    >
      {tag else "{index + 1}"}
    </Mark>
  }
}

// Covers the part of a day that's spent in camp.
view Mark(chart: Chart, column: Int, y: Int, children: view(), ...span) {
  <span
    style.left="{100.0 * (F64(column) + arrival) / F64(chart.days)}%"
    style.width="{100.0 * (1.0 - arrival) / F64(chart.days)}%"
    style.top="{y}px"
    ...
  >
    children()
  </span>
}
