// The first screen: every trip moving downriver, by date.
import icons { Icon }
import locale
import ../../share/calendar { CalendarDay, days_after }
import ../../src/account
import ../../src/chart { Chart, Span }
import ../../src/trips
import ./closed_ahead { ClosedAhead }
import ./layout { Shell }
import ./river_chart { RiverChart }
import ./river_screen { NoRiverYet }
import ./words

view ChartScreen(edit first: CalendarDay? = none, edit days: Span = 14) at "/" in Shell {
  live answer = await Server.chart.between(@first, @days)
  live is_manager = await Server.account.is_staff()
  live closed_ahead = await Server.trips.with_closed_camps()
  var highlighted: Text? = none

  <title>"On the river"</title>
  <main class="flow">
    if @answer is none { <NoRiverYet is_manager={@is_manager}/> }
    shown = @answer else return
    <header>
      <hgroup>
        <h1>{shown.river_name}</h1>
        <p>{words.date_range(shown.first, days_after(shown.first, shown.days - 1))}</p>
      </hgroup>
      <a class="button primary" href="/plan"><Icon name={icons.route}/>"Plan a trip"</a>
    </header>
    <ClosedAhead trips={@closed_ahead}/>
    <Controls chart={shown} first={edit @first} days={edit @days}/>
    <div class="board">
      <RiverChart chart={shown} highlighted={edit @highlighted}/>
      <Legend chart={shown} highlighted={edit @highlighted}/>
    </div>
  </main>
}

view Controls(chart: Chart, edit first: CalendarDay?, edit days: Span) {
  fn move_by(count: Int) {
    @first = CalendarDay.of(days_after(@first else chart.today, count))
  }

  <div class="row controls">
    <button class="icon" aria-label="A week earlier" on.click={move_by(-7)}>
      <Icon name={icons.chevron_left}/>
    </button>
    <button on.click={@first = none}>"Today"</button>
    <button class="icon" aria-label="A week later" on.click={move_by(7)}>
      <Icon name={icons.chevron_right}/>
    </button>
    <input
      type="date"
      aria-label="First day"
      value={@first else chart.today}
      on.change={@first = CalendarDay.of(value)}
    />
    <div class="segmented end wide-only">
      for weeks in [1, 2, 4] {
        <button aria-pressed={@days == 7 * weeks} on.click={@days = 7 * weeks}>
          {weeks.with_noun("week", "weeks")}
        </button>
      }
    </div>
  </div>
}

view Legend(chart: Chart, edit highlighted: Text?) {
  <aside aria-label="Trips on the chart">
    <ol class="legend">
      for index, trip in chart.trips key trip.id {
        request = trip.booking.request
        <li>
          <a
            class="series-{index % 10 + 1}"
            class.highlighted={@highlighted == trip.id}
            href="/trips/{trip.id}"
            on.pointerenter={@highlighted = trip.id}
            on.pointerleave={@highlighted = none}
            on.focus={@highlighted = trip.id}
            on.blur={@highlighted = none}
          >
            <span class="tag">"{index + 1}"</span>
            <strong>{trip.name}</strong>
            <small>
              "{locale.date(request.launch, :month_and_day)} · {words.people(request.people)} · "
              <span>{trip.leader}</span>
            </small>
            if not trip.closed_nights.is_empty() {
              <span class="badge warning">"Camp closed"</span>
            }
          </a>
        </li>
      }
    </ol>
    if chart.trips.is_empty() { <p class="muted">"Nobody is on the river on these days."</p> }
    if not chart.closures.is_empty() { <p class="muted">"A striped night is closed."</p> }
    if chart.next_launch is some(launch) {
      <a class="next" href="/?first={launch}&days={chart.days}">
        "Next launch: {locale.date(launch)}"
      </a>
    }
  </aside>
}
