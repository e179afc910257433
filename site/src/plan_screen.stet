// Where a leader describes a trip, sees the gentlest chain for it, and reserves that. What they've
// asked for is kept in the address, so a plan can be bookmarked or sent to someone.
import locale
import ../../share/booking { Booking, DailyLimit, Nights, Route, max_nights }
import ../../share/calendar { CalendarDay }
import ../../share/measures { People, max_people }
import ../../src/account
import ../../src/camps { ListedCamp }
import ../../src/planner { Inquiry, Plan }
import ../../src/trips { Trip }
import ./changing { ChangedMeanwhile }
import ./itinerary { Itinerary }
import ./layout { Field, Shell }
import ./no_offer { NoOffer }
import ./picks { CampPicker, PicksInForce }
import ./request_fields { LimitField, NumberField, RequestFields }
import ./river_chart { RiverChart }
import ./river_screen { NoRiverYet }
import ./saving { ChangeForm, ReserveForm }
import ./words

view PlanScreen(
  trip: Text? = none,
  was: Text? = none,
  edit launch: CalendarDay? = none,
  edit people: People = 12,
  edit nights: Nights = 4,
  edit miles: DailyLimit = 20,
  edit camps: Text = "",
) at "/plan" in Shell {
  live answer = await Server.planner.plan(inquiry(@launch, @people, @nights, @miles, trip, @camps))
  live listed_camps = await Server.camps.list()
  live is_manager = await Server.account.is_staff()
  live offer: Booking? = if @answer?.outcome is some(:offer(booking)) { booking } else { none }
  live offers = saving.reading(
    entered: inquiry(@launch, @people, @nights, @miles, trip, @camps),
    answered: @answer?.inquiry,
    offer: @offer,
  )
  var trip_name = ""
  var highlighted: Text? = none

  <title>"Plan a trip"</title>
  <main class="flow">
    if @answer is none { <NoRiverYet is_manager={@is_manager}/> }
    plan = @answer else return
    <Heading replacing={plan.replacing} on.keep={@camps = picks.of_route(value)}/>
    if plan.replacing is some(changed) and saving.has_changed(changed, was, @offers) {
      <ChangedMeanwhile trip={changed} was={was}/>
    }

    // Starting again also clears a field that can't be read, whose var hasn't changed.
    <RequestFields key={was}>
      <Field
        label="Launch date"
        form={request_fields.form_id}
        required
        type="date"
        value={@launch else plan.request.launch}
        on.change={@launch = value}
      />
      <NumberField
        label="People, with guides"
        allowed="Enter from 1 to {max_people} people."
        type="number"
        min="1"
        value={edit @people}
      />
      <NumberField
        label="Nights"
        allowed="Enter from 1 to {max_nights} nights."
        type="number"
        min="1"
        value={edit @nights}
      />
      <LimitField value={edit @miles}/>
    </RequestFields>
    <Week plan={plan} on.choose={@launch = value}/>
    <PicksInForce outcome={plan.outcome} picks={edit @camps}/>
    <div class="halves">
      if @offer is some(booking) {
        <div class="card stack">
          <Itinerary booking={booking} camps={@listed_camps}>
            view beside(night) {
              <CampPicker night={night} swaps={plan.swaps[night]} picks={edit @camps}/>
            }
          </Itinerary>
          if plan.replacing is some(current) {
            <ChangeForm
              booking={booking}
              offers={@offers}
              trip={current}
              was={was}
              on.refuse={@offers.mark_read()}
              key={(booking.request, plan.inquiry.picks, current.id, was)}
            />
          } else {
            <ReserveForm
              booking={booking}
              offers={@offers}
              name={edit @trip_name}
              on.refuse={@offers.mark_read()}
              key={(booking.request, plan.inquiry.picks)}
            />
          }
        </div>
      } else {
        <NoOffer
          outcome={plan.outcome}
          advice={no_offer.planning_advice(plan.outcome, plan.inquiry.picks)}
          people={plan.request.people}
          nights={plan.request.nights}
          daily_limit={plan.request.daily_limit}
          on.allow={@miles = value}
          on.clear_picks={@camps = ""}
        />
      }
      <RiverChart
        chart={plan.others}
        highlighted={edit @highlighted}
        has_legend={false}
        offer={@offer}
      />
    </div>
  </main>
}

fn inquiry(
  launch: CalendarDay?,
  people: People,
  nights: Nights,
  daily_limit: DailyLimit,
  trip_id: Text?,
  camps: Str,
) -> Inquiry {
  Inquiry { launch, people, nights, daily_limit, trip_id, picks: picks.read(camps) }
}

view Heading(replacing: Trip?, on.keep: Route) {
  if replacing is some(trip) {
    camp_names = trip.booking.route.stops.map(stop => Text(stop.name))
    <header>
      <hgroup>
        <h1>"Change {trip.name}"</h1>
        <p>
          "Until you save, it keeps {locale.list(camp_names)}, {words.trip_dates(trip.booking.request)}."
        </p>
      </hgroup>
      <a class="button ghost" href="/trips/{trip.id}">"Back to the trip"</a>
      <button on.click={on.keep(trip.booking.route)}>"Keep the same camps"</button>
    </header>
  } else {
    <hgroup>
      <h1>"Plan a trip"</h1>
      <p>"You get the chain of free camps that keeps your longest day as short as it can be."</p>
    </hgroup>
  }
}

// The same trip on nearby dates.
view Week(plan: Plan, on.choose: CalendarDay) {
  if plan.week.is_empty() { return }
  <div class="week" role="group" aria-labelledby="week-title">
    <p id="week-title" class="muted">
      "Your longest day"
      if picks.has_any(plan.inquiry.picks) { " with your picks" }
      ", if you launch on…"
    </p>
    for other in plan.week {
      <button
        class="plain"
        class.fits={other.longest_day is some(miles) and miles <= plan.request.daily_limit}
        aria-pressed={other.launch == plan.request.launch}
        on.click={on.choose(other.launch)}
      >
        <small>{words.day_name(other.launch)}</small>
        <strong>
          if other.longest_day is some(miles) { "{miles} mi" } else { "None" }
        </strong>
      </button>
    }
  </div>
}
