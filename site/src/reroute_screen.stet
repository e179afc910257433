// Where a manager finds a new way on for a trip that's on the river, and saves it.
import ../../share/booking { Booking, DailyLimit, max_nights }
import ../../share/changes
import ../../src/camps
import ../../src/planner { RerouteInquiry, ReroutePlan }
import ../../src/trips { RerouteOffer }
import ./itinerary { Itinerary }
import ./layout { Shell }
import ./no_offer { NoOffer }
import ./picks { CampPicker, PicksInForce }
import ./request_fields { LimitField, NumberField, RequestFields }
import ./reroutes_panel { ReroutesPanel }
import ./river_chart { RiverChart }
import ./saving { RerouteForm }
import ./words

// `earlier` is how many reroutes the trip had when Reroute was pressed.
view RerouteScreen(
  id: Text,
  earlier: Size = 0,
  edit nights: Size? = none,
  edit miles: DailyLimit? = none,
  edit camps: Text = "",
) at "/trips/{id}/reroute" in Shell {
  live plan = await Server.planner.reroute(inquiry(id, @nights, @miles, @camps))
  live listed_camps = await Server.camps.list()
  live slept = @plan.trip.booking.stops_before(@plan.today).size
  live offer = offer_in(@plan)
  live offers = saving.reading(
    entered: inquiry(id, @nights, @miles, @camps),
    answered: @plan.inquiry,
    offer: @offer,
  )
  var known_reroutes = earlier
  var highlighted: Text? = none

  <title>"Reroute {@plan.trip.name}"</title>
  <main class="flow">
    <Heading plan={@plan}/>
    if @plan.trip.reroutes.size > earlier and @offers.just_saved is none {
      <div class="alert warning" role="alert">
        "This trip has been rerouted as follows, and saving would replace that."
      </div>
      <ReroutesPanel reroutes={@plan.trip.reroutes[earlier..]}/>
    }
    <Fields
      nights={@nights else @plan.nights}
      miles={@miles else @plan.daily_limit}
      most_nights={max_nights - @slept}
      on.nights={@nights = value}
      on.miles={@miles = value}
    />
    <PicksInForce outcome={@plan.outcome} picks={edit @camps}/>
    <div class="halves">
      if @offer is some(offer) and @plan.shown is some(booking) {
        <div class="card stack">
          <Itinerary booking={booking} camps={@listed_camps}>
            view beside(night) {
              if night < @slept {
                <span class="badge">"Passed"</span>
              } else if @plan.swaps.get(night - @slept) is some(swaps) {
                <CampPicker night={night} swaps={swaps} picks={edit @camps}/>
              }
              <NightChange saved={@plan.trip.booking} offered={booking} night={night}/>
            }
          </Itinerary>
          <RerouteForm
            offer={offer}
            offers={@offers}
            known_reroutes={edit @known_reroutes}
            on.refuse={
              @offers.mark_read()
              @known_reroutes = @plan.trip.reroutes.size
            }
            key={@plan.inquiry}
          />
        </div>
      } else {
        <NoOffer
          outcome={@plan.outcome}
          advice={no_offer.rerouting_advice(@plan.outcome, @plan.inquiry.picks)}
          people={@plan.trip.booking.request.people}
          nights={@plan.nights}
          daily_limit={@plan.daily_limit}
          on.allow={@miles = value}
          on.clear_picks={@camps = ""}
        />
      }
      <RiverChart
        chart={@plan.others}
        highlighted={edit @highlighted}
        has_legend={false}
        offer={@plan.shown}
      />
    </div>
  </main>
}

fn inquiry(trip_id: Str, nights: Size?, daily_limit: DailyLimit?, camps: Str) -> RerouteInquiry {
  RerouteInquiry { trip_id, nights, daily_limit, picks: picks.read(camps) }
}

fn offer_in(plan: ReroutePlan) -> RerouteOffer? {
  :offer(booking) = plan.outcome else return none
  RerouteOffer {
    trip_id: plan.trip.id,
    date: plan.today,
    earlier_reroutes: plan.trip.reroutes.size,
    booking,
  }
}

view Heading(plan: ReroutePlan) {
  live booking = plan.trip.booking
  live start = @booking.route.start_of(@booking.stops_before(plan.today).size)

  <header>
    <hgroup>
      <h1>"Reroute {plan.trip.name}"</h1>
      <p>
        "Its launch on {words.day_name(@booking.request.launch)}, its {words.people(@booking.request.people)} and the nights before today are fixed."
      </p>
      <p>
        "Today, {words.day_name(plan.today)}, it starts from {@start.name}, at mile {@start.mile}. With 0 nights it takes out today."
      </p>
    </hgroup>
    <a class="button ghost" href="/trips/{plan.trip.id}">"Back to the trip"</a>
  </header>
}

// What the reroute's record would say of this night, if anything.
view NightChange(saved: Booking, offered: Booking, night: Int) {
  date = offered.request.night(night)
  changed = changes.between(saved, offered).nights.first_where(it => it.night == date) else return

  <span class="night-change">
    if changed.was is some(stop) { "In place of {stop.name}" } else { "Added night" }
  </span>
}

// The fields have vars of their own, since they follow the trip until something is typed.
view Fields(
  nights: Size,
  miles: DailyLimit,
  most_nights: Int,
  on.nights: Size,
  on.miles: DailyLimit,
) {
  var typed_nights: Size = nights
  var typed_miles: DailyLimit = miles

  task follow {
    restart on (nights, miles)

    @typed_nights = nights
    @typed_miles = miles
  }

  <RequestFields>
    <NumberField
      label="Nights still to come"
      allowed="Enter from 0 to {most_nights} nights. A trip has at most {max_nights} in all."
      type="number"
      min="0"
      max="{most_nights}"
      value={edit @typed_nights}
      on.input={on.nights(@typed_nights)}
    />
    <LimitField value={edit @typed_miles} on.input={on.miles(@typed_miles)}/>
  </RequestFields>
}
