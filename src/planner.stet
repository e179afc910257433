// What the screens for planning and rerouting ask, and what they're sent. search.stet finds the
// route.

import time { Date }
import server/backend { Now, User }
import ../share/booking { Booking, DailyLimit, Nights, Request, Stop, max_nights }
import ../share/calendar { CalendarDay, days_after }
import ../share/measures { People }
import ./access
import ./availability
import ./chart { Chart }
import ./offers { Wish }
import ./search { OtherLaunch, Outcome, Search }
import ./state { State }
import ./trips { Trip }

// What the planner's screen asks. With no launch date, it's for today on the river.
pub data Inquiry {
  launch: CalendarDay?,
  people: People,
  nights: Nights,
  daily_limit: DailyLimit,
  trip_id: Text? = none,   // A trip to change, in place of making a new one.
  picks: List<Text> = [],  // For each night, the id of a camp to insist on, or else "".
}

pub data Plan {
  inquiry: Inquiry,  // What this answers, since a screen may have asked something else by now.
  request: Request,
  outcome: Outcome,
  swaps: List<List<Stop>>,  // For each night, the camps that could be picked.
  week: List<OtherLaunch>,
  replacing: Trip?,
  others: Chart,  // Who else is on the river then.
}

// What the screen for rerouting asks. `nights` are those still to come. If they or the limit are
// none, they're as the trip has them.
pub data RerouteInquiry {
  trip_id: Text,
  nights: Size? = none,
  daily_limit: DailyLimit? = none,
  picks: List<Text> = [],  // These count from the launch, so each keeps its date at midnight.
}

pub data ReroutePlan {
  inquiry: RerouteInquiry,
  trip: Trip,
  today: Date,
  nights: Size,
  daily_limit: DailyLimit,
  outcome: Outcome,  // An offer is for the whole trip, with its past nights as they were saved.
  shown: Booking?,  // The offer, with the names that those nights' camps have now.
  swaps: List<List<Stop>>,  // for each night still to come
  others: Chart,
}

// Returns none until the river has been set up.
export query plan(user: User, db: State, now: Now, inquiry: Inquiry) -> Plan? {
  claim if inquiry.trip_id is none { succeeds }
  claim if succeeds { (result is none) == (db.river is none) }
  claim if succeeds and result is some(found) {
    today = db.today(now)
    wish = Wish { request: found.request, picks: inquiry.picks, own_trip: inquiry.trip_id }
    found.inquiry == inquiry
      and offers.asks_for(inquiry, today, found.request)
      and wish.is_answered_by(db, today, found.outcome)
      and every other in found.week { wish.would_go_like(db, other) }
  }

  // A leader is never offered a chain that would be refused if they reserved it at once.
  claim if succeeds and result?.outcome is some(:offer(booking)) {
    availability.can_be_reserved(db, booking, db.today(now), inquiry.trip_id)
  }

  river = try access.river(db, user)
  today = db.today(now)
  Inquiry { launch, people, nights, daily_limit, trip_id, picks } = inquiry
  request = Request { launch: launch else today, people, nights, daily_limit }
  search = Search { river, camps: access.camps(db, user), own_trip: trip_id, picks }
  replacing = trip_id.map(
    id => trips.shown(db, user, today, id, access.trip_to(:change, db, user, id, today))
  )

  others = others_around(db, user, today, request.launch, nights, own_trip: trip_id)
  free = search.free_stages(db, request)
  outcome: Outcome = match availability.launch_problem(request.launch, today) {
    some(why) => :bad_launch(why)
    none => search.offer_or_reason(db, free, request)
  }

  week = search.week_around(db, request, today)
  spec asked = Wish { request, picks: inquiry.picks, own_trip: inquiry.trip_id }
  prove identical(search.wish(request), asked)
  prove every other in week { asked.would_go_like(db, other) }
  Plan { inquiry, request, outcome, swaps: search.swaps(free, request), week, replacing, others }
}

export query reroute(user: User, db: State, now: Now, inquiry: RerouteInquiry) -> ReroutePlan {
  today = db.today(now)
  saved = access.trip_to(:reroute, db, user, inquiry.trip_id, today)
  plan_reroute(db, user, today, saved, inquiry)
}

// `saved` is the inquiry's trip, which is on the river.
pub fn plan_reroute(
  db: State,
  user: User,
  today: Date,
  saved: state.Trip,
  inquiry: RerouteInquiry,
) -> ReroutePlan {
  require saved.booking.request.launch < today
  claim offers.answers_reroute(db, today, saved.booking, inquiry, result)

  search = search_onward(db, user, today, saved.booking, inquiry)
  nights: Size = inquiry.nights else (saved.booking.request.nights - search.slept.size)
  daily_limit = inquiry.daily_limit else saved.booking.request.daily_limit
  var outcome = Outcome.too_many_nights, swaps = List<List<Stop>>()
  if Nights.of(search.slept.size + nights) is some(whole_trip) {
    request = Request { ..saved.booking.request, nights: whole_trip, daily_limit }
    free = search.free_stages(db, request)
    outcome = search.offer_or_reason(db, free, request)
    swaps = search.swaps(free, request)
  }

  ReroutePlan {
    inquiry,
    trip: trips.shown(db, user, today, inquiry.trip_id, saved),
    today,
    nights,
    daily_limit,
    outcome,
    shown: if outcome is :offer(booking) { trips.with_current_names(db, booking) } else { none },
    swaps,
    others: others_around(db, user, today, today, min(nights, max_nights), inquiry.trip_id),
  }
}

// A search that starts from where this booking slept last night.
fn search_onward(
  db: State,
  user: User,
  today: Date,
  booking: Booking,
  inquiry: RerouteInquiry,
) -> Search {
  river = access.river(db, user) else panic("a trip has a river")
  if river.put_in.mile != booking.route.put_in.mile { panic("a put-in never moves under a trip") }

  Search {
    river,
    camps: access.camps(db, user),
    own_trip: inquiry.trip_id,
    picks: inquiry.picks,
    slept: booking.stops_before(today),
  }
}

// The chart beside an offer, with a day to spare on each side. The offer is drawn in place of
// `own_trip`.
fn others_around(
  db: State,
  user: User,
  today: Date,
  first_night: Date,
  nights: Int,
  own_trip: Text?,
) -> Chart {
  var others = chart.starting(db, user, today, days_after(first_night, -1), days: nights + 3)
    else panic("there's no search without a river")
  others.trips.retain(trip => own_trip != trip.id)
  others
}
