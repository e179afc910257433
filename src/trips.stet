// Reserving, changing, canceling, restoring, rerouting and renaming trips, and reading them back.
import calls { Edit, Seen }
import time { Date }
import unicode
import server/backend { Now, Tx, User }
import ../share/booking { Booking }
import ../share/calendar { short_date }
import ../share/changes { Changes }
import ../share/measures { Name }
import ../share/stale
import ./access
import ./account
import ./availability
import ./state { State }

pub type Phase = state.Phase
pub type TripAction = access.TripAction

pub data Trip {
  key id: Text,
  name: Name,
  leader: Text,
  is_mine: Bool,
  booking: Booking,
  phase: Phase,
  canceled_by: Text?,
  may: List<TripAction>,
  closed_nights: List<ClosedNight>,
  reroutes: List<Reroute>,  // oldest first
}

pub data Reroute { manager: Text, date: Date, changes: Changes }

// A night that's still to come, at a camp that was closed after the trip reserved it.
pub data ClosedNight { key night: Date, camp_name: Name, reason: Text }

// A trip as someone saw it when they chose to change, cancel or restore it. Their screen may be out
// of date, so the page sends this in place of an id.
pub data Terms { id: Text, booking: Booking }

// Whether two bookings have the same dates, group, camps and miles, whatever those are called.
spec fn goes_the_same_way(booking: Booking, other: Booking) -> Bool {
  (route, other_route) = (booking.route, other.route)
  booking.request == other.request
    and route.stops.size == other_route.stops.size
    and every i, stop in route.stops { stop.camp_id == other_route.stops[i].camp_id }
    and every day in 0..=route.stops.size + 1 { route.mile_at(day) == other_route.mile_at(day) }
}

spec fn finds_closed(db: State, booking: Booking, today: Date, night: Date) -> Bool {
  index = night.day_number() - booking.request.launch.day_number()
  night >= today
    and 0 <= index < booking.route.stops.size
    and state.is_closed(db.closures, booking.route.stops[index].camp_id, night)
}

pub fn shown(db: State, user: User, today: Date, id: Str, saved: state.Trip) -> Trip {
  claim goes_the_same_way(result.booking, saved.booking)

  // A leader is warned of just the nights still to come on which their camp is closed.
  claim every night: Date {
    result.closed_nights.any(it => it.night == night)
      == (saved.canceled_by is none and finds_closed(db, saved.booking, today, night))
  }

  booking = with_current_names(db, saved.booking)
  Trip {
    id,
    name: saved.name,
    leader: account.name_of(db, saved.leader_id),
    is_mine: access.leads(user, saved),
    booking,
    phase: saved.phase(today),
    canceled_by: saved.canceled_by.map(it => account.name_of(db, it)),
    may: TripAction.all.filter(action => access.trip_refusal(user, saved, action, today) is none),
    closed_nights: if saved.canceled_by is none { closed_nights(db, booking, today) } else { [] },
    reroutes: saved.reroutes.map(it => Reroute {
      manager: it.manager,
      date: it.date,
      changes: it.changes,
    }),
  }
}

fn closed_nights(db: State, booking: Booking, today: Date) -> List<ClosedNight> {
  claim every night: Date {
    result.any(it => it.night == night) == finds_closed(db, booking, today, night)
  }

  var closed = List<ClosedNight>()
  for index, stop in booking.route.stops {
    night = booking.request.night(index)
    if night >= today and state.closure_on(db.closures, stop.camp_id, night) is some(closure) {
      closed.push(ClosedNight { night, camp_name: stop.name, reason: closure.reason })
    }
  }

  closed
}

// A place may have been renamed since the trip was reserved.
pub fn with_current_names(db: State, booking: Booking) -> Booking {
  claim goes_the_same_way(result, booking)

  var route = copy booking.route
  for edit stop in route.stops {
    if db.camps.get(stop.camp_id) is some(camp) { stop.name = camp.name }
  }

  if db.river is some(river) and river.ends() == (route.put_in.mile, route.take_out.mile) {
    (route.put_in, route.take_out) = (river.put_in, river.take_out)
  }

  Booking { request: booking.request, route }
}

// Gives either the trips whose last day has passed, or all the others.
export query list(user: User, db: State, now: Now, is_past: Bool) -> List<Trip> {
  today = db.today(now)
  access.trips(db, user)
    .filter(((_, saved)) => (saved.booking.request.take_out_date() < today) == is_past)
    .map(((id, saved)) => shown(db, user, today, id, saved))
}

// The trips that stay at a camp tonight or later, in the order that they get there.
export query at_camp(user: User, db: State, now: Now, camp_id: Text) -> List<Trip> {
  today = db.today(now)
  access.guests_from(db, user, camp_id, today)
    .map(((id, saved)) => shown(db, user, today, id, saved))
}

// The trips that have a closed camp still to come, soonest first and then by name.
export query with_closed_camps(user: User, db: State, now: Now) -> List<Trip> {
  today = db.today(now)
  access.trips_to_watch(db, user, today)
    .map(((id, saved)) => shown(db, user, today, id, saved))
    .filter(trip => not trip.closed_nights.is_empty())
    .sorted_by(trip => (trip.closed_nights[0].night, unicode.lower(trip.name)))
}

export query one(user: User, db: State, now: Now, id: Text) -> Trip {
  shown(db, user, db.today(now), id, access.trip(db, user, id))
}

// Whether the only difference between two books is that the second has this trip under this id.
spec fn saves_only(before: State, after: State, id: Str, trip: state.Trip) -> Bool {
  after.trips.row(id) == trip
    and after.trips.differs_only_at(before.trips, id)
    and identical(after, State { ..before, trips: after.trips })
}

// The whole chain is one row, so there's no way to save a part of it.
export mutation reserve(
  user: User,
  edit db: State,
  edit tx: Tx,
  offer: Seen<Booking>,
  name: Name,
) -> Text {
  claim succeeds == availability.can_be_reserved(old db, offer.value, (old db).today(tx.now), none)
  claim if fails { identical(db, old db) }
  claim if succeeds {
    (old db).trips.row(result) is none and saves_only(old db, db, result, state.Trip {
      name,
      leader_id: user.id,
      booking: offer.value,
    })
  }

  availability.check_can_reserve(db, offer.value, db.today(tx.now), own_trip: none)
  id = tx.new_id()
  db.trips.insert(id, state.Trip { name, leader_id: user.id, booking: offer.value })
  id
}

// Returns the trip if the user may do this to it, and it's still as they saw it.
fn trip_as_seen(
  action: TripAction,
  db: State,
  user: User,
  seen: Seen<Terms>,
  today: Date,
) -> state.Trip {
  id = seen.value.id
  saved = access.trip_to(action, db, user, id, today)
  seen.check_unchanged(Terms { id, booking: with_current_names(db, saved.booking) })
  saved
}

// Swaps a trip's camps for the offer's. If any of those has gone, the trip keeps what it had.
export mutation change(
  user: User,
  edit db: State,
  edit tx: Tx,
  seen: Seen<Terms>,
  offer: Seen<Booking>,
) {
  claim if fails { identical(db, old db) }
  claim if succeeds {
    (old db).trips.row(seen.value.id) is some(was)
      and saves_only(old db, db, seen.value.id, state.Trip { ..was, booking: offer.value })
      and availability.can_be_reserved(old db, offer.value, (old db).today(tx.now), seen.value.id)
  }

  // It never replaces dates, a group, a limit or camps other than those that the caller has seen.
  claim if succeeds {
    (old db).trips.row(seen.value.id) is some(was)
      and goes_the_same_way(seen.value.booking, was.booking)
  }

  (id, today) = (seen.value.id, db.today(tx.now))
  saved = trip_as_seen(:change, db, user, seen, today)
  availability.check_can_reserve(db, offer.value, today, own_trip: id)
  db.trips.put(id, state.Trip { ..saved, booking: offer.value })
}

export mutation cancel(user: User, edit db: State, edit tx: Tx, seen: Seen<Terms>) {
  claim if fails { identical(db, old db) }
  claim if succeeds {
    (old db).trips.row(seen.value.id) is some(was)
      and saves_only(old db, db, seen.value.id, state.Trip { ..was, canceled_by: user.id })
  }

  saved = trip_as_seen(:cancel, db, user, seen, db.today(tx.now))
  db.trips.put(seen.value.id, state.Trip { ..saved, canceled_by: user.id })
}

// Its camps were free while it was canceled. If any of them has gone, it stays canceled.
export mutation restore(user: User, edit db: State, edit tx: Tx, seen: Seen<Terms>) {
  claim if fails { identical(db, old db) }
  claim if succeeds {
    (old db).trips.row(seen.value.id) is some(was)
      and access.trip_refusal(user, was, :restore, (old db).today(tx.now)) is none
      and saves_only(old db, db, seen.value.id, state.Trip { ..was, canceled_by: none })
      and availability.can_be_restored(old db, was.booking, (old db).today(tx.now))
  }

  today = db.today(tx.now)
  saved = trip_as_seen(:restore, db, user, seen, today)
  availability.check_can_restore(db, saved.booking, today)
  db.trips.put(seen.value.id, state.Trip { ..saved, canceled_by: none })
}

// A new route for a trip that's on the river, with the nights that have passed as they were saved.
// It's only good on its date, and until the trip's next reroute, even one that's then undone.
pub data RerouteOffer { trip_id: Text, date: Date, earlier_reroutes: Int, booking: Booking }

// The nights and their record are one row, so there's no way to save one without the other.
export mutation reroute(user: User, edit db: State, edit tx: Tx, offer: Seen<RerouteOffer>) {
  spec id = offer.value.trip_id
  spec wanted = offer.value.booking
  spec day = (old db).today((old tx).now)
  claim if fails { identical(db, old db) }
  claim if succeeds {
    (old db).trips.row(id) is some(was)
      and db.trips.row(id) is some(trip)
      and saves_only(old db, db, id, state.Trip { ..was, booking: wanted, reroutes: trip.reroutes })
      and trip.reroutes.size == was.reroutes.size + 1
      and offer.value.earlier_reroutes == was.reroutes.size
      and offer.value.date == day
      and availability.can_go_on(old db, wanted, wanted.stops_before(day).size, id)
  }

  RerouteOffer { trip_id, date, earlier_reroutes, booking } = offer.value
  today = db.today(tx.now)
  saved = access.trip_to(:reroute, db, user, trip_id, today)
  if earlier_reroutes != saved.reroutes.size {
    fail stale.refusal(:outdated, "This trip has just been rerouted.")
  }

  if date != today {
    fail stale.refusal(:outdated, "It's now {short_date(today)} on the river.")
  }

  if not booking.has_the_past_of(saved.booking, today) {
    fail calls.invalid(
      "A reroute can't change the launch date, the group or a night that has passed."
    )
  }

  availability.check_can_go_on(db, booking, booking.stops_before(today).size, own_trip: trip_id)
  made = changes.between(with_current_names(db, saved.booking), booking)
  if made.is_empty() {
    fail calls.invalid("Nothing would change, since the trip already has this route and limit.")
  }

  prove booking != saved.booking
  manager = account.name_of(db, user.id)
  record = state.Reroute { manager_id: user.id, manager, date, changes: made }
  spec earlier = saved.reroutes
  reroutes = saved.reroutes + [record]
  prove reroutes[..reroutes.size - 1] == earlier
  db.trips.put(trip_id, state.Trip { ..saved, booking, reroutes })
}

export mutation rename(
  user: User,
  edit db: State,
  edit tx: Tx,
  id: Text,
  change: Edit<Name>,
) -> Name {
  claim if fails { identical(db, old db) }
  claim if succeeds {
    (old db).trips.row(id) is some(was)
      and saves_only(old db, db, id, state.Trip { ..was, name: result })
  }

  saved = access.trip_to(:annotate, db, user, id, db.today(tx.now))
  name = change.over(saved.name)
  db.trips.put(id, state.Trip { ..saved, name })
  name
}
