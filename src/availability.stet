// Whether a camp can be had on a night. The planner and the reservations both ask here, so a chain
// that's offered is one that would be accepted.
import calls
import time { Date }
import ../share/booking { Booking, Route }
import ../share/calendar { short_date }
import ../share/stale
import ./state { State }

type Obstacle = removed | too_small | closed(reason: Text) | taken(trip_name: Text)

// A leader can't be looking further ahead than this, so a later date is a slip of the finger.
const years_ahead = 3

// Returns why no trip may be reserved for this date, or none if one may.
pub fn launch_problem(launch: Date, today: Date) -> Text? {
  claim if launch < today { result is not none }
  claim if today <= launch and launch.year - today.year < 3 { result is none }

  if launch < today { return "That launch date has passed." }
  if today.months_until(launch) >= 12 * years_ahead {
    return "Trips can be reserved up to {years_ahead} years ahead."
  }

  none
}

// This goes through every trip in the book, and doesn't rely on the index that the code asks.
spec fn nobody_else_is_at(db: State, camp_id: Str, night: Date, own_trip: Text?) -> Bool {
  every id: Text {
    if db.trips.row(id) is some(other) and own_trip != id { not other.holds(camp_id, night) }
  }
}

// What "free" means in every claim: listed, big enough, open, and no other trip's.
pub spec fn can_be_had(db: State, camp_id: Str, night: Date, people: Int, own_trip: Text?) -> Bool {
  db.camps.row(camp_id) is some(camp)
    and camp.capacity >= people
    and not state.is_closed(db.closures, camp_id, night)
    and nobody_else_is_at(db, camp_id, night, own_trip)
}

// `own_trip` is a trip that's being changed, whose camps are free for it to take again.
fn obstacle(db: State, camp_id: Str, night: Date, people: Int, own_trip: Text?) -> Obstacle? {
  claim (result is none) == can_be_had(db, camp_id, night, people, own_trip)

  capacity = db.camps.get(camp_id)?.capacity else return :removed
  if capacity < people { return :too_small }
  if state.closure_on(db.closures, camp_id, night) is some(closure) {
    return :closed(closure.reason)
  }

  if db.trips.find(it => it.nights, (camp_id, night)) is some((id, trip)) and own_trip != id {
    return :taken(trip.name)
  }

  none
}

pub fn is_free(db: State, camp_id: Str, night: Date, people: Int, own_trip: Text?) -> Bool {
  claim result == can_be_had(db, camp_id, night, people, own_trip)

  obstacle(db, camp_id, night, people, own_trip) is none
}

// Whether a route runs the whole river, by camps that are listed with these names and miles. The
// camps of the first `slept` nights are behind it, so they needn't be.
pub spec fn is_on_the_map(db: State, route: Route, slept: Size) -> Bool {
  db.river is some(river)
    and route.put_in == river.put_in
    and route.take_out == river.take_out
    and every night in slept..route.stops.size {
      stop = route.stops[night]
      db.camps.row(stop.camp_id) is some(camp) and camp.name == stop.name and camp.mile == stop.mile
    }
}

pub spec fn can_be_reserved(db: State, booking: Booking, today: Date, own_trip: Text?) -> Bool {
  launch_problem(booking.request.launch, today) is none
    and is_on_the_map(db, booking.route, slept: 0)
    and every camp_id: Text, night: Date {
      if booking.sleeps_at(camp_id, night) {
        can_be_had(db, camp_id, night, booking.request.people, own_trip)
      }
    }
}

// Fails unless the whole booking can be saved, and says what's in the way.
pub fn check_can_reserve(db: State, booking: Booking, today: Date, own_trip: Text?) {
  claim succeeds == can_be_reserved(db, booking, today, own_trip)

  if launch_problem(booking.request.launch, today) is some(problem) { fail calls.invalid(problem) }
  check_can_go_on(db, booking, slept: 0, own_trip)
}

// Whether a trip that has slept this many of the booking's nights can have the rest.
pub spec fn can_go_on(db: State, booking: Booking, slept: Size, own_trip: Text?) -> Bool {
  Booking { request, route } = booking
  is_on_the_map(db, route, slept) and every night in slept..route.stops.size {
    camp_id = route.stops[night].camp_id
    can_be_had(db, camp_id, request.night(night), request.people, own_trip)
      and every past in 0..slept { route.stops[past].camp_id != camp_id }
  }
}

pub fn check_can_go_on(db: State, booking: Booking, slept: Size, own_trip: Text?) {
  claim succeeds == can_go_on(db, booking, slept, own_trip)

  route = booking.route
  for index in slept..route.stops.size {
    check_can_stay(db, booking, slept, index, route.stops[index].name, own_trip)
  }

  if not is_as_listed(db, route, slept) {
    fail stale.refusal(:not_free, "The river or its camps have just been edited.")
  }
}

// Checks one of the nights that are still to come. `name` is what a refusal calls its camp.
fn check_can_stay(
  db: State,
  booking: Booking,
  slept: Size,
  index: Int,
  name: Str,
  own_trip: Text?,
) {
  Booking { request, route } = booking
  (camp_id, night) = (route.stops[index].camp_id, request.night(index))
  if route.stops[..slept].any(it => it.camp_id == camp_id) {
    fail stale.refusal(:not_free, "The trip has already stayed at {name}.")
  }

  found = obstacle(db, camp_id, night, request.people, own_trip) else return
  fail stale.refusal(:not_free, match found {
    :removed => "{name} is no longer a camp."
    :too_small => "{name} doesn't hold {request.people} people."
    :closed(reason) => "{name} is closed on {short_date(night)} ({reason})."
    :taken(trip_name) => "{name} was just taken for {short_date(night)} by “{trip_name}”."
  })
}

// Whether a canceled trip can have its booking back. A night that has passed only has to be no
// other trip's, and no name has to match, since a trip that was kept would have stood such changes.
pub spec fn can_be_restored(db: State, booking: Booking, today: Date) -> Bool {
  Booking { request, route } = booking
  slept = booking.stops_before(today).size
  db.river?.ends() == (route.put_in.mile, route.take_out.mile)
    and every night in 0..slept {
      nobody_else_is_at(db, route.stops[night].camp_id, request.night(night), none)
    }
    and every night in slept..route.stops.size {
      stop = route.stops[night]
      can_be_had(db, stop.camp_id, request.night(night), request.people, none)
        and db.camps.row(stop.camp_id)?.mile == stop.mile
        and every past in 0..slept { route.stops[past].camp_id != stop.camp_id }
    }
}

pub fn check_can_restore(db: State, booking: Booking, today: Date) {
  claim succeeds == can_be_restored(db, booking, today)

  Booking { request, route } = booking
  if db.river?.ends() != (route.put_in.mile, route.take_out.mile) {
    fail stale.refusal(
      :not_free,
      "The put-in or the take-out has moved since this trip was canceled.",
    )
  }

  slept = booking.stops_before(today).size
  for index, stop in route.stops {
    (night, listed) = (request.night(index), db.camps.get(stop.camp_id))
    name = listed?.name else stop.name

    // This doesn't wait for `obstacle`, since another trip is in the way even on a night that has
    // passed. It's also the reason to give first, as reopening or editing the camp wouldn't help.
    if db.trips.find(it => it.nights, (stop.camp_id, night)) is some((_, other)) {
      fail stale.refusal(
        :not_free,
        "{name} has since been taken for {short_date(night)} by “{other.name}”.",
      )
    }

    if index < slept { continue }
    check_can_stay(db, booking, slept, index, name, own_trip: none)
    if listed?.mile != stop.mile {
      fail stale.refusal(:not_free, "{name} is no longer at mile {stop.mile}.")
    }
  }
}

// A route comes from the browser, so its names and miles are only believed if they match these.
fn is_as_listed(db: State, route: Route, slept: Size) -> Bool {
  claim result == is_on_the_map(db, route, slept)

  river = db.river else return false
  route.put_in == river.put_in
    and route.take_out == river.take_out
    and route.stops[slept..].all(
      stop => db.camps.get(stop.camp_id) is some(camp)
        and camp.name == stop.name
        and camp.mile == stop.mile
    )
}
