// Who may see and do what. Queries and mutations get their rows from these functions, and don't
// test the user themselves. An export that only managers may call takes `Staff`.
import calls
import time { Date }
import server/backend { User }
import server/private_rows { Private }
import ./roles { Role }
import ./state { Camp, Closure, Notes, Phase, River, State, Trip }

// An admin counts as a manager. The claims here and rules.stet check this, so they don't call it.
pub fn is_manager(user: User) -> Bool { user.role >= Role.manager.rank() }

pub fn river(db: State, _user: User) -> River? { db.river }

pub spec fn lists_every_camp(db: State, listed: [(Text, Camp)]) -> Bool {
  every (id, camp) in listed { db.camps.row(id) == camp } and every id: Text {
    if db.camps.row(id) is some(camp) { listed.has((id, camp)) }
  }
}

// Everyone may see the camps. They come with their ids, in the order that a raft passes them.
pub fn camps(db: State, _user: User) -> List<(Text, Camp)> {
  claim lists_every_camp(db, result)

  db.camps.all().to_list().sorted_by(((_, camp)) => camp.mile)
}

pub fn camp(db: State, _user: User, id: Str) -> Camp {
  db.camps.get(id) else fail calls.not_found("That camp isn't on the list any more.")
}

// They come with their camp's id and their own, earliest first.
pub fn closures(db: State, _user: User) -> List<((Text, Text), Closure)> {
  db.closures.all().to_list().sorted_by(((_, closure)) => closure.first)
}

// Everyone may see every trip, since they share the river.
pub fn trips(db: State, _user: User) -> List<(Text, Trip)> { db.trips.all().to_list() }

// Those that haven't been canceled and take out on this date or later, in launch order.
pub fn kept_trips_from(db: State, _user: User, date: Date) -> List<(Text, Trip)> {
  db.kept_trips_from(date).sorted_by(((id, trip)) => (trip.booking.request.launch, copy id))
}

// A manager looks after every trip that isn't over, and a leader is given none.
pub fn trips_to_watch(db: State, user: User, today: Date) -> List<(Text, Trip)> {
  if is_manager(user) { kept_trips_from(db, user, today) } else { [] }
}

pub fn guests_from(db: State, _user: User, camp_id: Str, night: Date) -> List<(Text, Trip)> {
  db.guests_from(camp_id, night).sorted_by(((_, trip)) => trip.booking.night_at(camp_id) else night)
}

pub fn trip(db: State, _user: User, id: Str) -> Trip {
  db.trips.get(id) else fail calls.not_found("There's no such trip in the book.")
}

pub fn leads(user: User, trip: Trip) -> Bool { trip.leader_id == user.id }

// `annotate` is for what doesn't affect any camp, which is the trip's name and its notes.
pub type TripAction = change | reroute | cancel | restore | annotate

type Standing = manager | its_leader | other

fn standing(user: User, trip: Trip) -> Standing {
  if is_manager(user) { return :manager }
  if leads(user, trip) { :its_leader } else { :other }
}

// The first row that matches wins. `phase` is how far along the trip is, or would be if it were
// restored.
table trip_rules(action: TripAction, standing: Standing, is_canceled: Bool, phase: Phase) -> Str? {
  :restore                       | _                     | false | _                             => "This trip isn't canceled."
  :reroute                       | :its_leader or :other | _     | _                             => "Only a manager can reroute a trip."
  _                              | :other                | _     | _                             => "Only this trip's leader or a manager can do that."
  :annotate                      | _                     | _     | _                             => none
  :change or :reroute or :cancel | _                     | true  | _                             => "This trip has been canceled."
  :reroute                       | _                     | _     | :upcoming or :launching_today => "A trip can't be rerouted until the day after its launch."
  _                              | _                     | _     | :upcoming or :launching_today => none
  :change                        | _                     | _     | :on_the_river                 => "This trip has launched, so it can't be changed."
  :reroute or :restore           | :manager              | _     | :on_the_river                 => none
  :cancel                        | :manager              | _     | :on_the_river                 => none  // It may have been pulled off, or never have left.
  :cancel                        | _                     | _     | :on_the_river                 => "This trip has launched, so only a manager can cancel it."
  :restore                       | _                     | _     | :on_the_river                 => "Its launch day has passed, so only a manager can restore this trip."
  _                              | _                     | _     | _                             => "This trip is over."
}

// Returns why the user may not do this, or none if they may. The screens ask too, so they offer
// only what the server would allow.
pub fn trip_refusal(user: User, saved: Trip, action: TripAction, today: Date) -> Str? {
  spec days_out = today.day_number() - saved.booking.request.launch.day_number()
  spec is_in_time = (saved.leader_id == user.id and days_out <= 0)
    or (user.role >= Role.manager.rank() and days_out <= saved.booking.route.stops.size)
  claim if action is :restore {
    (result is none) == (saved.canceled_by is not none and is_in_time)
  }

  trip_rules(
    action,
    standing(user, saved),
    saved.canceled_by is not none,
    saved.phase_if_kept(today),
  )
}

// Returns the trip if the user may do this to it.
pub fn trip_to(action: TripAction, db: State, user: User, id: Str, today: Date) -> Trip {
  saved = trip(db, user, id)
  if trip_refusal(user, saved, action, today) is some(reason) { fail calls.forbidden(reason) }
  saved
}

// This is the only way to look inside a trip's notes, as main.stet claims.
pub fn notes(user: User, stored: Private<Notes>) -> read Notes? {
  from stored

  claim if result is not none { stored.owner == user.id or user.role >= Role.manager.rank() }

  reads_for = if is_manager(user) { stored.owner[..] } else { user.id[..] }
  stored.read(private_rows.read_as(reads_for))
}
