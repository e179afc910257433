// Who may see and do what. Queries and mutations get their rows from these functions, and don't
// test the user themselves. An export that only managers may call takes `Staff`.
import calls
import time { Date }
import server/backend { User }
import ./state { Camp, River, State, Trip }

pub fn river(db: State, _user: User) -> River? { db.river }

// Everyone may see the camps. They come with their ids, in the order that a raft passes them.
pub fn camps(db: State, _user: User) -> List<(Text, Camp)> {
  db.camps.all().to_list().sorted_by(((_, camp)) => camp.mile)
}

pub fn camp(db: State, _user: User, id: Str) -> Camp {
  db.camps.get(id) else fail calls.not_found("That camp isn't on the list any more.")
}

// Everyone may see every trip, since they share the river.
pub fn trips(db: State, _user: User) -> List<(Text, Trip)> { db.trips.all().to_list() }

// Those that haven't been canceled and take out on this date or later, in launch order.
pub fn trips_from(db: State, _user: User, date: Date) -> List<(Text, Trip)> {
  db.trips_from(date).sorted_by(((id, trip)) => (trip.booking.request.launch, copy id))
}

pub fn trip(db: State, _user: User, id: Str) -> Trip {
  db.trips.get(id) else fail calls.not_found("There's no such trip in the book.")
}

pub fn leads(user: User, trip: Trip) -> Bool { trip.leader_id == user.id }
