// Reserving trips, and reading them back.
import calls { Seen }
import time { Date }
import server/backend { Now, Tx, User }
import ../share/booking { Booking }
import ../share/measures { Name }
import ./access
import ./account
import ./availability
import ./state { State }

pub type Phase = state.Phase

pub data Trip {
  key id: Text,
  name: Name,
  leader: Text,
  is_mine: Bool,
  booking: Booking,
  phase: Phase,
}

pub fn shown(db: State, user: User, today: Date, id: Str, saved: state.Trip) -> Trip {
  Trip {
    id,
    name: saved.name,
    leader: account.name_of(db, saved.leader_id),
    is_mine: access.leads(user, saved),
    booking: saved.booking,
    phase: saved.phase(today),
  }
}

export query list(user: User, db: State, now: Now) -> List<Trip> {
  today = db.today(now)
  access.trips(db, user).map(((id, saved)) => shown(db, user, today, id, saved))
}

// The whole chain is one row, so there's no way to save a part of it.
export mutation reserve(
  user: User,
  edit db: State,
  edit tx: Tx,
  offer: Seen<Booking>,
  name: Name,
) -> Text {
  availability.check_can_reserve(db, offer.value, db.today(tx.now), own_trip: none)
  id = tx.new_id()
  db.trips.insert(id, state.Trip { name, leader_id: user.id, booking: offer.value })
  id
}
