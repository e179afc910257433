// Proves that a leader learns nothing about the notes on someone else's trip, not even whether it
// has any. Each function calls an export twice, with those notes changed in between, and compares
// the replies or the refusals. Nothing calls this code.
import calls { Edit }
import server/backend { Now, User }
import server/private_rows { Private }
import ../share/calendar { CalendarDay }
import ./camps
import ./chart
import ./closures
import ./notes
import ./planner
import ./river
import ./state { Notes, NotesText, State }
import ./trips

// Other notes for a trip, or none at all.
pub data Secret { trip_id: Text, notes: Private<Notes>? }

// This doesn't ask access.stet or roles.stet, or a slip there would change the claims along with
// the code. A leader's rank is 0.
fn is_outsider(db: State, user: User, secret: Secret) -> Bool {
  user.role <= 0 and db.trips.get(secret.trip_id)?.leader_id != user.id
}

fn with_secret(take db: State, secret: Secret) -> State {
  match secret.notes {
    some(stored) => db.notes.put(secret.trip_id, stored)
    none => db.notes.remove(secret.trip_id)
  }

  db
}

type Reply<T, E> = replied(T) | refused(E)

fn reply_to<T, E>(call: fn() -> T fails E) -> Reply<T, E> {
  :replied(call() catch refusal { return :refused(refusal) })
}

fn agree<T, E>(db: State, other: State, query: fn(State) -> T fails E) -> ProofOnly<Bool> {
  (first, second) = (reply_to(() => query(db)), reply_to(() => query(other)))
  proof_only(identical(first, second))
}

// The queries about the river and its trips, with their arguments. Add a case for each new one.
pub type Query =
  | notes_of(id: Text)
  | trip(id: Text)
  | trips(is_past: Bool)
  | trips_at(camp_id: Text)
  | trips_with_closed_camps
  | chart(first: CalendarDay?, days: chart.Span)
  | plan(planner.Inquiry)
  | reroute(planner.RerouteInquiry)
  | camp(id: Text)
  | camps
  | closures
  | river

pub fn no_query_tells(
  db: State,
  user: User,
  now: Now,
  secret: Secret,
  query: Query,
) -> ProofOnly<Bool> fails nothing {
  claim result

  if not is_outsider(db, user, secret) { return proof_only(true) }
  other = with_secret(copy db, secret)
  match query {
    :notes_of(id) => agree(db, other, it => notes.of_trip(user, it, now, id))
    :trip(id) => agree(db, other, it => trips.one(user, it, now, id))
    :trips(is_past) => agree(db, other, it => trips.list(user, it, now, is_past))
    :trips_at(camp_id) => agree(db, other, it => trips.at_camp(user, it, now, camp_id))
    :trips_with_closed_camps => agree(db, other, it => trips.with_closed_camps(user, it, now))
    :chart(first, days) => agree(db, other, it => chart.between(user, it, now, first, days))
    :plan(inquiry) => agree(db, other, it => planner.plan(user, it, now, inquiry))
    :reroute(inquiry) => agree(db, other, it => planner.reroute(user, it, now, inquiry))
    :camp(id) => agree(db, other, it => camps.one(user, it, id))
    :camps => agree(db, other, it => camps.list(user, it))
    :closures => agree(db, other, it => closures.ahead(user, it, now))
    :river => agree(db, other, it => river.overview(user, it, now))
  }
}

// A save is refused if the text has changed meanwhile, which would otherwise let someone try
// guesses.
pub fn saving_a_guess_tells_nothing(
  take db: State,
  user: User,
  now: Now,
  secret: Secret,
  id: Text,
  change: Edit<NotesText>,
) -> ProofOnly<Bool> fails nothing {
  claim result

  if not is_outsider(db, user, secret) { return proof_only(true) }
  var other = with_secret(copy db, secret)
  first = reply_to(() => notes.save(user, edit db, now, id, change))

  // allow(lost-edit): only the replies are compared.
  second = reply_to(() => notes.save(user, edit other, now, id, change))
  proof_only(identical(first, second))
}
