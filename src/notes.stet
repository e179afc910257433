// A trip's private notes, such as its guests' names, allergies and emergency contacts.
import calls { Edit }
import server/backend { Now, User }
import server/private_rows { Private }
import ./access
import ./state { Notes, State }

pub type NotesText = state.NotesText

// Returns none if the user may not read them, whether or not there are any.
export query of_trip(user: User, db: State, now: Now, id: Text) -> NotesText? {
  trip = access.trip(db, user, id)
  if access.trip_refusal(user, trip, :annotate, db.today(now)) is not none { return none }
  text_of(db, user, id)
}

export mutation save(
  user: User,
  edit db: State,
  now: Now,
  id: Text,
  change: Edit<NotesText>,
) -> NotesText {
  // The text goes nowhere else, such as into a table that everyone can read.
  claim db.notes.differs_only_at((old db).notes, id)
    and identical(db, State { ..old db, notes: db.notes })

  trip = access.trip_to(:annotate, db, user, id, db.today(now))
  text = change.over(text_of(db, user, id))
  db.notes.put(id, Private(trip.leader_id, Notes { text }))
  text
}

fn text_of(db: State, user: User, trip_id: Str) -> NotesText {
  stored = db.notes.get(trip_id) else return ""
  access.notes(user, stored)?.text else panic("whoever may annotate a trip may read its notes")
}
