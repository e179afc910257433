// Closing a camp for some nights, as for a fire or high water. A camp closes whether or not it's
// reserved, so a trip that has it keeps it and is warned.
import calls
import time { Date }
import server/backend { Now, Staff, Tx, User }
import ../share/calendar { CalendarDay }
import ../share/measures { Remark }
import ./access
import ./state { State, is_closed }

pub data Closure {
  key id: Text,
  camp_id: Text,
  first: CalendarDay,
  last: CalendarDay,
  reason: Text,
}

pub fn listed(db: State, user: User) -> List<Closure> {
  access.closures(db, user).map((((camp_id, id), saved)) => {
    Closure { id, camp_id, first: saved.first, last: saved.last, reason: saved.reason }
  })
}

// The closures that aren't over yet, at every camp.
export query ahead(user: User, db: State, now: Now) -> List<Closure> {
  today = db.today(now)
  listed(db, user).filter(closure => closure.last >= today)
}

export mutation close(
  _: Staff,
  edit db: State,
  edit tx: Tx,
  camp_id: Text,
  first: CalendarDay,
  last: CalendarDay,
  reason: Remark,
) {
  claim if succeeds {
    every night: Date, camp: Text {
      is_closed(db.closures, camp, night)
        == (is_closed((old db).closures, camp, night)
          or (camp == camp_id and first <= night <= last))
    }
  }

  if not db.camps.has(camp_id) { fail calls.not_found("Someone has just removed this camp.") }
  if last < first {
    fail calls.invalid("The last night can't be before the first.", field: "last")
  }

  if last < db.today(tx.now) { fail calls.invalid("That night has passed.", field: "last") }
  if reason.is_blank() {
    fail calls.invalid("Tell the leaders why it's closed.", field: "reason")
  }

  db.closures.insert((camp_id, tx.new_id()), state.Closure { first, last, reason })
}

// A closure is never edited, so its id is enough to say which one was seen.
export mutation reopen(_: Staff, edit db: State, camp_id: Text, id: Text) {
  claim db.closures.row((camp_id, id)) is none
    and db.closures.differs_only_at((old db).closures, (camp_id, id))

  db.closures.remove((camp_id, id))
}
