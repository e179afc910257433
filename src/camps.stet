// The river's camps, which managers keep and everyone reads.
import calls { Edit, Seen }
import unicode
import server/backend { Now, Staff, Tx, User }
import ../share/calendar { short_date }
import ../share/measures { Name, People, Remark, RiverMile }
import ./access
import ./state { State }

pub data Camp { name: Name, mile: RiverMile, capacity: People, remark: Remark = "" }

pub data ListedCamp { key id: Text, camp: Camp }

// The search for a chain compares every pair of camps, so this keeps it quick.
const max_camps = 300

fn shown(saved: state.Camp) -> Camp {
  Camp { name: saved.name, mile: saved.mile, capacity: saved.capacity, remark: saved.remark }
}

fn to_save(camp: Camp) -> state.Camp {
  state.Camp { name: camp.name, mile: camp.mile, capacity: camp.capacity, remark: camp.remark }
}

export query list(user: User, db: State) -> List<ListedCamp> { listed(db, user) }

pub fn listed(db: State, user: User) -> List<ListedCamp> {
  access.camps(db, user).map(((id, camp)) => ListedCamp { id, camp: shown(camp) })
}

export query one(user: User, db: State, id: Text) -> ListedCamp {
  ListedCamp { id, camp: shown(access.camp(db, user, id)) }
}

export mutation add(_: Staff, edit db: State, edit tx: Tx, camp: Camp) -> Text {
  if db.camps.size() >= max_camps {
    fail calls.invalid("A river can have up to {max_camps} camps.")
  }

  id = tx.new_id()
  check_is_on_the_run(db, camp.mile)
  check_name_is_free(db, id, camp.name)
  db.camps.insert(id, to_save(camp))
  id
}

export mutation update(_: Staff, edit db: State, now: Now, id: Text, change: Edit<Camp>) -> Camp {
  saved = db.camps.get(id) else fail calls.not_found("Someone has just removed this camp.")
  camp = change.over(shown(saved))
  check_is_on_the_run(db, camp.mile)
  check_name_is_free(db, id, camp.name)
  check_guests_still_fit(db.guests_from(id, db.today(now)), id, saved, camp)
  db.camps.put(id, to_save(camp))
  camp
}

export mutation remove(_: Staff, edit db: State, now: Now, seen: Seen<ListedCamp>) {
  // No other camp is reopened.
  claim every key: (Text, Text) {
    if key.0 != seen.value.id { db.closures.row(key) == (old db).closures.row(key) }
  }

  id = seen.value.id
  saved = db.camps.get(id) else return
  seen.check_unchanged(ListedCamp { id, camp: shown(saved) })
  if db.guests_from(id, db.today(now)).first() is some((_, trip)) {
    fail calls.invalid("{reserved_by(trip, id)}, so it can't be removed.")
  }

  db.camps.remove(id)
  for key in db.closures.all().under(id).keys() { db.closures.remove(key) }
}

fn check_guests_still_fit(guests: [(Text, state.Trip)], id: Str, saved: state.Camp, edited: Camp) {
  if edited.mile != saved.mile and guests.first() is some((_, trip)) {
    fail calls.invalid("{reserved_by(trip, id)}, so it can't be moved.", field: "mile")
  }

  if guests.first_where(it => it.1.booking.request.people > edited.capacity) is some((_, trip)) {
    people = trip.booking.request.people
    fail calls.invalid("{reserved_by(trip, id)}, for {people} people.", field: "capacity")
  }
}

fn reserved_by(trip: state.Trip, camp_id: Str) -> Text {
  night = trip.booking.night_at(camp_id) else panic("a guest has a night there")
  "“{trip.name}” has this camp on {short_date(night)}, {night.year}"
}

fn check_is_on_the_run(db: State, mile: RiverMile) {
  river = db.river else fail calls.invalid("Set up the river before you list its camps.")
  if river.passes(mile) { return }
  ends = "the put-in (mile {river.put_in.mile}) and the take-out (mile {river.take_out.mile})"
  fail calls.invalid("A camp has to be between {ends}.", field: "mile")
}

// Guides tell each other where they're going by name, so two camps mustn't share one.
fn check_name_is_free(db: State, id: Str, name: Str) {
  wanted = name_key(name)
  for row in db.camps.all() {
    other = row.value()
    if row.key() != id and name_key(other.name) == wanted {
      fail calls.invalid("The camp at mile {other.mile} already has that name.", field: "name")
    }
  }
}

// Names that read the same have the same key. A page draws any run of spaces as one, and a phone
// curls an apostrophe as it's typed.
fn name_key(name: Str) -> Text {
  visible = unicode.split_where(name, c => unicode.is_default_ignorable(c)).join("")
  unicode.name_key(
    unicode.words(visible).join(" ").replace("\u{2018}", "'").replace("\u{2019}", "'")
  )
}
