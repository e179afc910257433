// What the server saves. Rows are held in memory, and each change is synced to a log on disk before
// the reply is sent. rules.stet says which changes are allowed.
part rules

import time { Date }
import tzdata
import server/members
import server/private_rows { Private }
import server/saved_state { Tx }
import server/store
import ../share/booking { Booking, Stop }
import ../share/calendar { CalendarDay }
import ../share/changes { Changes }
import ../share/measures { Name, People, Place, Remark, RiverMile }
import ./roles { Role }

// A form shows the message that follows each `where`.
pub type UserName = Text
  where not it.is_blank() and it.char_count() <= 100, "Enter a name of up to 100 characters."

pub data River { name: Name, put_in: Place, take_out: Place, time_zone: Text }
  where put_in.mile < take_out.mile

pub fn River.ends(self) -> (RiverMile, RiverMile) { (@put_in.mile, @take_out.mile) }

// Whether a trip floats past this mile, after its put-in and before its take-out.
pub fn River.passes(self, mile: RiverMile) -> Bool { @put_in.mile < mile < @take_out.mile }

pub data Camp { name: Name, mile: RiverMile, capacity: People, remark: Remark = "" }

// The first and the last night are both closed.
pub data Closure { first: CalendarDay, last: CalendarDay, reason: Remark } where first <= last

pub type Closures = store.Table<(Text, Text), Closure>  // by the camp's id and its own

// The names in it are those of the day, so that renaming a manager or a camp doesn't rewrite it.
pub data Reroute { manager_id: Text, manager: Text, date: Date, changes: Changes }

// A canceled trip stays in the book, so that its leader can see what became of it, or restore it.
pub data Trip {
  name: Name,
  leader_id: Text,
  booking: Booking,
  canceled_by: Text? = none,
  reroutes: List<Reroute> = [],  // oldest first
}

pub type Phase = upcoming | launching_today | on_the_river | finished | canceled

pub fn Trip.phase(self, today: Date) -> Phase {
  spec days_out = today.day_number() - @booking.request.launch.day_number()
  spec is_kept = @canceled_by is none
  claim (result is :canceled) == not is_kept
  claim (result is :upcoming) == (is_kept and days_out < 0)
  claim (result is :launching_today) == (is_kept and days_out == 0)
  claim (result is :on_the_river) == (is_kept and 0 < days_out <= @booking.route.stops.size)

  if @canceled_by is none { @phase_if_kept(today) } else { :canceled }
}

// How far along it would be, were it not canceled.
pub fn Trip.phase_if_kept(self, today: Date) -> Phase {
  request = @booking.request
  if today < request.launch { return :upcoming }
  if today == request.launch { return :launching_today }
  if today <= request.take_out_date() { :on_the_river } else { :finished }
}

// The number of the day on which it leaves its last camp.
spec fn Trip.last_day(self) -> Int {
  @booking.request.launch.day_number() + @booking.route.stops.size
}

// Whether it still needs the river on this date or a later one.
pub spec fn Trip.needs_river(self, from: Date) -> Bool {
  @canceled_by is none and from.day_number() <= @last_day()
}

// Whether any of these dates is one of its days on the river, even if it's canceled.
spec fn Trip.overlaps(self, first: Date, last: Date) -> Bool {
  @booking.request.launch <= last and first.day_number() <= @last_day()
}

// Whether the trip has this camp on this night.
pub spec fn Trip.holds(self, camp_id: Str, night: Date) -> Bool {
  @canceled_by is none and @booking.sleeps_at(camp_id, night)
}

// Whether it has this camp on this night or a later one.
pub spec fn Trip.needs_camp(self, camp_id: Str, from: Date) -> Bool {
  any night: Date { night >= from and @holds(camp_id, night) }
}

pub data TripIndexes {
  // A camp's id and a date. It's unique, so the store refuses any change that would put two trips
  // in one camp on one night.
  nights: store.Index<(Text, Date)>,

  // The date's day number, since a proof can follow a range of numbers but not one of Dates.
  take_out_day: store.Index<Int>,
}

pub TripIndexes is store.Indexes<Text, Trip> {
  fn add_keys(edit self, _id: Text, trip: Trip) {
    claim every night: (Text, Date) {
      @nights.has(night) == ((old @nights).has(night) or trip.holds(night.0, night.1))
    }

    claim every day: Int {
      @take_out_day.has(day)
        == ((old @take_out_day).has(day) or (trip.canceled_by is none and day == trip.last_day()))
    }

    if trip.canceled_by is not none { return }
    add_nights(edit @nights, trip.booking)
    @take_out_day.add(trip.booking.request.take_out_date().day_number())
  }
}

// A proof can't follow `all_by` if add_keys has a loop of its own, so the loop is in here.
fn add_nights(edit index: store.Index<(Text, Date)>, booking: Booking) {
  claim never panics
  claim every night: (Text, Date) {
    index.has(night) == ((old index).has(night) or booking.nights().has(night))
  }

  nights = booking.nights()
  for at, night in nights {
    invariant every key: (Text, Date) {
      index.has(key) == ((old index).has(key) or nights[..at].has(key))
    }

    index.add_unique(night)
  }
}

pub type NotesText = Text where it.char_count() <= 10_000, "Keep the notes to 10,000 characters."

pub data Notes { text: NotesText }

pub type State {
  // By user id. Show these to others, and not email addresses.
  pub names: store.Table<Text, UserName> = store.Table(),

  // The id of whoever last sent each open invitation or set its role, by the invitee's id. One
  // that was sent before the book kept its sender has no row.
  pub senders: store.Table<Text, Text> = store.Table(),
  pub river: River? = none,
  pub camps: store.Table<Text, Camp> = store.Table(),  // by id
  pub closures: Closures = store.Table(),
  pub trips: store.Table<Text, Trip, store.InMemory, TripIndexes> = store.Table(),  // by id

  // By the trip's id, and owned by its leader.
  pub notes: store.Table<Text, Private<Notes>> = store.Table(),
}

pub State is store.Tables

// The date on the river, or in UTC until that has been set up.
pub fn State.today(self, now: Moment) -> Date {
  zone = tzdata.load(@river?.time_zone else "UTC") else panic("only known zones are saved")
  zone.to_local(now).date
}

pub spec fn is_closed(closures: Closures, camp_id: Str, night: Date) -> Bool {
  any key: (Text, Text) {
    key.0 == camp_id and closures.row(key) is some(it) and it.first <= night <= it.last
  }
}

pub fn closure_on(closures: Closures, camp_id: Str, night: Date) -> Closure? {
  claim (result is not none) == is_closed(closures, camp_id, night)
  claim if result is some(found) {
    found.first <= night <= found.last
      and any key: (Text, Text) { key.0 == camp_id and closures.row(key) == found }
  }

  listed = closures.all().under(camp_id).to_list()
  prove every (key, closure) in listed { key.0 == camp_id and closures.row(key) == closure }
  prove every key: (Text, Text) {
    if key.0 == camp_id and closures.row(key) is some(closure) { listed.has((key, closure)) }
  }

  listed.first_where(((_, it)) => it.first <= night <= it.last)?.1
}

// The trips that haven't been canceled, and take out on this date or later, by id.
pub fn State.kept_trips_from(self, date: Date) -> List<(Text, Trip)> {
  claim every (id, trip) in result { @trips.row(id) == trip and trip.needs_river(date) }
  claim every id: Text {
    if @trips.row(id) is some(trip) and trip.needs_river(date) { result.has((id, trip)) }
  }

  @trips.all_by(it => it.take_out_day).from(date.day_number()).to_list()
}

// The trips that are on the river on either of these dates or between them, or would be if they
// were restored, by id. The indexes leave out canceled trips, so this goes through the whole book.
pub fn State.all_trips_between(self, date: Date, other_date: Date) -> List<(Text, Trip)> {
  spec first = min(date, other_date)
  spec last = max(date, other_date)
  claim every (id, trip) in result { @trips.row(id) == trip and trip.overlaps(first, last) }
  claim every id: Text {
    if @trips.row(id) is some(trip) and trip.overlaps(first, last) { result.has((id, trip)) }
  }

  @trips.all().to_list().filter(((_, trip)) => {
    request = trip.booking.request
    request.launch <= max(date, other_date) and request.take_out_date() >= min(date, other_date)
  })
}

// The trips that stay at a camp on this night or later, by id.
pub fn State.guests_from(self, camp_id: Str, night: Date) -> List<(Text, Trip)> {
  claim every (id, trip) in result { @trips.row(id) == trip and trip.needs_camp(camp_id, night) }
  claim every id: Text {
    if @trips.row(id) is some(trip) and trip.needs_camp(camp_id, night) { result.has((id, trip)) }
  }

  @kept_trips_from(night)
    .filter(((_, trip)) => trip.booking.night_at(camp_id) is some(it) and it >= night)
}

pub const database = saved_state.Database<State>.new()

// Users sign in with an email address that they've shown is theirs. Their session is in a cookie.
pub const store_options: saved_state.Options = saved_state.Options {
  members: members.Options {
    token_transport: :cookie,
    names: :confirmed_emails,
    // So that an admin who leaves can be removed by another. Any admin can then demote or disable
    // the rest.
    top_role: Role.admin.rank(),
  },
}
