// What the server saves. Rows are held in memory, and each change is synced to a log on disk before
// the reply is sent. rules.stet says which changes are allowed.
part rules

import time { Date }
import tzdata
import server/members
import server/private_rows { Private }
import server/saved_state { Tx }
import server/store
import ../share/booking { Booking }
import ../share/calendar { CalendarDay }
import ../share/measures { Name, People, Place, Remark, RiverMile }
import ./roles { Role }

// A form shows the message that follows each `where`.
pub type UserName = Text
  where not it.is_blank() and it.char_count() <= 100, "Enter a name of up to 100 characters."

pub data River { name: Name, put_in: Place, take_out: Place, time_zone: Text }
  where put_in.mile < take_out.mile

pub fn River.ends(self) -> (RiverMile, RiverMile) { (@put_in.mile, @take_out.mile) }

// Whether a trip floats past this mile, after its put-in and before its take-out.
pub fn River.passes(self, mile: RiverMile) -> Bool { @put_in.mile < mile < @take_out.mile }

pub data Camp { name: Name, mile: RiverMile, capacity: People, remark: Remark = "" }

// The first and the last night are both closed.
pub data Closure { first: CalendarDay, last: CalendarDay, reason: Remark } where first <= last

pub type Closures = store.Table<(Text, Text), Closure>  // by the camp's id and its own

// A canceled trip stays in the book, so that its leader can see what became of it.
pub data Trip { name: Name, leader_id: Text, booking: Booking, canceled_by: Text? = none }

pub type Phase = upcoming | launching_today | on_the_river | finished | canceled

pub fn Trip.phase(self, today: Date) -> Phase {
  request = @booking.request
  if @canceled_by is not none { return :canceled }
  if today < request.launch { return :upcoming }
  if today == request.launch { return :launching_today }
  if today <= request.take_out_date() { :on_the_river } else { :finished }
}

pub data TripIndexes {
  // A camp's id and a date. It's unique, so the store refuses any change that would put two trips
  // in one camp on one night.
  nights: store.Index<(Text, Date)>,
  take_out_date: store.Index<Date>,
}

pub TripIndexes is store.Indexes<Text, Trip> {
  fn add_keys(edit self, _id: Text, trip: Trip) {
    claim every night: (Text, Date) {
      @nights.has(night)
        == ((old @nights).has(night)
          or (trip.canceled_by is none and trip.booking.nights().has(night)))
    }

    if trip.canceled_by is not none { return }
    for night in trip.booking.nights() { @nights.add_unique(night) }
    @take_out_date.add(trip.booking.request.take_out_date())
  }
}

pub type NotesText = Text where it.char_count() <= 10_000, "Keep the notes to 10,000 characters."

pub data Notes { text: NotesText }

pub type State {
  // By user id. Show these to others, and not email addresses.
  pub names: store.Table<Text, UserName> = store.Table(),
  pub river: River? = none,
  pub camps: store.Table<Text, Camp> = store.Table(),  // by id
  pub closures: Closures = store.Table(),
  pub trips: store.Table<Text, Trip, store.InMemory, TripIndexes> = store.Table(),  // by id

  // By the trip's id, and owned by its leader.
  pub notes: store.Table<Text, Private<Notes>> = store.Table(),
}

pub State is store.Tables

// The date on the river, or in UTC until that has been set up.
pub fn State.today(self, now: Moment) -> Date {
  zone = tzdata.load(@river?.time_zone else "UTC") else panic("only known zones are saved")
  zone.to_local(now).date
}

pub fn closure_on(closures: Closures, camp_id: Str, night: Date) -> Closure? {
  closures.all().under(camp_id).values().first_where(it => it.first <= night <= it.last)
}

// The trips that haven't been canceled, and take out on this date or later, by id.
pub fn State.trips_from(self, date: Date) -> List<(Text, Trip)> {
  @trips.all_by(it => it.take_out_date).from(date).to_list()
}

// The trips that stay at a camp on this night or later, by id.
pub fn State.guests_from(self, camp_id: Str, night: Date) -> List<(Text, Trip)> {
  @trips_from(night)
    .filter(((_, trip)) => trip.booking.night_at(camp_id) is some(it) and it >= night)
}

pub const database = saved_state.Database<State>.new()

// Users sign in with an email address that they've shown is theirs. Their session is in a cookie.
pub const store_options: saved_state.Options = saved_state.Options {
  members: members.Options {
    token_transport: :cookie,
    names: :confirmed_emails,
    // So that an admin who leaves can be removed by another. Any admin can then demote or disable
    // the rest.
    top_role: Role.admin.rank(),
  },
}
