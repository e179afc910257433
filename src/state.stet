// What the server saves, and the rules that it follows. Rows are held in memory, and each change is
// synced to a log on disk before the reply is sent.
import time { Date }
import tzdata
import server/members
import server/private_rows { Private }
import server/saved_state
import server/store
import ../share/booking { Booking }
import ../share/calendar { CalendarDay }
import ../share/measures { Name, People, Place, Remark, RiverMile }
import ./roles { Role }

// A form shows the message that follows each `where`.
pub type UserName = Text
  where not it.is_blank() and it.char_count() <= 100, "Enter a name of up to 100 characters."

pub data River { name: Name, put_in: Place, take_out: Place, time_zone: Text }
  where put_in.mile < take_out.mile

pub fn River.ends(self) -> (RiverMile, RiverMile) { (@put_in.mile, @take_out.mile) }

// Whether a trip floats past this mile, after its put-in and before its take-out.
pub fn River.passes(self, mile: RiverMile) -> Bool { @put_in.mile < mile < @take_out.mile }

pub data Camp { name: Name, mile: RiverMile, capacity: People, remark: Remark = "" }

// The first and the last night are both closed.
pub data Closure { first: CalendarDay, last: CalendarDay, reason: Remark } where first <= last

// A canceled trip stays in the book, so that its leader can see what became of it.
pub data Trip { name: Name, leader_id: Text, booking: Booking, canceled_by: Text? = none }

pub type Phase = upcoming | launching_today | on_the_river | finished | canceled

pub fn Trip.phase(self, today: Date) -> Phase {
  request = @booking.request
  if @canceled_by is not none { return :canceled }
  if today < request.launch { return :upcoming }
  if today == request.launch { return :launching_today }
  if today <= request.take_out_date() { :on_the_river } else { :finished }
}

pub data TripIndexes {
  // A camp's id and a date. It's unique, so the store refuses any change that would put two trips
  // in one camp on one night.
  nights: store.Index<(Text, Date)>,
  take_out_date: store.Index<Date>,
}

pub TripIndexes is store.Indexes<Text, Trip> {
  fn add_keys(edit self, _id: Text, trip: Trip) {
    if trip.canceled_by is not none { return }
    Booking { request, route } = trip.booking
    for index, stop in route.stops { @nights.add_unique((stop.camp_id, request.night(index))) }
    @take_out_date.add(request.take_out_date())
  }
}

pub type NotesText = Text where it.char_count() <= 10_000, "Keep the notes to 10,000 characters."

pub data Notes { text: NotesText }

pub type State {
  // By user id. Show these to others, and not email addresses.
  pub names: store.Table<Text, UserName> = store.Table(),
  pub river: River? = none,
  pub camps: store.Table<Text, Camp> = store.Table(),  // by id
  pub closures: store.Table<(Text, Text), Closure> = store.Table(),  // by the camp's id and its own
  pub trips: store.Table<Text, Trip, store.InMemory, TripIndexes> = store.Table(),  // by id

  // By the trip's id, and owned by its leader.
  pub notes: store.Table<Text, Private<Notes>> = store.Table(),
}

pub State is store.Tables

// The date on the river, or in UTC until that has been set up.
pub fn State.today(self, now: Moment) -> Date {
  zone = tzdata.load(@river?.time_zone else "UTC") else panic("only known zones are saved")
  zone.to_local(now).date
}

pub fn State.closure_on(self, camp_id: Str, night: Date) -> Closure? {
  @closures.all().under(camp_id).values().first_where(it => it.first <= night <= it.last)
}

// The trips that haven't been canceled, and take out on this date or later, by id.
pub fn State.trips_from(self, date: Date) -> List<(Text, Trip)> {
  @trips.all_by(it => it.take_out_date).from(date).to_list()
}

// The trips that stay at a camp on this night or later, by id.
pub fn State.guests_from(self, camp_id: Str, night: Date) -> List<(Text, Trip)> {
  @trips_from(night)
    .filter(((_, trip)) => trip.booking.night_at(camp_id) is some(it) and it >= night)
}

pub const database = saved_state.Database<State>.new()

// Users sign in with an email address that they've shown is theirs. Their session is in a cookie.
pub const store_options: saved_state.Options = saved_state.Options {
  members: members.Options {
    token_transport: :cookie,
    names: :confirmed_emails,
    // So that an admin who leaves can be removed by another. Any admin can then demote or disable
    // the rest.
    top_role: Role.admin.rank(),
  },
}

pub State is saved_state.Stored {
  keeps_members = true
  keeps_jobs = true
  staff_role = Role.manager.rank()  // The lowest rank for an export that takes `Staff`.

  // This runs after every change, whichever mutation, job or sign-up made it. If a rule is broken,
  // nothing is saved. state.tests breaks each one on purpose.
  fn rules(before: State, after: State, edit tx: saved_state.Tx) {
    State { names, river, camps, closures, trips, notes } = after
    is_manager = tx.role >= Role.manager.rank()

    only_own_name = names.all_changes(before.names, (member_id, _, _) => member_id == tx.user_id)
    tx.guard_rule("only a manager can set someone else's name", only_own_name or is_manager)

    is_river_untouched = river == before.river
      and camps.all_changes(before.camps, (_, _, _) => false)
      and closures.all_changes(before.closures, (_, _, _) => false)
    tx.guard_rule("only a manager can change the river", is_river_untouched or is_manager)

    in_own_name = trips.all_new_values(before.trips, trip => trip.leader_id, id => id == tx.user_id)
    tx.guard_rule("nobody reserves in someone else's name", in_own_name)

    only_own_trips =
      trips.all_old_rows(before.trips, trip => trip.leader_id == tx.user_id or is_manager)
    tx.guard_rule("only its leader or a manager can change a trip", only_own_trips)

    keeps_history = trips.all_changes(before.trips, (_, old_trip, new_trip) => {
      was = old_trip else return true
      new_trip is some(trip) and was.may_become(trip, before.today(tx.now), is_manager)
    })

    tx.guard_rule("a trip that has launched or been canceled stays as it was", keeps_history)

    fits_the_river = trips.all_new_values(before.trips, trip => trip.booking, it => after.fits(it))
    tx.guard_rule(
      "a trip runs the whole river, by listed camps that hold its group",
      fits_the_river,
    )

    only_open_camps =
      trips.all_new_values(before.trips, trip => trip.booking, it => after.is_open_for(it))
    tx.guard_rule("nobody reserves a camp that's closed", only_open_camps)

    is_in_time = trips.all_new_values(
      before.trips,
      trip => trip.booking,
      booking => booking.request.launch >= before.today(tx.now),
    )
    tx.guard_rule("nobody reserves a launch date that has passed", is_in_time)

    only_own_notes = notes.all_changes(before.notes, (id, _, new_notes) => {
      trips.get(id) is some(trip)
        and (trip.leader_id == tx.user_id or is_manager)
        and new_notes?.owner == trip.leader_id
    })

    tx.guard_rule(
      "a trip's notes are its leader's, and only they or a manager write them",
      only_own_notes,
    )

    keeps_guests = camps.all_changes(before.camps, (id, old_camp, new_camp) => {
      after.guests_from(id, before.today(tx.now)).all(((_, trip)) => {
        new_camp is some(camp)
          and old_camp?.mile == camp.mile
          and camp.capacity >= trip.booking.request.people
      })
    })

    tx.guard_rule("a reserved camp isn't removed, moved or made too small", keeps_guests)

    keeps_ends =
      river?.ends() == before.river?.ends() or after.trips_from(before.today(tx.now)).is_empty()
    tx.guard_rule("the put-in and take-out don't move while there are trips", keeps_ends)
  }
}

fn Trip.may_become(self, edited: Trip, today: Date, is_manager: Bool) -> Bool {
  keeps_booking = edited.booking == @booking
  match @phase(today) {
    :upcoming | :launching_today => true
    :on_the_river => keeps_booking and (is_manager or edited.canceled_by is none)
    :finished | :canceled => keeps_booking and edited.canceled_by == @canceled_by
  }
}

fn State.fits(self, booking: Booking) -> Bool {
  Booking { request, route } = booking
  @river is some(river)
    and route.put_in.mile == river.put_in.mile
    and route.take_out.mile == river.take_out.mile
    and route.stops.all(stop => {
      @camps.get(stop.camp_id) is some(camp)
        and camp.mile == stop.mile
        and camp.capacity >= request.people
    })
}

fn State.is_open_for(self, booking: Booking) -> Bool {
  for index, stop in booking.route.stops {
    if @closure_on(stop.camp_id, booking.request.night(index)) is not none { return false }
  }

  true
}
