// The rules that every change has to keep, whichever mutation, job or sign-up made it. A change
// that breaks one saves nothing, and for each `keeps_rule`, `stet prove` shows that none can.
// rules.tests breaks each on purpose.
//
// One rule isn't here. A Booking's type keeps each day downstream and within its limit.
part of state

pub State is saved_state.Stored {
  keeps_members = true
  keeps_jobs = true
  staff_role = Role.manager.rank()  // The lowest rank for an export that takes `Staff`.

  fn rules(before: State, after: State, edit tx: Tx) {
    // A new table won't compile until it's listed here, which is a reminder to give it a rule.
    State { names: _, senders: _, river: _, camps: _, closures: _, trips: _, notes: _ } = after
    today = before.today(tx.now)
    new_today = after.today(tx.now)  // It differs only if the time zone has changed.

    kept_names =
      tx.keeps_rule("only a manager can set someone else's name", names_are_own(before, after, tx))
    proved require kept_names

    kept_senders = tx.keeps_rule(
      "an invitation's sender is the manager or admin who sent it or set its role",
      senders_are_callers(before, after, tx),
    )
    proved require kept_senders

    // A proof can't follow the library's edits to accounts, so this one is only checked at each
    // save.
    tx.guard_rule(
      "nobody gets in by an invitation that its sender couldn't send now",
      has_good_sender(before, tx),
    )

    kept_river = tx.keeps_rule(
      "only a manager can change the river",
      is_manager(tx) or river_is_untouched(before, after),
    )
    proved require kept_river

    kept_leaders = tx.keeps_rule(
      "nobody reserves in someone else's name",
      leaders_are_callers(before, after, tx),
    )
    proved require kept_leaders

    kept_trips = tx.keeps_rule(
      "only its leader or a manager can change a trip",
      trips_are_own(before, after, tx),
    )
    proved require kept_trips

    kept_owners = tx.keeps_rule("a trip keeps its leader", leaders_stay(before, after))
    proved require kept_owners

    kept_notes = tx.keeps_rule(
      "only a trip's leader or a manager writes its notes",
      notes_are_own(before, after, tx),
    )
    proved require kept_notes

    kept_dates = tx.keeps_rule(
      "nobody reserves a launch date that has passed",
      launches_are_ahead(before, after, today),
    )
    proved require kept_dates

    kept_fit = tx.keeps_rule(
      "a trip runs the whole river, by listed camps that hold its group",
      bookings_fit(before, after, today),
    )
    proved require kept_fit

    kept_open =
      tx.keeps_rule("nobody reserves a camp that's closed", camps_are_open(before, after, today))
    proved require kept_open

    kept_moving = tx.keeps_rule(
      "a trip never stays again where it has slept",
      camps_are_new(before, after, today),
    )
    proved require kept_moving

    kept_history = tx.keeps_rule(
      "a trip that has launched or been canceled stays as it was, but for a reroute or a restore",
      history_is_kept(before, after, today, is_manager(tx)),
    )
    proved require kept_history

    kept_records = tx.keeps_rule(
      "each reroute adds its record, and nothing else touches those",
      reroutes_are_recorded(before, after, today, tx),
    )
    proved require kept_records

    kept_guests = tx.keeps_rule(
      "a reserved camp isn't removed, moved or made too small",
      guests_still_fit(before, after, today),
    )
    proved require kept_guests

    kept_ends = tx.keeps_rule(
      "the put-in and take-out don't move while there are trips",
      ends_stay_put(before, after, today),
    )
    proved require kept_ends

    kept_today = tx.keeps_rule(
      "today's date doesn't change while a trip is on the river, or would be if it were restored",
      new_today == today or after.all_trips_between(today, new_today).is_empty(),
    )
    proved require kept_today

    // These say what harm the rules are there to prevent. They're proved, and never run.
    if not tx.skips_proof {
      proved require if before.shares_no_camp() { after.shares_no_camp() }
      proved require if before.awaits_its_trips(today) { after.awaits_its_trips(new_today) }
      proved require after.finds_trips_alike_on(today, new_today)
    }
  }
}

// ## What's true of the whole book

// The unique index `nights` checks this too, at each save and at each start.
spec fn State.shares_no_camp(self) -> Bool {
  every id: Text, other_id: Text, camp_id: Text, night: Date {
    if @trips.row(id) is some(trip) and @trips.row(other_id) is some(other) and id != other_id {
      not (trip.holds(camp_id, night) and other.holds(camp_id, night))
    }
  }
}

// No group finds its landing or a camp gone, at another mile, or too small.
spec fn State.awaits_its_trips(self, today: Date) -> Bool {
  every id: Text {
    if @trips.row(id) is some(trip) and trip.needs_river(today) {
      Booking { request, route } = trip.booking
      @river is some(river)
        and river.put_in.mile == route.put_in.mile
        and river.take_out.mile == route.take_out.mile
        and every stop in route.stops {
          if trip.needs_camp(stop.camp_id, today) {
            @camps.row(stop.camp_id) is some(camp)
              and camp.mile == stop.mile
              and camp.capacity >= request.people
          }
        }
    }
  }
}

// Whether each trip has come as far on one date as on the other. It has launched on both or on
// neither, and has the same nights still to come. That goes for a canceled one too, since it could
// be restored.
spec fn State.finds_trips_alike_on(self, date: Date, other_date: Date) -> Bool {
  every id: Text {
    if @trips.row(id) is some(trip) {
      kept = Trip { ..trip, canceled_by: none }
      kept.phase(date) == kept.phase(other_date) and every camp_id: Text, night: Date {
        if kept.holds(camp_id, night) { (night >= date) == (night >= other_date) }
      }
    }
  }
}

pub proof fn a_new_book_is_sound(today: Date) {
  claim State {}.shares_no_camp() and State {}.awaits_its_trips(today)
}

pub proof fn it_stays_sound_as_days_pass(db: State, today: Date, later: Date) {
  claim if db.awaits_its_trips(today) and today <= later { db.awaits_its_trips(later) }
}

// ## Who may change what

fn is_manager(tx: Tx) -> Bool { tx.role >= Role.manager.rank() }

fn may_manage(tx: Tx, trip: Trip) -> Bool { trip.leader_id == tx.user_id or is_manager(tx) }

fn names_are_own(before: State, after: State, tx: Tx) -> Bool {
  is_manager(tx) or after.names.all_changes(before.names, (id, _, _) => id == tx.user_id)
}

fn senders_are_callers(before: State, after: State, tx: Tx) -> Bool {
  after.senders.all_new_values(before.senders, id => id, id => id == tx.user_id and is_manager(tx))
}

// The only change that's made for someone whose invitation is open is the one that accepts it.
fn has_good_sender(before: State, tx: Tx) -> Bool {
  sender_id = before.senders.get(tx.user_id) else return true
  tx.members.get(sender_id) is some(sender)
    and tx.members.get(tx.user_id) is some(invitee)
    and not sender.disabled
    and roles.may_invite(sender.role, invitee.role)
}

fn river_is_untouched(before: State, after: State) -> Bool {
  after.river == before.river
    and after.camps.all_changes(before.camps, (_, _, _) => false)
    and after.closures.all_changes(before.closures, (_, _, _) => false)
}

fn leaders_are_callers(before: State, after: State, tx: Tx) -> Bool {
  after.trips.all_new_values(before.trips, trip => trip.leader_id, id => id == tx.user_id)
}

fn leaders_stay(before: State, after: State) -> Bool {
  after.trips.all_changes(before.trips, (_, old_trip, new_trip) => {
    was = old_trip else return true
    trip = new_trip else return true
    trip.leader_id == was.leader_id
  })
}

fn trips_are_own(before: State, after: State, tx: Tx) -> Bool {
  after.trips.all_old_rows(before.trips, trip => may_manage(tx, trip))
}

fn notes_are_own(before: State, after: State, tx: Tx) -> Bool {
  after.notes.all_changes(before.notes, (id, _, notes) => {
    after.trips.get(id) is some(trip) and may_manage(tx, trip) and notes?.owner == trip.leader_id
  })
}

// ## What may be reserved

// A trip that's on the river keeps its launch date, which has passed.
fn launches_are_ahead(before: State, after: State, today: Date) -> Bool {
  after.trips.all_new_values(before.trips, trip => trip.booking.request.launch, it => it >= today)
}

// Tests each booking that a trip has just been given, or given back by a restore.
fn all_given_bookings(before: State, after: State, is_good: fn(Booking) -> Bool) -> Bool {
  after.trips.all_changes(before.trips, (_, old_trip, new_trip) => {
    trip = new_trip else return true
    was = old_trip else return is_good(trip.booking)
    is_restored = was.canceled_by is not none and trip.canceled_by is none
    (trip.booking == was.booking and not is_restored) or is_good(trip.booking)
  })
}

// This rule and the next are about the nights still to come. Only a reroute or a restore has any
// others.
fn bookings_fit(before: State, after: State, today: Date) -> Bool {
  all_given_bookings(before, after, booking => {
    Booking { request, route } = booking
    after.river?.ends() == (route.put_in.mile, route.take_out.mile)
      and stops_from(booking, today).all(stop => {
        after.camps.get(stop.camp_id) is some(camp)
          and camp.mile == stop.mile
          and camp.capacity >= request.people
      })
  })
}

fn camps_are_open(before: State, after: State, today: Date) -> Bool {
  all_given_bookings(
    before,
    after,
    booking => booking.nights().all(
      ((camp_id, night)) => night < today or closure_on(after.closures, camp_id, night) is none
    ),
  )
}

fn camps_are_new(before: State, after: State, today: Date) -> Bool {
  all_given_bookings(
    before,
    after,
    booking => booking.stops_before(today)
      .all(past => stops_from(booking, today).all(stop => stop.camp_id != past.camp_id)),
  )
}

fn stops_from(booking: Booking, today: Date) -> [Stop] {
  booking.route.stops[booking.stops_before(today).size..]
}

// ## What a trip can count on

fn history_is_kept(before: State, after: State, today: Date, by_manager: Bool) -> Bool {
  after.trips.all_changes(before.trips, (_, old_trip, new_trip) => {
    was = old_trip else return true
    trip = new_trip else return false
    match was.phase(today) {
      :upcoming | :launching_today => true
      :on_the_river if by_manager => trip.booking.has_the_past_of(was.booking, today)
      :canceled if trip.canceled_by is none => trip == Trip { ..was, canceled_by: none }
        and match trip.phase(today) {
          :upcoming | :launching_today => true
          :on_the_river => by_manager
          :finished | :canceled => false
        }
      :on_the_river | :finished | :canceled =>
        trip.booking == was.booking and trip.canceled_by == was.canceled_by
    }
  })
}

fn reroutes_are_recorded(before: State, after: State, today: Date, tx: Tx) -> Bool {
  after.trips.all_changes(before.trips, (_, old_trip, new_trip) => {
    trip = new_trip else return false
    was = old_trip else return trip.reroutes.is_empty()
    if was.phase(today) is not :on_the_river or trip.booking == was.booking {
      return trip.reroutes == was.reroutes
    }

    trip.reroutes.last() is some(record)
      and trip.reroutes[..trip.reroutes.size - 1] == was.reroutes
      and record.manager_id == tx.user_id
      and record.date == today
  })
}

fn guests_still_fit(before: State, after: State, today: Date) -> Bool {
  after.camps.all_changes(before.camps, (id, old_camp, new_camp) => {
    was = old_camp else return true
    after.guests_from(id, today).all(((_, trip)) => {
      new_camp is some(camp)
        and camp.mile == was.mile
        and camp.capacity >= trip.booking.request.people
    })
  })
}

fn ends_stay_put(before: State, after: State, today: Date) -> Bool {
  was = before.river else return true
  after.river?.ends() == was.ends() or after.kept_trips_from(today).is_empty()
}
