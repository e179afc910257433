// The river itself: where trips start and end, and what day it is there.
import calls { Edit }
import time
import tzdata
import server/backend { Now, Staff, User }
import ../share/calendar { short_date }
import ../share/measures { Name, Place }
import ./access
import ./state { State }

// The time zone is none only while its field is empty.
pub data Settings { name: Name, put_in: Place, take_out: Place, time_zone: Text? }

// `settings` is none until a manager has set up the river.
pub data Overview { settings: Settings?, today: time.Date }

fn shown(saved: state.River) -> Settings {
  state.River { name, put_in, take_out, time_zone } = saved
  Settings { name, put_in, take_out, time_zone }
}

export query overview(user: User, db: State, now: Now) -> Overview {
  Overview { settings: access.river(db, user).map(it => shown(it)), today: db.today(now) }
}

export query time_zones(_: Staff) -> List<Text> { tzdata.names() }

export mutation save(_: Staff, edit db: State, now: Now, change: Edit<Settings?>) -> Settings? {
  settings = change.over(db.river.map(it => shown(it)))
    else fail calls.invalid("Fill in the river's details.")
  Settings { name, put_in, take_out, time_zone } = settings
  if take_out.mile <= put_in.mile {
    message = "The take-out has to be downstream of the put-in, at a higher mile."
    fail calls.invalid(message, field: "take_out.mile")
  }

  zone_name = time_zone else ""
  if tzdata.load(zone_name) is none {
    fail calls.invalid("Choose a time zone from the list.", field: "time_zone")
  }

  river = state.River { name, put_in, take_out, time_zone: zone_name }
  (old_ends, old_today) = (db.river?.ends(), db.today(now))
  db.river = river
  if old_ends != river.ends() { check_ends_can_move(db, river, old_today) }
  check_date_can_move(db, old_today, db.today(now))
  settings
}

// A new time zone can put today's date back or forward. A trip would then launch for a second time,
// or lose the camp that it has tonight. So would a canceled one, once it was restored.
fn check_date_can_move(db: State, today: time.Date, new_today: time.Date) {
  if new_today == today { return }
  in_the_way = db.all_trips_between(today, new_today)
  (_, trip) = in_the_way.min_by(((_, it)) => it.canceled_by is not none) else return
  which = if trip.canceled_by is none {
    " on the river."
  } else {
    ". That trip is canceled, but could be restored."
  }

  fail calls.invalid(
    "It's {short_date(new_today)} there, which would change the date for “{trip.name}”{which} Try again at an hour when both zones have the same date.",
    field: "time_zone",
  )
}

fn check_ends_can_move(db: State, moved: state.River, today: time.Date) {
  if db.camps.all().values().first_where(camp => not moved.passes(camp.mile)) is some(camp) {
    fail calls.invalid("{camp.name}, at mile {camp.mile}, would no longer be on the run.")
  }

  if db.kept_trips_from(today).first() is some((_, trip)) {
    fail calls.invalid(
      "“{trip.name}” is counting on these miles. They can change once every trip is off the river."
    )
  }
}
