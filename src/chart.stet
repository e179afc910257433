// What the chart of the river shows for a stretch of days.
import time { Date }
import server/backend { Now, User }
import ../share/calendar { CalendarDay, days_after }
import ../share/measures { Name, Place }
import ./access
import ./camps { ListedCamp }
import ./closures { Closure }
import ./state { State }
import ./trips { Trip }

// The longest trip, with a day to spare on each side, fits in the largest.
pub type Span = Int where 1 <= it <= 33

pub data Chart {
  river_name: Name,
  put_in: Place,
  take_out: Place,
  camps: List<ListedCamp>,
  closures: List<Closure>,
  today: Date,
  first: Date,
  days: Span,
  trips: List<Trip>,   // Those that are on the river on any of the days, in launch order.
  next_launch: Date?,  // The first that comes after them.
}

// With no first day, it starts today. Returns none until the river has been set up.
export query between(user: User, db: State, now: Now, first: CalendarDay?, days: Span) -> Chart? {
  today = db.today(now)
  starting(db, user, today, first else today, days)
}

pub fn starting(db: State, user: User, today: Date, first: Date, days: Span) -> Chart? {
  claim (result is none) == (db.river is none)

  river = try access.river(db, user)
  end = days_after(first, days)
  var shown = List<Trip>(), next_launch: Date? = none
  for (id, saved) in access.kept_trips_from(db, user, first) {
    launch = saved.booking.request.launch
    if launch >= end {
      next_launch = launch
      break
    }

    shown.push(trips.shown(db, user, today, id, saved))
  }

  Chart {
    river_name: river.name,
    put_in: river.put_in,
    take_out: river.take_out,
    camps: camps.listed(db, user),
    closures: closures.listed(db, user).filter(it => it.first < end and it.last >= first),
    today,
    first,
    days,
    trips: shown,
    next_launch,
  }
}
