// What a reroute changed, for a guide who still has the old itinerary.
import time { Date }
import ./booking { Booking, DailyLimit, Stop }

// `was` is none for a night that was added, and `now` for one that was dropped.
pub data ChangedNight { key night: Date, was: Stop?, now: Stop? }

// A pair has the old value and then the new, and is none if they're the same.
pub data Changes {
  nights: List<ChangedNight>,
  take_out: (Date, Date)?,
  daily_limit: (DailyLimit, DailyLimit)?,
}

// The bookings launch on the same date. A camp that has only been renamed is no change.
pub fn between(was: Booking, now: Booking) -> Changes {
  spec launch = was.request.launch.day_number()
  claim every changed in result.nights {
    index = changed.night.day_number() - launch
    changed.was == was.route.stops.get(index)
      and changed.now == now.route.stops.get(index)
      and changed.was?.camp_id != changed.now?.camp_id
  }

  // No guide is left with a wrong camp that the record doesn't mention.
  claim every index in 0..30 {
    if was.route.stops.get(index)?.camp_id != now.route.stops.get(index)?.camp_id {
      any changed in result.nights { changed.night.day_number() == launch + index }
    }
  }

  claim if was.request == now.request
      and every i, stop in was.route.stops { stop.camp_id == now.route.stops[i].camp_id } {
    result.is_empty()
  }

  var nights = List<ChangedNight>()
  for index in 0..max(was.request.nights, now.request.nights) {
    (old_stop, new_stop) = (was.route.stops.get(index), now.route.stops.get(index))
    if old_stop?.camp_id != new_stop?.camp_id {
      nights.push(ChangedNight { night: was.request.night(index), was: old_stop, now: new_stop })
    }
  }

  Changes {
    nights,
    take_out: if_changed(was.request.take_out_date(), now.request.take_out_date()),
    daily_limit: if_changed(was.request.daily_limit, now.request.daily_limit),
  }
}

pub fn Changes.is_empty(self) -> Bool {
  @nights.is_empty() and @take_out is none and @daily_limit is none
}

fn if_changed<T: Equal + Copy>(was: T, now: T) -> (T, T)? {
  if was == now { none } else { (was, now) }
}
