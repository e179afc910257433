// A trip's figures and its days, for one that's offered or one that's reserved.
import icons { Icon }
import ../../share/booking { Booking }
import ../../src/camps { Camp, ListedCamp }
import ./words

pub view TripFigures(booking: Booking) {
  live route = booking.route

  <dl class="stats">
    <div><dt>"Longest day"</dt><dd>"{@route.longest_day()} mi"</dd></div>
    <div><dt>"Daily limit"</dt><dd>"{booking.request.daily_limit} mi"</dd></div>
    <div><dt>"People"</dt><dd>"{booking.request.people}"</dd></div>
    <div><dt>"Nights"</dt><dd>"{booking.request.nights}"</dd></div>
  </dl>
}

// `beside` is drawn after the name of each night's camp, and is given the night's index.
pub view Itinerary(booking: Booking, camps: List<ListedCamp>, beside: view(Int)) {
  live put_in = booking.route.put_in

  <ol class="itinerary" aria-label="Day by day">
    <li>
      <span class="marker landing"><Icon name={icons.waves_arrow_down}/></span>
      <div class="place">
        <small>"Launch · {words.day_name(booking.request.launch)}"</small>
        <strong>{@put_in.name}</strong>
        <small>"Mile {@put_in.mile}"</small>
      </div>
    </li>
    for day in 0..=booking.request.nights key day {
      camp_id = booking.route.stops.get(day)?.camp_id
      <Day booking={booking} day={day} camp={camps.first_where(it => camp_id == it.id)?.camp}>
        if camp_id is not none { beside(day) }
      </Day>
    }
  </ol>
}

// A day's float, and where it ends. `camp` is none for the take-out, or one that's been removed.
view Day(booking: Booking, day: Int, camp: Camp?, children: view()) {
  live end = booking.route.start_of(day + 1)
  live miles = @end.mile - booking.route.start_of(day).mile
  live is_last = day == booking.request.nights
  live date = words.day_name(booking.request.night(day))

  <li>
    <span class="marker" class.landing={@is_last}>
      <Icon name={if @is_last { icons.flag } else { icons.tent }}/>
    </span>
    <div class="place">
      <small>
        if @is_last { "Take-out · {@date}" } else { "Night {day + 1} · {@date}" }
      </small>
      <div class="name"><strong>{@end.name}</strong> children()</div>
      <small>
        "Mile {@end.mile}"
        if camp is some(listed) {
          " · holds {listed.capacity}"
          if not listed.remark.is_blank() { " · {listed.remark}" }
        }
      </small>
    </div>
    <div class="float" class.longest={@miles == booking.route.longest_day()}>
      <span class="miles">"{@miles} mi"</span>
      <span class="gauge" aria-hidden="true">
        <span style.width="{100 * @miles.units / booking.request.daily_limit.units}%"></span>
      </span>
    </div>
  </li>
}
