// What a leader asks for, and the route that answers it.
import time { Date }
import ./calendar { CalendarDay, days_after }
import ./measures { Miles, Name, People, Place, RiverMile, max_miles }

pub const max_nights = 30

pub type Nights = Int where 1 <= it <= max_nights, "Enter from 1 to 30 nights."

pub type DailyLimit = Miles
  where 0 < it <= max_miles, "Enter a distance in miles, such as 15 or 12.5."

pub data Request { launch: CalendarDay, people: People, nights: Nights, daily_limit: DailyLimit }

// Nights count from 0, and each goes by the date of its evening.
pub fn Request.night(self, index: Int) -> Date {
  claim result.day_number() == @launch.day_number() + index

  days_after(@launch, index)
}

// It's the morning after the last night.
pub fn Request.take_out_date(self) -> Date {
  claim never panics
  claim result.day_number() == @launch.day_number() + @nights

  days_after(@launch, @nights)
}

// A stop has its own copy of the camp's name and mile, so a past trip still reads true after the
// camp has been moved or removed.
pub data Stop { camp_id: Text, name: Name, mile: RiverMile }

pub data Route { put_in: Place, stops: List<Stop>, take_out: Place }

// Where a day starts. Day 0 is the launch, and a day ends where the next would start.
pub fn Route.start_of(self, day: Int) -> Place {
  if day == 0 { return @put_in }
  stop = @stops.get(day - 1) else return @take_out
  Place { name: stop.name, mile: stop.mile }
}

pub spec fn Route.mile_at(self, day: Int) -> Miles {
  if day <= 0 { return @put_in.mile }
  if day <= @stops.size { @stops[day - 1].mile } else { @take_out.mile }
}

// Whether every day goes downstream, by no more than `limit`.
pub spec fn Route.floats_within(self, limit: Miles) -> Bool {
  every day in 0..=@stops.size { 0 < @mile_at(day + 1) - @mile_at(day) <= limit }
}

// The same, of this day and those after it.
pub spec fn Route.floats_on_within(self, first_day: Size, limit: Miles) -> Bool {
  every day in first_day..=@stops.size { 0 < @mile_at(day + 1) - @mile_at(day) <= limit }
}

// How far each day floats. There's one more day than there are nights.
pub fn Route.day_lengths(self) -> List<Miles> {
  claim result.size == @stops.size + 1
  claim every day in 0..=@stops.size { result[day] == @mile_at(day + 1) - @mile_at(day) }

  List.filled_by(@stops.size + 1, day => @start_of(day + 1).mile - @start_of(day).mile)
}

pub fn Route.longest_day(self) -> Miles {
  claim every limit: Miles {
    if @floats_within(limit) { result <= limit and @floats_within(result) }
  }

  @day_lengths().max() else 0
}

pub fn Route.answers(self, request: Request) -> Bool {
  @stops.size == request.nights and @day_lengths().all(miles => 0 < miles <= request.daily_limit)
}

// No code can make one of these whose route is wrong, and nor can a caller send one.
pub data Booking { request: Request, route: Route }
  where route.answers(request), "A trip has to move downstream each day, within its daily limit."

// Whether the group sleeps at this camp on this night. The claims about who has a camp are worded
// with this, which counts days by itself and shares no helper with the code that they check.
pub spec fn Booking.sleeps_at(self, camp_id: Str, night: Date) -> Bool {
  index = night.day_number() - @request.launch.day_number()
  0 <= index < @route.stops.size and @route.stops[index].camp_id == camp_id
}

// Each camp's id, with the date of the night there.
pub fn Booking.nights(self) -> List<(Text, Date)> {
  claim never panics
  claim result.size == @route.stops.size
  claim every i, (camp_id, night) in result {
    camp_id == @route.stops[i].camp_id and night.day_number() == @request.launch.day_number() + i
  }

  claim every camp_id: Text, night: Date {
    result.has((camp_id, night)) == @sleeps_at(camp_id, night)
  }

  List.filled_by(
    @route.stops.size,
    index => (copy @route.stops[index].camp_id, @request.night(index)),
  )
}

// Where it has slept before this date. That evening's camp is still to come.
pub fn Booking.stops_before(self, date: Date) -> List<Stop> {
  claim result.size
    == min(max(date.day_number() - @request.launch.day_number(), 0), @route.stops.size)
  claim every i, stop in result { stop == @route.stops[i] }

  @route.stops[..time.days_between(@request.launch, date).clamp(0, @route.stops.size)].list()
}

// Whether the two are the same group and launch, and have slept at the same places by this date.
pub fn Booking.has_the_past_of(self, other: Booking, date: Date) -> Bool {
  @request.launch == other.request.launch
    and @request.people == other.request.people
    and @stops_before(date) == other.stops_before(date)
}

// The night that it spends at this camp, if any. A saved trip moves on each day, so it has only
// one. Taking the last means that finding a camp's guests needn't rest on that.
pub fn Booking.night_at(self, camp_id: Str) -> Date? {
  claim if result is some(night) { @sleeps_at(camp_id, night) }
  claim every night: Date {
    if @sleeps_at(camp_id, night) { result is some(last) and night <= last }
  }

  @request.night(try @route.stops.find_last_where(stop => stop.camp_id == camp_id))
}

// What would hurt a leader is a day that they can't row, so this says it of each day in turn, in
// terms of the miles alone.
pub proof fn every_day_can_be_floated(booking: Booking) {
  spec stops = booking.route.stops
  spec limit = booking.request.daily_limit
  claim stops.size == booking.request.nights
  claim 0 < stops[0].mile - booking.route.put_in.mile <= limit
  claim every i in 1..stops.size { 0 < stops[i].mile - stops[i - 1].mile <= limit }
  claim 0 < booking.route.take_out.mile - stops[stops.size - 1].mile <= limit
}
