// How dates and counts are written on every screen.
import locale
import time { Date }
import ../../share/booking { Request }

// As in "Mon, Mar 1".
pub fn day_name(date: Date) -> Text {
  "{locale.date(date, :short_weekday)}, {locale.date(date, :month_and_day)}"
}

// As in "Mar 1 – Mar 4, 2027".
pub fn date_range(first: Date, last: Date) -> Text {
  if first == last { return locale.date(first) }
  "{locale.date(first, :month_and_day)} – {locale.date(last)}"
}

pub fn trip_dates(request: Request) -> Text { date_range(request.launch, request.take_out_date()) }

pub fn people(count: Int) -> Text { count.with_noun("person", "people") }
pub fn nights(count: Int) -> Text { count.with_noun("night", "nights") }
