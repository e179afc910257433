// How dates and counts are written on every screen.
import locale
import time { Date }
import ../../share/booking { Request }

// As in "Mon, Mar 1".
pub fn day_name(date: Date) -> Text {
  "{locale.date(date, :short_weekday)}, {locale.date(date, :month_and_day)}"
}

// As in "Mon, Mar 1, 2027", for where nothing else says the year.
pub fn day_name_with_year(date: Date) -> Text {
  "{locale.date(date, :short_weekday)}, {locale.date(date)}"
}

// As in "Mar 1 – Mar 4, 2027", or "Dec 30, 2027 – Jan 2, 2028".
pub fn date_range(first: Date, last: Date) -> Text {
  if first == last { return locale.date(first) }
  if first.year != last.year { return "{locale.date(first)} – {locale.date(last)}" }
  "{locale.date(first, :month_and_day)} – {locale.date(last)}"
}

pub fn trip_dates(request: Request) -> Text { date_range(request.launch, request.take_out_date()) }

pub fn people(count: Int) -> Text { count.with_noun("person", "people") }
pub fn nights(count: Int) -> Text { count.with_noun("night", "nights") }
