import time { Date }

// A date that someone has entered. The limits leave room to count days from it in both directions.
pub type CalendarDay = Date where 2000 <= it.year <= 2999, "Enter a date with a year such as 2027."

pub fn days_after(date: Date, days: Int) -> Date {
  claim result.day_number() == date.day_number() + days

  date.plus_days(days)
    else panic("dates are counted from a CalendarDay, which is far from the limits")
}

// Writes a date as "Mar 4", for the server's messages. The page uses the reader's own format.
pub fn short_date(date: Date) -> Text {
  "{time.month_names[date.month - 1].first_bytes(3)} {date.day}"
}
