// Dates, as the reader writes them.
import locale
import time { Date }
import ../../share/weeks

// As in "Mar 1 – Mar 7".
pub fn week_text(week: Date) -> Text {
  "{locale.date(week, :month_and_day)} – {locale.date(weeks.last_day(week), :month_and_day)}"
}

// As in "Tuesday, Mar 2".
pub fn day_text(day: Date) -> Text {
  "{locale.date(day, :weekday)}, {locale.date(day, :month_and_day)}"
}
