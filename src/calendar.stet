// The league's dates. Its day is the one in the server's time zone.
import calls
import time { Date }
import server/backend { ServerZone }

pub fn today(now: Moment, zone: ServerZone) -> Date { zone.to_local(now).date }

// Returns the week that has `day` in it, if a match can be set for then. The limit ahead catches a
// mistyped year.
pub fn week_to_come(day: Date, today: Date) -> Date {
  if day < today.monday() {
    fail calls.invalid("That week is already over.", field: "day")
  }

  if time.days_between(today, day) > 3 * 366 {
    fail calls.invalid("Choose a week within the next three years.", field: "day")
  }

  day.monday()
}

// As in "the week of March 8, 2027".
pub fn describe(week: Date) -> Text {
  "the week of {time.month_names[week.month - 1]} {week.day}, {week.year}"
}
