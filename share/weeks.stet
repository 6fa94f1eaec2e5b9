// A week runs from Monday to Sunday, and is known by its Monday.
import time { Date }

pub fn has(week: Date, day: Date) -> Bool { 0 <= time.days_between(week, day) < 7 }

pub fn has_begun(week: Date, today: Date) -> Bool { time.days_between(week, today) >= 0 }

pub fn has_ended(week: Date, today: Date) -> Bool { time.days_between(week, today) >= 7 }

// The calendar ends on a Friday, in 9999.
pub fn last_day(week: Date) -> Date { week.plus_days(6) else week }
