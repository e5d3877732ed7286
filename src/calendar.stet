// The season's weeks, days and hours. A week runs from Sunday to Saturday, and a day runs from one
// opening time to the next.

pub const weeks = 4
pub const days_per_week = 7
pub const hours_per_day = 24
pub const season_days = weeks * days_per_week

// All of these count from 0.
pub type Week = Int where 0 <= it < weeks
pub type Day = Int where 0 <= it < season_days
pub type Hour = Int where 0 <= it < hours_per_day  // Since opening time.

pub fn week_of(day: Day) -> Week { day / days_per_week }

pub fn sunday_of(week: Week) -> Day { week * days_per_week }

const day_names = ["Sunday", "Monday", "Tuesday", "Wednesday", "Thursday", "Friday", "Saturday"]

pub fn name(day: Day) -> Str { day_names[day % days_per_week] }

pub fn short_name(day: Day) -> Str { name(day).first_bytes(3) }

const opening_time = 8

// The small hours are just "night", since they count as part of the day before.
pub fn clock(hour: Hour) -> Text {
  if opening_time + hour < hours_per_day { "{opening_time + hour}:00" } else { "night" }
}

expect clock(0) == "8:00" and clock(15) == "23:00" and clock(16) == "night"
expect name(7) == "Sunday" and short_name(27) == "Sat"
