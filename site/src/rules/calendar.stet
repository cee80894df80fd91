// The season's clock. Time is a count of hours, and starts at dusk. So each night comes before the
// day that uses its carbon, and both belong to the same week.
pub const hours_a_night = 12
pub const hours_a_day = 24
pub const hours_a_week = 168
pub const weeks_a_season = 12
pub const hours_a_season = 2016

const dusk = 18

// An Hour stands for the hour that begins at that time.
pub type Hour = Int where 0 <= it <= hours_a_season

// Weeks, and the days in a week, are counted from 0.
pub fn week_of(hour: Hour) -> Int { hour / hours_a_week }
pub fn day_of(hour: Hour) -> Int { hour % hours_a_week / hours_a_day }

pub fn since_dusk(hour: Hour) -> Int { hour % hours_a_day }
pub fn is_night(hour: Hour) -> Bool { since_dusk(hour) < hours_a_night }

// How many nights of the season came before the latest one to have begun.
pub fn night_of(hour: Hour) -> Int { hour / hours_a_day }

// The time on a 24-hour clock, such as "06:00".
pub fn clock_text(hour: Hour) -> Text { "{((hour + dusk) % hours_a_day).zero_pad(2)}:00" }

// Such as "night 2", which comes before "day 2".
pub fn day_text(hour: Hour) -> Text {
  "{if is_night(hour) { "night" } else { "day" }} {day_of(hour) + 1}"
}

claim hours_a_week == 7 * hours_a_day and hours_a_season == weeks_a_season * hours_a_week

expect clock_text(0) == "18:00" and clock_text(6) == "00:00" and clock_text(12) == "06:00"
expect is_night(11) and not is_night(12) and not is_night(23) and is_night(24)
expect week_of(167) == 0 and day_of(167) == 6 and week_of(168) == 1 and day_of(168) == 0
