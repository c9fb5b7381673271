// Days, seasons and weather. Day 0 is the first day of the first spring.
import json { Json }
import ./grass { Vigor }
import ./luck

pub const days_a_season = 7
pub const days_a_year = 4 * days_a_season

pub type Day = Int where it >= 0

// `hay` and `cucumber` are the prices of one helping.
pub table Season | label: Str | vigor: Int | hay: Int | cucumber: Int {
  spring         | "Spring"   | 100        | 100      | 40
  summer         | "Summer"   | 125        | 60       | 30
  autumn         | "Autumn"   | 75         | 130      | 50
  winter         | "Winter"   | 0          | 600      | 400
}

pub Season is Json

pub fn season(day: Day) -> Season {
  match day % days_a_year / days_a_season {
    0 => :spring
    1 => :summer
    2 => :autumn
    else => :winter
  }
}

pub fn year(day: Day) -> Int { day / days_a_year + 1 }

pub fn day_of_season(day: Day) -> Int { day % days_a_season + 1 }

// Clients hold their reviews on the last evening of every season but winter.
pub fn is_review_day(day: Day) -> Bool {
  day_of_season(day) == days_a_season and season(day) != :winter
}

// The last day of the first spring, summer or autumn that begins after `day`.
pub fn end_of_next_working_season(day: Day) -> Day {
  end = (day / days_a_season + 2) * days_a_season - 1
  if season(end) == :winter { end + days_a_season } else { end }
}

pub fn days_until_winter(day: Day) -> Int { max(3 * days_a_season - day % days_a_year, 0) }

pub fn date(day: Day) -> Text { "{season(day).label} {day_of_season(day)}, year {year(day)}" }

// A working day is played in ticks. In winter there's nothing to watch, so the days are short.
pub fn ticks_in(day: Day) -> Int {
  if season(day) == :winter { 25 } else { 100 }
}

pub table Weather | label: Str | effect: Str {
  fair            | "Fair"     | "A good day for grazing."
  rain            | "Rain"     | "The grass will grow half as much again tonight."
  heat            | "Heatwave" | "Everyone makes an extra trip to the fridge."
  snow            | "Snow"     | "Nothing grows, and the staff stay in the shed."
}

pub fn weather(seed: Int, day: Day) -> Weather {
  if season(day) == :winter { return :snow }
  if day == 0 { return :fair }
  chance = luck.roll([seed, day], 100)
  if season(day) == :summer and chance >= 65 { return :heat }
  if chance < 22 { :rain } else { :fair }
}

// How well the grass grows in the night that follows this day.
pub fn vigor(seed: Int, day: Day) -> Vigor {
  usual = season(day).vigor
  if weather(seed, day) == :rain { usual * 3 / 2 } else { usual }
}

expect date(0) == "Spring 1, year 1"
expect date(13) == "Summer 7, year 1"
expect date(27) == "Winter 7, year 1"
expect date(42) == "Autumn 1, year 2"

expect [0, 6, 7, 14, 20, 21, 27].map(day => end_of_next_working_season(day))
  == [13, 13, 20, 34, 34, 34, 34]

test "it snows all winter and never otherwise, and only summer is hot" (seed: Int, day: u16) {
  expect (weather(seed, day) == :snow) == (day % 28 >= 21)
  if weather(seed, day) == :heat { expect 7 <= day % 28 < 14 }
}

test "rain adds half to a night's growth" (seed: Int) {
  expect vigor(seed, 3) == (if weather(seed, 3) == :rain { 150 } else { 100 })
}
