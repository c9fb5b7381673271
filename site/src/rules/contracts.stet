// What the company has promised a client, and what the client pays for it.
import json { Json }
import ./calendar { Day, Season }
import ./places { Place }
import ./specs/contract_spec

// `share` is the percentage of the lawn's squares that's promised each evening, and `pay` is the
// percentage of the client's usual rate that a square earns.
pub table Terms | label: Str   | share: Int | pay: Int {
  trial         | "Trial"      | 30         | 100
  tidy          | "Tidy"       | 30         | 60
  smart         | "Smart"      | 60         | 100
  immaculate    | "Immaculate" | 80         | 120
}

pub Terms is Json

pub fn Terms.promise(self, squares: Size) -> Int { (squares * @share).ceil_div(100) }

pub fn Terms.rate(self, place: Place) -> Int {
  // Every rate comes out in whole cents.
  claim result * 100 == place.rate * @pay

  place.rate * @pay / 100
}

// A client is leaving from a second complaint running until that night.
pub type Standing = content | complaining | leaving
pub Standing is Json

// A past season's count, which isn't of the whole season if that's when the client was signed.
pub data Tally { key season: Season, count: Size, is_partial: Bool }
pub Tally is Json

// `count` adds up this season's inspections, and `tallies` has this year's earlier seasons. The
// defaults are a contract that was signed today, which is also what an older save gets.
pub data Contract {
  terms: Terms = :trial,
  standing: Standing = :content,
  is_first_season: Bool = true,
  count: Size = 0,
  tallies: List<Tally> = [],
}

pub Contract is Json

pub table standing_after(before: Standing, is_kept: Bool) -> Standing {
  _        | true  => :content
  :content | false => :complaining
  _        | false => :leaving
}

// Gets the contract ready for the morning of `day`.
pub fn Contract.pass_night(edit self, day: Day) {
  require day > 0
  claim contract_spec.carries_over(day, old self, self)

  if calendar.day_of_season(day) != 1 { return }
  ended = calendar.season(day - 1)
  if ended == :winter {
    @tallies = []
  } else {
    @tallies.push(Tally { season: ended, count: @count, is_partial: @is_first_season })
  }

  (@count, @is_first_season) = (0, false)
  if calendar.season(day) == :winter and @terms == :trial { @terms = :tidy }
}

// A former client, who won't sign again before the morning of `until`.
pub data Absence { key place: Place, until: Day }
pub Absence is Json

// When a client who is lost or given up today will sign again.
pub fn return_day(today: Day) -> Day { calendar.end_of_next_working_season(today) + 1 }
