// What the company has promised a client, and what the client pays for it.
import json { Json }
import ./calendar { Day }
import ./places { Place }

// `share` is the percentage of the lawn's squares that's promised each evening, and `pay` is the
// percentage of the client's usual rate that a square earns.
pub table Terms | label: Str   | share: Int | pay: Int {
  trial         | "Trial"      | 30         | 100
  tidy          | "Tidy"       | 30         | 60
  smart         | "Smart"      | 60         | 100
  immaculate    | "Immaculate" | 80         | 120
}

pub Terms is Json

pub fn Terms.promise(self, squares: Size) -> Int { (squares * @share).ceil_div(100) }

pub fn Terms.rate(self, place: Place) -> Int {
  // Every rate comes out in whole cents.
  claim result * 100 == place.rate * @pay

  place.rate * @pay / 100
}

// The defaults are a contract that was signed today, which is also what an older save gets.
pub data Contract { terms: Terms = :trial }
pub Contract is Json

// Gets the contract ready for the morning of `day`.
pub fn Contract.pass_night(edit self, day: Day) {
  if calendar.day_of_season(day) != 1 { return }
  if calendar.season(day) == :winter and @terms == :trial { @terms = :tidy }
}
