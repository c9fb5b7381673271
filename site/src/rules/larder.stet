// What the staff eat besides lawns, and what that costs.
import ./calendar { Day, Season, days_a_season, days_a_year, season }

pub const helpings_a_bale = 10

pub fn bale_price(day: Day) -> Int { helpings_a_bale * season(day).hay }

// Everyone gets a helping of cucumber. Those who need hay get it from the loft, or else it's
// bought.
pub data Breakfast { from_loft: Int, cost: Int }

pub fn breakfast(day: Day, mouths: Int, needing_hay: Int, loft: Int) -> Breakfast {
  require 0 <= needing_hay <= mouths and loft >= 0
  claim 0 <= result.from_loft <= loft
  claim result.cost == mouths * season(day).cucumber + max(needing_hay - loft, 0) * season(day).hay

  from_loft = min(needing_hay, loft)
  prices = season(day)
  Breakfast { from_loft, cost: mouths * prices.cucumber + (needing_hay - from_loft) * prices.hay }
}

// The mornings after today on which nobody will have grazed: what's left of this year's winter, and
// then the morning of the thaw.
pub fn lean_days(today: Day) -> List<Day> {
  thaw = (today / days_a_year + 1) * days_a_year
  first = max(thaw - days_a_season, today + 1)
  List.filled_by(thaw - first + 1, at => first + at)
}

// What those breakfasts will cost, if the staff and the loft stay as they are until then.
pub fn winter_bill(today: Day, mouths: Int, loft: Int) -> Int {
  var left = loft, bill = 0
  for day in lean_days(today) {
    meal = breakfast(day, mouths, mouths, left)
    left -= meal.from_loft
    bill += meal.cost
  }

  bill
}

expect lean_days(0) == [21, 22, 23, 24, 25, 26, 27, 28]
expect lean_days(26) == [27, 28]
expect lean_days(27) == [28]
expect lean_days(28).first() == 49

test "breakfast takes hay from the loft before any is bought" {
  expect breakfast(21, 4, 4, 3) == Breakfast { from_loft: 3, cost: 4 * 400 + 600 }
  expect breakfast(7, 4, 1, 3) == Breakfast { from_loft: 1, cost: 4 * 30 }
}

test "hay in the loft makes the winter cheaper" {
  expect winter_bill(3, 2, 0) == 2 * (7 * 1000 + 140)
  expect winter_bill(3, 2, 10) == 2 * (7 * 1000 + 140) - 10 * 600
  expect winter_bill(3, 2, 99) == 2 * (7 * 400 + 40)
}
