// The company's money, in cents, with a page of accounts for each day.
import json { Json }
import ./calendar { Day }

pub const starting_cash = 6000

// The feed merchant gives this much credit, and the company folds if it owes more.
pub const tab_limit = 4000

// `purchases` is net of anything that was sold, and `refunds` are those that were paid that day.
pub data Page { day: Day, food: Int, purchases: Int = 0, fees: Int = 0, refunds: Int = 0 }
pub Page is Json

pub fn Page.profit(self) -> Int { @fees - @food - @purchases - @refunds }

// `owed` is the refunds that clients are still waiting for. Unlike the tab, it's no part of `cash`.
pub type Books {
  pub readonly cash: Int,
  pub readonly past: List<Page>,
  pub readonly today: Page,
  pub readonly owed: Size = 0,
}
  // Every cent is accounted for.
  claim @cash
    == starting_cash
      + @past.sum(page => page.fees - page.food - page.purchases - page.refunds)
      + @today.fees
      - @today.food
      - @today.purchases
      - @today.refunds
  // There's a page for each day since the first, so a save can't be given any other date.
  claim @today.day == @past.size and every day, page in @past { page.day == day }

pub Books is Json

// The founders have had their first breakfast.
pub fn Books.new() -> Books {
  Books { cash: starting_cash, past: [], today: Page { day: 0, food: 0 } }
}

// The only way to begin a day is to pay for its food, which goes on the tab if it has to.
pub fn Books.open_next_day(edit self, food: Int) {
  claim @today == Page { day: old @today.day + 1, food } and @cash == old @cash - food

  @past.push(@today)
  @today = Page { day: @today.day + 1, food }
  @cash -= food
}

// Nothing but food can be had on credit. A negative price is a sale.
pub fn Books.can_afford(self, price: Int) -> Bool { price <= 0 or price <= @cash }

pub fn Books.spend(edit self, price: Int) {
  require @can_afford(price)
  claim @cash == old @cash - price and (price <= 0 or @cash >= 0)

  @today.purchases += price
  @cash -= price
}

pub fn Books.collect(edit self, fees: Int) {
  claim @cash == old @cash + fees

  @today.fees += fees
  @cash += fees
}

pub fn Books.owe(edit self, refund: Int) {
  require refund >= 0

  @owed = Size(@owed + refund)
}

// Pays as much of what's owed as the cash allows.
pub fn Books.pay_refunds(edit self) {
  claim @cash + old @owed == old @cash + @owed and @cash >= min(old @cash, 0)

  paid = min(@owed, max(@cash, 0))
  @today.refunds += paid
  @cash -= paid
  @owed -= paid
}

pub fn dollars(cents: Int) -> Text {
  sign = if cents < 0 { "−" } else { "" }
  whole = "{sign}${(cents.abs() / 100).with_commas()}"
  if cents % 100 == 0 { whole } else { "{whole}.{(cents.abs() % 100).zero_pad(2)}" }
}

expect [0, 5, 1400, -250, 123456].map(it => dollars(it)).join(" ")
  == "$0 $0.05 $14 −$2.50 $1,234.56"

test "food can go on the tab, and then nothing else can be bought" {
  var books = Books()
  books.spend(5900)
  books.collect(150)
  books.open_next_day(400)
  expect books.cash == -150 and not books.can_afford(1) and books.can_afford(-250)
  expect books.past == [Page { day: 0, food: 0, purchases: 5900, fees: 150 }]
}
