// The accounts, a day to a line, and a chart of the cash.
import fields
import extra/data_table
import ../rules/books { Books, dollars, starting_cash }
import ../rules/calendar { Day, days_a_year }
import ./game

data Line { day: Day, food: Int, purchases: Int, fees: Int, refunds: Int, cash: Int }
Line is fields.Fields

fn lines_of(books: Books) -> List<Line> {
  var lines = List<Line>(), cash = starting_cash
  for page in books.past + [books.today] {
    cash += page.profit()
    lines.push(Line {
      day: page.day,
      food: page.food,
      purchases: page.purchases,
      fees: page.fees,
      refunds: page.refunds,
      cash,
    })
  }

  lines
}

fn Line.cell(self, field: Str) -> Text {
  match field {
    "day" => "{calendar.season(@day).label} {calendar.day_of_season(@day)}, Y{calendar.year(@day)}"
    "food" => dollars(@food)
    "purchases" => dollars(@purchases)
    "fees" => dollars(@fees)
    "refunds" => dollars(@refunds)
    else => dollars(@cash)
  }
}

live accounts = game.company.books
live history = lines_of(@accounts)

pub view BooksPanel() {
  live columns = [
    data_table.column("day", "Day", width: 64),
    data_table.column("food", "Food", sortable: false, width: 48, numeric: true),
    data_table.column("purchases", "Other", sortable: false, width: 48, numeric: true),
    data_table.column("fees", "Fees", sortable: false, width: 48, numeric: true),
    data_table.column("refunds", "Refunds", sortable: false, width: 48, numeric: true),
    data_table.column("cash", "Cash", sortable: false, width: 68, numeric: true),
  ]
  live ledger = data_table.table(
    @history,
    line => "{line.day}",
    @columns,
    default_sort: "-day",
    is_paged: false,
  )

  <h2>"The books"</h2>
  if @accounts.owed > 0 {
    <p id="owed">
      <strong>{dollars(@accounts.owed)}</strong>
      " is still owed in refunds. They're paid after breakfast, as far as the cash goes, and never "
      "in winter."
    </p>
  }
  <CashChart lines={@history.last_items(2 * days_a_year)}/>
  <data_table.Table class="ledger" table={@ledger} label="Accounts" cards={false}>
    view cell(line, field) { {line.cell(field)} }
  </data_table.Table>
}

// A bar for each day, which hangs below the line when the company is in debt.
view CashChart(lines: [Line]) {
  highest = max(lines.map(line => line.cash).max() else 0, 1)
  lowest = min(lines.map(line => line.cash).min() else 0, 0)
  scale = 100.0 / F64(highest - lowest)

  <figure>
    <svg
      viewBox="0 0 {max(lines.size, days_a_year) * 10} 100"
      preserveAspectRatio="none"
      aria-hidden="true"
    >
      for at, line in lines key line.day {
        <rect
          class="in-{calendar.season(line.day).name}"
          class.owing={line.cash < 0}
          x={at * 10 + 1}
          y={F64(highest - max(line.cash, 0)) * scale}
          width="8"
          height={F64(line.cash.abs()) * scale}
        />
      }
    </svg>
    <figcaption>"Cash at the end of each day, which peaks here at {dollars(highest)}."</figcaption>
  </figure>
}
