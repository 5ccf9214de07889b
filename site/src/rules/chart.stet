// What the chart plots, and where. Positions are percentages from its top left corner.
import ./accounts
import ./budget { Budget }
import ./ledger { Statement }
import ./months { Month }
import ./outlook { Outlook }

const months_back = 3

// `reserve` is as the month ends.
pub data Column { key month: Month, received: Int, expected: Int, pay: Int, reserve: Int }

// The last few months as they were, and the coming ones as they'd be if she drew `pay`.
pub fn columns(budget: Budget, seen: Outlook, pay: Int) -> List<Column> {
  past = seen.actual[max(0, seen.actual.size - 1 - months_back)..seen.actual.size - 1]
  var all = past.map(statement => column(budget, statement))
  all.push(column(budget, seen.month_end))
  for ahead, reserve in seen.reserves(pay) {
    all.push(Column { ..column(budget, seen.coming[ahead]), pay, reserve })
  }

  all
}

fn column(budget: Budget, statement: Statement) -> Column {
  month = statement.sheet.month
  received = accounts.sheet(budget.books, month).income
  expected = statement.sheet.income - received
  Column { month, received, expected, pay: statement.pay, reserve: statement.closing.reserve }
}

// The amounts at the chart's bottom and top, and between its grid lines.
pub data Scale { low: Int, high: Int, step: Int } where low <= 0 < high and step > 0

pub fn scale(plotted: [Column], cushion: Int) -> Scale {
  amounts = plotted.flat_map(it => [it.received + it.expected, it.pay, it.reserve]) + [cushion]
  (lowest, highest) = (min(0, amounts.min() else 0), max(100_00, amounts.max() else 0))
  step = round_step((highest - lowest) / 6)
  Scale { low: lowest.floor_div(step) * step, high: highest.ceil_div(step) * step, step }
}

// The first of 1, 2, 5, 10, 20 and so on that's at least `least`.
fn round_step(least: Int) -> Int {
  var power = 1
  while 5 * power < least { power *= 10 }
  if power >= least { power } else if 2 * power >= least { 2 * power } else { 5 * power }
}

pub fn Scale.lines(self) -> List<Int> {
  List.filled_by((@high - @low) / @step + 1, at => @low + at * @step)
}

pub fn Scale.height(self, amount: Int) -> F64 { 100.0 * F64(amount) / F64(@high - @low) }

pub fn Scale.y(self, amount: Int) -> F64 { @height(@high - amount) }

test "the scale has round lines, and holds every amount" {
  plotted = [Column { month: 1, received: 7000_00, expected: 1200_00, pay: 0, reserve: -100_00 }]
  fitted = scale(plotted, cushion: 0)
  expect fitted.lines() == [-2000_00, 0, 2000_00, 4000_00, 6000_00, 8000_00, 10000_00]
  expect fitted.y(10000_00) == 0.0 and fitted.y(1000_00) == 75.0
}

expect scale([], cushion: 0) == Scale { low: 0, high: 100_00, step: 20_00 }
