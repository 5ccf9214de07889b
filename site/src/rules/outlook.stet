// Everything that the page shows, worked out from a budget.
import ./accounts
import ./budget { Budget, max_horizon }
import ./forecast { Gap }
import ./ledger { Sheet, Statement }
import ./money { Cents }
import ./months { Month }
import ./steady { Steady }
import ./today { Today }

pub data Outlook {
  now: Month,
  // These two only count money that she has received. `actual` ends with this month.
  today: Today,
  actual: List<Statement>,
  // These count what's expected too. `coming` begins with next month.
  month_end: Statement,
  coming: List<Statement>,
  // What each month up to the horizon adds to the reserve, and the pay that this allows.
  incomes: List<Int>,
  steady: Steady,
}

pub fn of(budget: Budget, now: Month) -> Outlook {
  require budget.books.start <= now
  claim result.now == now and result.today == today.of(budget.books, now)
  claim identical(result.actual, accounts.of(budget.books, now).statements)

  spec reserve = result.month_end.closing.reserve
  spec sheets = result.coming.map(statement => statement.sheet)
  claim forecast.is_forecast(result.coming, reserve, sheets)
  claim result.incomes == sheets[..budget.horizon].map(forecast.after_tax)
  claim steady.is_steadiest(result.steady, reserve, result.incomes, budget.cushion)

  // The forecast counts each month's expected income once, and nothing that's late.
  claim is_planned(budget, now, result.month_end.sheet)
  claim every ahead, statement in result.coming {
    is_planned(budget, now + 1 + ahead, statement.sheet)
  }

  // This month's forecast differs from today only by the income that's still to come, so it has all
  // of her overspending. If nothing is awaited, the steady pay starts from today's reserve.
  spec hoped = result.month_end.sheet
  spec real = accounts.sheet(budget.books, now)
  claim identical(hoped, Sheet { ..real, income: hoped.income })
  claim reserve == ledger.settle(accounts.of(budget.books, now).opening, hoped).closing.reserve
  claim if hoped.income == real.income { reserve == result.today.reserve }

  // If the steady pay is what she has planned, the forecast pays it in full and keeps the cushion.
  spec months_ahead = result.coming[..budget.horizon]
  claim if not result.steady.is_short
      and months_ahead.all(it => it.sheet.pay == result.steady.pay) {
    months_ahead.all(it => it.pay == result.steady.pay and it.closing.reserve >= budget.cushion)
  }

  so_far = accounts.of(budget.books, now)
  var month_end = ledger.settle(so_far.opening, hopeful_sheet(budget, now))
  forecast.spend_as_planned(edit month_end)

  planned = List.filled_by(max_horizon, ahead => coming_sheet(budget, now + 1 + ahead))
  incomes = forecast.incomes(planned[..budget.horizon])
  coming = forecast.run(month_end.closing, planned)
  found = steady.find(month_end.closing.reserve, incomes, budget.cushion)
  proof if planned[..budget.horizon].all(sheet => sheet.pay == found.pay) {
    forecast.bears_out(
      found,
      budget.cushion,
      found.pay,
      month_end.closing.reserve,
      planned[..budget.horizon],
      coming[..budget.horizon],
    )
  }

  Outlook {
    now,
    today: today.of(budget.books, now),
    actual: so_far.statements,
    coming,
    steady: found,
    month_end,
    incomes,
  }
}

spec fn is_planned(budget: Budget, month: Month, sheet: Sheet) -> Bool {
  received = budget.books.in_month(month).received
  to_come = budget.clients.sum(client => {
    max(0, (budget.expected.get((month, client.id)) else 0) - (received.get(client.id) else 0))
  })

  sheet.month == month
    and sheet.income == received.values().sum() + to_come
    and sheet.tax_rate == budget.books.rules_in(month).tax_rate
    and sheet.pay == budget.books.pay_in(month)
}

// A month as it will be if everyone pays. What's late from earlier months isn't counted on.
fn hopeful_sheet(budget: Budget, month: Month) -> Sheet {
  claim is_planned(budget, month, result)

  sheet = accounts.sheet(budget.books, month)
  awaited = budget.clients.sum(client => budget.still_expected(month, client.id))
  Sheet { ..sheet, income: sheet.income + awaited }
}

fn coming_sheet(budget: Budget, month: Month) -> Sheet {
  Sheet { ..hopeful_sheet(budget, month), moves: [], spent: Map() }
}

pub fn Outlook.this_month(self) -> read Statement { @actual[@actual.size - 1] }

// The real figures for a month up to this one, and the forecast for a later one.
pub fn Outlook.statement(self, month: Month) -> read Statement? {
  if month > @now {
    @coming.get(month - @now - 1)
  } else {
    @actual.get(month - @actual[0].sheet.month)
  }
}

pub fn Outlook.limiting_month(self) -> Month { @now + 1 + @steady.limit }

// The reserve at the end of each month up to the horizon, if she drew `pay` in all of them.
pub fn Outlook.reserves(self, pay: Int) -> List<Int> {
  steady.reserves(@month_end.closing.reserve, @incomes, pay)
}

// The first month up to the horizon that `pay` wouldn't fill, if she drew it in all of them. What a
// yearly bill asks for depends on what it has been given, so the forecast is run again.
pub fn Outlook.gap_at(self, pay: Cents) -> Gap? {
  sheets = @coming[..@incomes.size].map(it => Sheet { ..it.sheet, pay })
  forecast.first_gap(forecast.run(@month_end.closing, sheets))
}

// The steady pay if every expected payment came a month late.
pub fn Outlook.pay_if_late(self, cushion: Int) -> Int {
  (real, hoped) = (@this_month(), @month_end)
  delayed = (hoped.sheet.income - hoped.tax) - (real.sheet.income - real.tax)
  @pay_from([delayed] + @incomes[..@incomes.size - 1], cushion)
}

// The steady pay if nothing more came at all.
pub fn Outlook.pay_if_nothing_comes(self, cushion: Int) -> Int {
  @pay_from(@incomes.map(_ => 0), cushion)
}

// Late money would also leave this month's pay short, which mustn't be made to look like a gain.
fn Outlook.pay_from(self, incomes: [Int], cushion: Int) -> Int {
  min(@steady.pay, steady.find(@this_month().closing.reserve, incomes, cushion).pay)
}
