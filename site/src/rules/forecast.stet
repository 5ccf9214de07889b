// Carries the envelopes into the coming months, on the assumption that they're spent as planned.
import ./ledger { Holdings, Sheet, Statement }
import ./money { Cents }
import ./months { Month }
import ./steady { Steady }

// Spends what each pot is still expected to, as far as it can. A bill that it can't meet is left
// unpaid, so that the page can warn of it.
pub fn spend_as_planned(edit statement: Statement) {
  spec was = old statement
  claim identical(statement.sheet, was.sheet) and statement.pay == was.pay
  claim statement.closing.reserve == was.closing.reserve
  claim statement.closing.pots.size == was.closing.pots.size
  claim if was.closing.is_covered() { statement.closing.is_covered() }

  for edit pot in statement.closing.pots {
    pot.spend(pot.still_to_spend(statement.sheet.month).clamp(0, max(0, pot.balance)))
  }
}

// Works out the months in `sheets`, which come after the one that closed with `start`.
pub fn run(take start: Holdings, sheets: [Sheet]) -> List<Statement> {
  require start.pots.size >= 2 and start.is_covered()
  require sheets.all(
    sheet => sheet.spent.is_empty() and sheet.moves.is_empty() and sheet.bank is none
  )
  claim is_forecast(result, start.reserve, sheets)
  claim every at, statement in result { identical(statement.sheet, sheets[at]) }

  spec reserve = start.reserve
  var closing = start, statements = List<Statement>()
  for done, sheet in sheets {
    invariant statements.size == done and closing.pots.size >= 2 and closing.is_covered()
    invariant closing.reserve == opening_reserve(done, reserve, statements)
    invariant every at in 0..done { pays_from_reserve(at, reserve, sheets, statements) }

    var statement = ledger.settle(closing.rolled_forward(), sheet)
    spend_as_planned(edit statement)
    closing = statement.closing
    statements.push(statement)
  }

  statements
}

// In `month`, her envelopes ask for `missing` more than the `pay` that's planned for it.
pub data Gap { month: Month, pay: Cents, missing: Int }

pub fn first_gap(statements: [Statement]) -> Gap? {
  claim if result is some(gap) { gap.is_first_in(statements) } else { statements.all(is_enough) }

  for statement in statements {
    sheet = statement.sheet
    missing = statement.closing.pots.sum(pot => pot.wanted) - sheet.pay
    if missing > 0 { return Gap { month: sheet.month, pay: sheet.pay, missing } }
  }

  none
}

pub spec fn is_enough(statement: Statement) -> Bool { asked(statement) <= statement.sheet.pay }

pub spec fn Gap.is_first_in(self, statements: [Statement]) -> Bool {
  @missing > 0 and any at, statement in statements {
    (@month, @pay) == (statement.sheet.month, statement.sheet.pay)
      and @pay + @missing == asked(statement)
      and every earlier in 0..at { is_enough(statements[earlier]) }
  }
}

spec fn asked(statement: Statement) -> Int { statement.closing.pots.sum(pot => pot.wanted) }

// What each month adds to the reserve before pay is drawn.
pub fn incomes(sheets: [Sheet]) -> List<Int> {
  claim result == sheets.map(after_tax)

  sheets.map(sheet => sheet.income - money.tax_on(sheet.income, sheet.tax_rate))
}

pub spec fn after_tax(sheet: Sheet) -> Int { sheet.income * (100 - sheet.tax_rate) / 100 }

pub spec fn is_forecast(statements: [Statement], start: Int, sheets: [Sheet]) -> Bool {
  statements.size == sheets.size
    and every at in 0..sheets.size { pays_from_reserve(at, start, sheets, statements) }
}

spec fn opening_reserve(at: Int, start: Int, statements: [Statement]) -> Int {
  if at == 0 { start } else { statements[at - 1].closing.reserve }
}

spec fn pays_from_reserve(at: Int, start: Int, sheets: [Sheet], statements: [Statement]) -> Bool {
  before_pay = opening_reserve(at, start, statements) + after_tax(sheets[at])
  statements[at].pay == min(sheets[at].pay, max(0, before_pay))
    and statements[at].closing.reserve == before_pay - statements[at].pay
}

// The steady pay is found from the incomes alone. This shows that it holds when each month is
// settled in full: it's always paid and the cushion is kept, which is true of no higher pay.
pub proof fn bears_out(
  found: Steady,
  cushion: Size,
  pay: Int,
  start: Int,
  sheets: [Sheet],
  statements: [Statement],
) {
  require is_forecast(statements, start, sheets) and sheets.all(sheet => sheet.pay == pay)
  require steady.is_steadiest(found, start, sheets.map(after_tax), cushion)

  spec holds = statements.all(it => it.pay == pay and it.closing.reserve >= cushion)
  claim if pay == found.pay and not found.is_short { holds }
  claim if pay > found.pay { not holds }

  prove every at in 0..sheets.size { tracks(at, pay, start, sheets, statements) }
}

// As long as the reserve lasts, it goes just as the search for the steady pay supposes.
spec fn tracks(at: Int, pay: Int, start: Int, sheets: [Sheet], statements: [Statement]) -> Bool {
  nets = sheets.map(after_tax)
  should_last = every k in 0..nets.size { steady.reserve_after(k, start, nets, pay) >= 0 }
  if should_last or statements.all(it => it.pay == pay) {
    statements[at].pay == pay
      and statements[at].closing.reserve == steady.reserve_after(at, start, nets, pay)
  } else {
    true
  }
}
