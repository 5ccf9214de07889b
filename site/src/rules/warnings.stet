// What she should be told about, today or up to the horizon.
import ./forecast { Gap }
import ./ledger { Statement }
import ./months { Month }
import ./outlook { Outlook }
import ./shortfall { Shortfall, is_backed }

pub type Warning =
  | money_missing(Shortfall)
  | overdrawn(amount: Int)
  | pay_short(missing: Int)
  | pay_too_low(missing: Int)
  | pay_will_be_too_low(Gap)
  | pay_runs_out(month: Month)
  | pay_uses_cushion(month: Month)
  | bill_short(name: Text, month: Month, missing: Int)

pub fn of(seen: Outlook, cushion: Int) -> List<Warning> {
  // Whatever is shown as tax or protected money is really there, or else she's told how much isn't.
  spec held = seen.this_month().closing
  claim if held.is_covered() {
    is_backed(held, Shortfall { amount: 0, tax: 0 })
      or any warning in result { warning is :money_missing(short) and is_backed(held, short) }
  }

  // Her envelopes never ask for more than a planned pay, unless she's warned of that month or an
  // earlier one.
  spec planned = seen.coming[..seen.incomes.size]
  claim planned.all(forecast.is_enough) or any warning in result {
    warning is :pay_will_be_too_low(gap) and gap.is_first_in(planned)
  }

  var found = of_today(seen.this_month())
  ahead = seen.coming[..seen.incomes.size]
  if forecast.first_gap(ahead) is some(gap) { found.push(:pay_will_be_too_low(gap)) }
  if ahead.first_where(it => it.pay < it.sheet.pay) is some(dry) {
    found.push(:pay_runs_out(dry.sheet.month))
  } else if ahead.first_where(it => it.closing.reserve < cushion) is some(thin) {
    found.push(:pay_uses_cushion(thin.sheet.month))
  }

  found + short_bills(seen.month_end) + ahead.flat_map(short_bills)
}

fn of_today(statement: Statement) -> List<Warning> {
  var found = List<Warning>()
  (reserve, pay) = (statement.closing.reserve, statement.sheet.pay)
  if shortfall.of(statement.closing) is some(short) { found.push(:money_missing(short)) }
  if reserve < 0 { found.push(:overdrawn(-reserve)) }
  if statement.pay < pay { found.push(:pay_short(pay - statement.pay)) }

  wanted = statement.closing.pots.sum(pot => pot.wanted)
  if wanted > pay { found.push(:pay_too_low(wanted - pay)) }
  found
}

fn short_bills(statement: Statement) -> List<Warning> {
  month = statement.sheet.month
  statement.closing.pots
    .filter(pot => pot.envelope.goal is :yearly(_, _) and pot.still_to_spend(month) > 0)
    .map(pot => Warning.bill_short(pot.envelope.name, month, pot.still_to_spend(month)))
}
