// The three envelope grids: what went in, what came out and what was left.
import ./envelopes { Envelope, Pot }
import ./ledger { Statement }
import ./lines { Cell, Line, Mark, Subject, line, under_total }
import ./months { Month }
import ./outlook { Outlook }

pub fn filled(seen: Outlook, first: Month) -> List<Line> {
  pay = line(:pay, "Pay", first, month => pay_cell(seen.statement(month) else return Cell {}))
  each = pot_lines(seen, first, id => :wanted(id), filled_cell)

  // Tax is filled from income, so it goes above the pay.
  each[..1] + [pay] + each[1..]
}

pub fn spent(seen: Outlook, first: Month) -> List<Line> {
  under_total(
    "All spending",
    pot_lines(seen, first, id => :spent(id), (pot, it) => spent_cell(pot, it, seen.now)),
  )
}

pub fn left(seen: Outlook, first: Month) -> List<Line> {
  reserve = line(:reserve, "Reserve", first, month => {
    amount = (seen.statement(month) else return Cell {}).closing.reserve
    Cell { amount, mark: if amount < 0 { :over } else { none } }
  })

  under_total(
    "All your money",
    [reserve] + pot_lines(seen, first, id => :left(id), (pot, _) => left_cell(pot)),
  )
}

fn pay_cell(statement: Statement) -> Cell {
  sheet = statement.sheet
  Cell {
    amount: statement.pay,
    opens_with: sheet.pay,
    can_edit: true,
    mark: short_if(statement.pay < sheet.pay),
  }
}

fn filled_cell(pot: Pot, statement: Statement) -> Cell {
  if not pot.envelope.is_her_own() { return Cell { amount: pot.added } }
  var mark = short_if(pot.added < pot.wanted)
  if mark is none and statement.sheet.wanted.has(pot.envelope.id) { mark = :typed }
  Cell { amount: pot.added, opens_with: pot.wanted, can_edit: true, mark }
}

fn spent_cell(pot: Pot, statement: Statement, now: Month) -> Cell {
  month = statement.sheet.month
  if month > now {
    return Cell { amount: pot.spent, mark: short_if(pot.still_to_spend(month) > 0) }
  }

  // Entries that come to zero may include one that's not itemized, which clearing has to reach.
  has_entries = statement.sheet.spent.has(pot.envelope.id)
  Cell {
    amount: pot.spent,
    opens_with: if has_entries { pot.spent } else { none },
    can_edit: true,
    mark: if pot.net_raids > 0 { :over } else { none },
  }
}

fn left_cell(pot: Pot) -> Cell {
  Cell { amount: pot.balance, mark: if pot.net_raids < 0 { :raided } else { none } }
}

fn short_if(is_short: Bool) -> Mark? {
  if is_short { :short } else { none }
}

fn pot_lines(
  seen: Outlook,
  first: Month,
  subject_of: fn(Int) -> Subject,
  cell_of: fn(Pot, Statement) -> Cell,
) -> List<Line> {
  in_view(seen, first).map(envelope => {
    line(subject_of(envelope.id), envelope.name, first, month => {
      statement = seen.statement(month) else return Cell {}
      pot = statement.closing.pots.first_where(it => it.envelope.id == envelope.id)
        else return Cell {}
      cell_of(pot, statement)
    })
  })
}

// This month's envelopes, and then any that have been removed since the first month in view.
fn in_view(seen: Outlook, first: Month) -> List<Envelope> {
  var found = seen.this_month().closing.pots.map(pot => pot.envelope)
  for statement in reverse seen.actual {
    if not (first <= statement.sheet.month < first + lines.width) { continue }
    for pot in statement.closing.pots {
      if found.all(it => it.id != pot.envelope.id) { found.push(pot.envelope) }
    }
  }

  found
}
