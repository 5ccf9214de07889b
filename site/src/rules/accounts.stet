// Works out every month so far from the books.
import ./books { Books }
import ./envelopes { Pot }
import ./ledger { Holdings, Sheet, Statement }
import ./months { Month }

// Every month from the first until now, and what this month opened with.
pub data Accounts { statements: List<Statement>, opening: Holdings }

pub fn of(books: Books, now: Month) -> Accounts {
  require books.start <= now
  spec start = books.start
  spec all = result.statements

  // Each month has a statement, which rests on the one before it and on its own record.
  claim all.size == now - start + 1 and result.opening.pots.size >= 2
  claim every at in 0..all.size { is_worked_out(books, now, all, at) }
  claim identical(all[now - start], ledger.settle(result.opening, sheet(books, now)))

  // The envelopes and the reserve add up to her money, to the cent.
  claim every at, it in all { adds_up_to_her_money(books, start + at, now, it) }
  claim every at, it in all { agrees_with_bank(books, start + at, now, it) }

  // Tax money and protected envelopes are never raided.
  claim every at, it in all { it.closing.pots[0].balance == tax_money(books, start + at) }
  claim every at, it in all { spares_protected(books, start + at, it) }

  // Pay, moves, spending and overspending go by the rules for one month.
  claim every at, it in all { is_kept_in(books, start + at, it) }

  // Leftovers roll forward, and so does what has been paid toward a bill, which begins as nothing.
  claim every at in 1..all.size { all[at].follows(all[at - 1]) }
  claim every it in all { it.closing.pots.all(pot => pot.opening >= 0) }
  claim all[0].closing.has_paid_nothing()

  var carried = first_holdings(books)
  var statements = List<Statement>(), opening = carried
  for month in books.start..=now {
    invariant are_settled_before(books, month, now, statements, opening)
    invariant is_ready_for(books, month, now, carried) and continues(books, statements, carried)

    opening = carried.arranged(books.rules_in(month).ranked())
    statement = ledger.settle(opening, sheet_as_of(books, month, now))
    proof keeps_the_rules(books, month, now, carried, statement)
    proof if statements.last() is some(last) {
      ledger.carries_over(last, carried.pots, opening.pots, statement)
    }

    carried = statement.closing.rolled_forward()
    statements.push(statement)
  }

  Accounts { statements, opening }
}

pub fn holdings(books: Books, now: Month) -> Holdings {
  of(books, now).statements[now - books.start].closing
}

pub fn first_holdings(books: Books) -> Holdings {
  Holdings { reserve: books.opening_reserve, pots: [Pot(envelopes.tax, books.opening_tax)] }
}

pub fn sheet(books: Books, month: Month) -> Sheet {
  (record, rules) = (books.in_month(month), books.rules_in(month))
  Sheet {
    month,
    income: record.received.values().sum(amount => amount),
    tax_rate: rules.tax_rate,
    pay: record.pay else rules.pay,
    wanted: record.wanted,
    moves: record.moves,
    spent: record.spent(),
    limits: record.limits,
  }
}

// A balance only counts once its month is over, which it may not be if the clock has gone back.
pub fn sheet_as_of(books: Books, month: Month, now: Month) -> Sheet {
  Sheet { ..sheet(books, month), bank: if month < now { books.in_month(month).bank } else { none } }
}

// No envelope ends the month below zero, and with the reserve they hold all that she has.
pub spec fn adds_up_to_her_money(books: Books, month: Month, now: Month, it: Statement) -> Bool {
  it.closing.worth() == money(books, month, now) and it.closing.is_covered()
}

// Whatever else the books say, a checked month ends with the bank's balance. What's unexplained is
// all that its income and its entries leave out.
pub spec fn agrees_with_bank(books: Books, month: Month, now: Month, it: Statement) -> Bool {
  record = books.in_month(month)
  flow = record.received.values().sum() - record.all_spent()
  (if month < now and record.bank is some(balance) { it.closing.worth() == balance })
    and it.closing.worth() == money(books, month - 1, now) + flow + it.unexplained
}

// Whatever else she overspends, a protected envelope only loses what she spent or moved from it.
pub spec fn spares_protected(books: Books, month: Month, it: Statement) -> Bool {
  every pot in it.closing.pots {
    own = books.in_month(month).spent_from(pot.envelope.id)
    if pot.envelope.is_protected {
      pot.balance >= pot.opening + pot.added + pot.net_moves - max(0, own)
    }
  }
}

// Her money at the end of `last`: the latest balance that she has given for a finished month, or
// else what she began with, plus all she has received since, less all she has spent.
pub spec fn money(books: Books, last: Int, now: Int) -> Int {
  if last < books.start { return books.opening_reserve + books.opening_tax }
  if last < now and books.by_month.get(last)?.bank is some(balance) { return balance }
  flow = match books.by_month.get(last) {
    some(record) => record.received.values().sum() - record.all_spent()
    none => 0
  }

  money(books, last - 1, now) + flow
}

// Her tax money at the end of `last`. It gains each month's tax, rounded up, and what she moves
// into it. Only her own payments of tax ever lower it.
pub spec fn tax_money(books: Books, last: Int) -> Int {
  if last < books.start { return books.opening_tax }
  flow = match books.by_month.get(last) {
    some(record) => {
      rate = (record.rules else books.rules).tax_rate
      (record.received.values().sum() * rate + 99) / 100
        + record.moves.sum(it => if it.to == envelopes.tax.id { it.amount } else { 0 })
        - record.spent_from(envelopes.tax.id)
    }
    none => 0
  }

  max(0, tax_money(books, last - 1) + flow)
}

// The statement has that month's envelopes and amounts, and follows the rules for one month.
pub spec fn is_kept_in(books: Books, month: Month, statement: Statement) -> Bool {
  (sheet, pots, own) = (statement.sheet, statement.closing.pots, books.rules_in(month).envelopes)
  pots.size == own.size + 2
    and pots[0].envelope == envelopes.tax
    and pots[own.size + 1].envelope == envelopes.spare
    and (every at, envelope in own { pots[at + 1].envelope == envelope })
    and sheet.month == month
    and sheet.income == books.in_month(month).received.values().sum()
    and sheet.tax_rate == books.rules_in(month).tax_rate
    and sheet.pay == books.pay_in(month)
    and identical(sheet.wanted, books.in_month(month).wanted)
    and sheet.moves == books.in_month(month).moves
    and books.in_month(month).add_up_to(sheet.spent)
    and identical(sheet.limits, books.in_month(month).limits)
    and statement.is_paid_from_reserve()
    and statement.is_filled_in_order()
    and statement.is_moved_as_recorded()
    and statement.is_spent_as_recorded()
    and statement.is_covered_fairly()
    and statement.is_squared_with_bank()
}

// The statement at `at` rests on the one before it and on its own month's record, and nothing
// else.
pub spec fn is_worked_out(books: Books, now: Month, statements: [Statement], at: Int) -> Bool {
  settles_to(books, books.start + at, now, carried_into(books, statements, at), statements[at])
}

pub spec fn settles_to(
  books: Books,
  month: Month,
  now: Month,
  carried: Holdings,
  statement: Statement,
) -> Bool {
  opaque

  // A proof has to be told that no step overflowed.
  sheet_as_of(books, month, now) returns _
    and books.rules_in(month).ranked() returns _
    and carried.arranged(books.rules_in(month).ranked()) returns _
    and ledger.settle(
      carried.arranged(books.rules_in(month).ranked()),
      sheet_as_of(books, month, now),
    ) returns _
    and identical(
      statement,
      ledger.settle(
        carried.arranged(books.rules_in(month).ranked()),
        sheet_as_of(books, month, now),
      ),
    )
}

pub spec fn carried_into(books: Books, statements: [Statement], at: Int) -> Holdings {
  if at > 0 { return statements[at - 1].closing.rolled_forward() }

  first_holdings(books)
}

// The rest of this file only serves to prove `of`.

// There's a statement for each month before this one, and the last began with `opening`.
spec fn are_settled_before(
  books: Books,
  month: Int,
  now: Month,
  statements: [Statement],
  opening: Holdings,
) -> Bool {
  statements.size == month - books.start
    and (every at in 0..statements.size { is_worked_out(books, now, statements, at) })
    and if statements.last() is some(last) {
      identical(last, ledger.settle(opening, sheet_as_of(books, month - 1, now)))
    }
}

// What's carried into a month is all her money, with the tax in its first pot.
spec fn is_ready_for(books: Books, month: Int, now: Month, carried: Holdings) -> Bool {
  carried.worth() == money(books, month - 1, now)
    and carried.is_covered()
    and carried.pots.size > 0
    and carried.pots[0].envelope == envelopes.tax
    and carried.pots[0].balance == tax_money(books, month - 1)
}

// It's what the last of these statements left, or else what she began with.
spec fn continues(books: Books, statements: [Statement], carried: Holdings) -> Bool {
  carried == carried_into(books, statements, statements.size)
    and if statements.last() is some(last) {
      statements[0].closing.has_paid_nothing()
        and ledger.is_rolled_forward(last.closing.pots, carried.pots)
    } else {
      carried.has_paid_nothing()
    }
}

proof fn keeps_the_rules(
  books: Books,
  month: Month,
  now: Month,
  carried: Holdings,
  statement: Statement,
) {
  require books.start <= month and is_ready_for(books, month, now, carried)
  require settles_to(books, month, now, carried, statement)
  claim is_kept_in(books, month, statement) and spares_protected(books, month, statement)
  claim adds_up_to_her_money(books, month, now, statement)
  claim agrees_with_bank(books, month, now, statement)
  claim statement.closing.pots[0].balance == tax_money(books, month)

  prove is_kept_in(books, month, statement)
  prove every pot in statement.closing.pots {
    pot.envelope == envelopes.spare
      or pot.spent <= max(0, books.in_month(month).spent_from(pot.envelope.id))
  }
}
