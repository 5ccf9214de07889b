// Keeps a seal when she corrects a month from before it was set.
import ./account_lemmas
import ./accounts
import ./books { Books, MonthRecord }
import ./comparing { agree_before, have_same_past }
import ./envelopes { Envelope, Pot }
import ./ledger { Holdings, Sheet, Statement }
import ./months { Month }

// Follows each change that she makes, which has turned `before` into `books`.
pub fn keep(edit books: Books, before: Books, now: Month) {
  require books.start == before.start

  // In no month does an envelope that's sealed now give more than it did before the change.
  spec sealed = (old books).rules_in(now).envelopes.filter(it => it.is_protected)
  claim every at in 0..now - books.start {
    gives_no_more(
      accounts.of(books, now).statements[at],
      accounts.of(before, now).statements[at],
      sealed,
    )
  }

  // Sealing, unsealing and whatever else begins this month leave the earlier ones alone.
  claim if agree_before(old books, before, now) { identical(books, old books) }
  claim differs_only_by_limits(books, old books, now)

  if now <= books.start { return }
  if have_same_past(books, before, now) {
    proof if accounts.of(before, now) returns _ {
      account_lemmas.has_statements(books, before, now, accounts.of(before, now).statements)
    }

    return
  }

  // This loop can't be left to `accounts.of`, since each month's limits rest on the months before.
  past = accounts.of(before, now).statements
  own = books.rules_in(now).envelopes.filter(it => it.is_protected)
  var carried = accounts.first_holdings(books), statements = List<Statement>()
  for month in books.start..now {
    invariant differs_only_by_limits(books, old books, month)
    invariant statements.size == month - books.start
    invariant carried == accounts.carried_into(books, statements, statements.size)
    invariant every at in 0..statements.size { accounts.is_worked_out(books, now, statements, at) }
    invariant every at in 0..statements.size { gives_no_more(statements[at], past[at], own) }

    opening = carried.arranged(books.rules_in(month).ranked())
    var sheet = accounts.sheet_as_of(books, month, now)
    set_limits(edit sheet, opening, past[month - books.start], own)
    spec earlier = books
    books.edit_month(month).limits = sheet.limits
    prove every at in 0..statements.size { accounts.is_worked_out(books, now, statements, at) } by {
      account_lemmas.works_out_alike(books, earlier, month, now, statements, at)
    }

    statement = ledger.settle(opening, accounts.sheet_as_of(books, month, now))
    prove accounts.settles_to(books, month, now, carried, statement)
    carried = statement.closing.rolled_forward()
    statements.push(statement)
  }

  proof account_lemmas.has_statements(books, books, now, statements)
}

spec fn differs_only_by_limits(books: Books, other: Books, now: Month) -> Bool {
  identical(books, Books { ..other, by_month: books.by_month }) and every month: Month {
    (record, was) = (books.in_month(month), other.in_month(month))
    identical(record, if month < now { MonthRecord { ..was, limits: record.limits } } else { was })
  }
}

// Limits just the envelopes that need it, in a month that had come to `was`. What an envelope is
// spared falls on those above it, so this goes from the last to the first.
fn set_limits(edit sheet: Sheet, opening: Holdings, was: Statement, sealed: [Envelope]) {
  claim identical(sheet, Sheet { ..old sheet, limits: sheet.limits })
  claim gives_no_more(ledger.settle(opening, sheet), was, sealed)

  sheet.limits = Map()
  loop {
    statement = ledger.settle(opening, sheet)
    pot = statement.closing.pots.last_where(
      it => -it.net_raids > allowance(it, statement, was, sealed)
    ) else return
    sheet.limits[pot.envelope.id] = allowance(pot, statement, was, sealed)
  }
}

// How much a pot may give. One that has been unsealed covers new overspending again, but never what
// it was spared.
fn allowance(pot: Pot, statement: Statement, was: Statement, sealed: [Envelope]) -> Size {
  claim if sealed.any(it => it.id == pot.envelope.id) and result > 0 {
    any earlier in was.closing.pots {
      earlier.envelope.id == pot.envelope.id and -earlier.net_raids == result
    }
  }

  id = pot.envelope.id
  if sealed.any(it => it.id == id) { return given(was, id) }
  if not was.sheet.limits.has(id) { return max(0, -pot.net_raids) }
  given(was, id) + max(0, sought(statement, id) - sought(was, id))
}

fn given(statement: Statement, id: Int) -> Size {
  pot = statement.closing.pots.first_where(it => it.envelope.id == id) else return 0
  max(0, -pot.net_raids)
}

// The overspending that came to an envelope, whether it covered that or passed it on.
fn sought(statement: Statement, id: Int) -> Int {
  at = statement.closing.pots.find_where(it => it.envelope.id == id) else return 0
  statement.raids.filter(raid => raid.to < at and (raid.from else 0) <= at).sum(raid => raid.amount)
}

spec fn gives_no_more(statement: Statement, was: Statement, sealed: [Envelope]) -> Bool {
  every pot in statement.closing.pots {
    if sealed.any(it => it.id == pot.envelope.id) {
      pot.net_raids >= 0 or any earlier in was.closing.pots {
        earlier.envelope.id == pot.envelope.id and pot.net_raids >= earlier.net_raids
      }
    }
  }
}
