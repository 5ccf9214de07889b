// Where her money is today. This only reads the books, which have no expected income in them.
import ./account_lemmas
import ./accounts
import ./books { Books }
import ./comparing { agree_before }
import ./envelopes { Pot }
import ./months { Month }
import ./overspending

// The first four add up to `money`. `available` is what may be spent.
pub data Today { reserve: Int, tax: Int, bills: Int, everyday: Int, money: Int, available: Int }

pub fn of(books: Books, now: Month) -> Today {
  require books.start <= now
  claim result.money == accounts.money(books, now, now)
  claim result.reserve + result.tax + result.bills + result.everyday == result.money
  claim result.available == max(0, result.everyday + min(0, result.reserve))

  // Each figure is made up of the right envelopes.
  spec held = accounts.of(books, now).statements[now - books.start].closing
  claim result.reserve == held.reserve
  claim result.tax == in_tax(held.pots) and result.bills == in_bills(held.pots)
  claim if books.rules_in(now).envelopes.all(it => it.goal is not :tax) {
    result.tax == accounts.tax_money(books, now)
  }

  // Spending all that's available never touches money that she doesn't have, or has put by.
  claim result.tax >= 0 and result.bills >= 0
  claim result.available == 0
    or result.available <= accounts.money(books, now, now) - result.tax - result.bills
  claim result.available == 0
    or result.available
      <= accounts.money(books, now, now) - accounts.tax_money(books, now) - in_bills(held.pots)

  statements = accounts.of(books, now).statements
  closing = statements[now - books.start].closing
  (tax, bills, everyday) = add_up(closing.pots)

  // Only the first pot holds tax.
  prove if books.rules_in(now).envelopes.all(it => it.goal is not :tax) {
    tax == closing.pots[0].balance
  }

  Today {
    reserve: closing.reserve,
    tax,
    bills,
    everyday,
    money: closing.reserve + tax + bills + everyday,
    available: max(0, everyday + min(0, closing.reserve)),
  }
}

spec fn in_tax(pots: [Pot]) -> Int {
  pots.sum(pot => if pot.envelope.goal is :tax { pot.balance } else { 0 })
}

spec fn in_bills(pots: [Pot]) -> Int {
  pots.sum(pot => if pot.envelope.goal is :yearly(_, _) { pot.balance } else { 0 })
}

fn add_up(pots: [Pot]) -> (Int, Int, Int) {
  claim result.0 == in_tax(pots) and result.1 == in_bills(pots)
  claim result.0 + result.1 + result.2 == overspending.total(pots)
  claim if pots.all(pot => pot.balance >= 0) { result.0 >= 0 and result.1 >= 0 }

  var tax = 0, bills = 0, everyday = 0
  for pot in pots {
    match pot.envelope.goal {
      :tax => tax += pot.balance
      :yearly(_, _) => bills += pot.balance
      :monthly(_) | :spare => everyday += pot.balance
    }
  }

  (tax, bills, everyday)
}

// Today rests on nothing that's dated later, such as a pay that's taken from next month.
pub proof fn ignores_later_months(books: Books, other: Books, now: Month, next: Month) {
  require books.start <= now and next == now + 1 and agree_before(books, other, next)
  claim of(books, now) == of(other, now)

  account_lemmas.settles_alike(
    books,
    other,
    next,
    now,
    accounts.of(books, now).statements,
    accounts.of(other, now).statements,
    now - books.start,
  )
}
