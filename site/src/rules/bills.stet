// What the books say has been paid toward a yearly bill, and the proof that each month goes by it.
import ./accounts
import ./books { Books }
import ./envelopes { Pot }
import ./ledger { Statement }
import ./months { Month }

// What she spent from an envelope as a bill, from `first` until `end` begins. Which month it was
// due in doesn't come into it. A refund lowers what has been paid, but not below zero.
pub spec fn paid(books: Books, id: Int, first: Int, end: Int) -> Int {
  claim result >= 0
  decreases max(0, end)

  if end <= max(first, books.start) { return 0 }
  last = Month.of(end - 1) else return 0
  own = books.rules_in(last).envelopes
  if own.all(it => it.id != id) { return 0 }
  was_bill = own.any(it => it.id == id and it.goal is :yearly(_, _))
  max(
    0,
    paid(books, id, first, last) + if was_bill { books.in_month(last).spent_from(id) } else { 0 },
  )
}

// In any month so far, a bill goes by what she has paid in the five months before it's next due.
pub proof fn counts_what_is_paid(books: Books, next_id: Int, now: Month, month: Month, rank: Int) {
  require books.has_sound_ids(next_id) and books.start <= month <= now
  require accounts.of(books, now) returns _

  spec statement = accounts.of(books, now).statements[month - books.start]

  require 0 <= rank < statement.closing.pots.size

  spec pot = statement.closing.pots[rank]

  // It asks for the least that would meet the rest, if it got as much in each month that's left.
  claim if pot.envelope.goal is :yearly(bill, due)
      and not statement.sheet.wanted.has(pot.envelope.id) {
    left = months.until(month, due)
    missing = bill - paid(books, pot.envelope.id, month + left - 5, month) - pot.opening
    pot.wanted * (left + 1) >= missing
      and (pot.wanted == 0 or (pot.wanted - 1) * (left + 1) < missing)
  }

  // So once it's paid in full, it takes none of her pay, unless she has typed an amount for it.
  claim if pot.envelope.goal is :yearly(bill, due)
      and paid(books, pot.envelope.id, month + months.until(month, due) - 5, month) >= bill
      and not statement.sheet.wanted.has(pot.envelope.id) {
    pot.wanted == 0 and pot.added == 0
  }

  statements = accounts.of(books, now).statements
  always_carries(books, next_id, statements, month)
  prove accounts.is_kept_in(books, month, statement) and carries_what_is_paid(books, month, pot)
  if pot.envelope.goal is :yearly(_, due) {
    left = months.until(month, due)
    prove 1 <= rank < statement.closing.pots.size - 1
    prove pot.paid_in_last[max(0, 5 - left)]
      == paid(books, pot.envelope.id, month - max(0, 5 - left), month)
    prove pot.paid_in_last[max(0, 5 - left)]
      == paid(books, pot.envelope.id, month + left - 5, month)
    prove statement.sheet.wanted.has(pot.envelope.id) or pot.is_usual_want(pot.wanted, month)
    prove 0 <= pot.added <= pot.wanted
    prove pot.opening >= 0
  }
}

// One of her envelopes carries what the books say it has paid in each of the last few months.
spec fn carries_what_is_paid(books: Books, month: Month, pot: Pot) -> Bool {
  if pot.envelope.is_her_own() {
    every count in 0..=5 {
      pot.paid_in_last[count] == paid(books, pot.envelope.id, month - count, month)
    }
  }
}

proof fn always_carries(books: Books, next_id: Int, statements: [Statement], month: Month) {
  spec at = month - books.start

  require books.has_sound_ids(next_id) and 0 <= at < statements.size
  require every done, statement in statements {
    accounts.is_kept_in(books, books.start + done, statement)
  }

  require every done in 1..statements.size { statements[done].follows(statements[done - 1]) }
  require statements[0].closing.has_paid_nothing()

  claim every pot in statements[at].closing.pots { carries_what_is_paid(books, month, pot) }

  if at > 0 {
    always_carries(books, next_id, statements, month - 1)
    matches_books(books, next_id, month - 1, statements[at - 1])
    matches_books(books, next_id, month, statements[at])
    prove every pot in statements[at].closing.pots { carries_what_is_paid(books, month, pot) } by {
      carries_on(books, month - 1, statements[at - 1].closing.pots, pot)
    }
  }
}

// These are the month's own envelopes, with its own spending.
spec fn are_as_booked(books: Books, month: Month, pots: [Pot]) -> Bool {
  own = books.rules_in(month).envelopes
  ledger.have_distinct_ids(pots)
    and own.all(it => pots.any(pot => pot.envelope == it))
    and every pot in pots {
      pot.envelope.is_her_own() == (pot.envelope.id > envelopes.spare.id)
        and if pot.envelope.is_her_own() {
          own.has(pot.envelope) and pot.spent == books.in_month(month).spent_from(pot.envelope.id)
        }
    }
}

proof fn matches_books(books: Books, next_id: Int, month: Month, statement: Statement) {
  require books.has_sound_ids(next_id) and accounts.is_kept_in(books, month, statement)
  claim are_as_booked(books, month, statement.closing.pots)
}

proof fn carries_on(books: Books, month: Month, before: [Pot], pot: Pot) {
  require books.start <= month and Month.of(month + 1) is not none
  require are_as_booked(books, month, before)
    and before.all(was => carries_what_is_paid(books, month, was))
  require pot.envelope.is_her_own() == (pot.envelope.id > envelopes.spare.id)
  require pot.paid_in_last == envelopes.nothing_paid
    or before.any(was => was.envelope.id == pot.envelope.id)
  require every was in before {
    if was.envelope.id == pot.envelope.id { pot.is_paid_as_after(was) }
  }

  claim carries_what_is_paid(books, month + 1, pot)
}
