// What the books say has been paid toward a yearly bill, and the proof that each month goes by it.
import ./books { Books }
import ./envelopes { Pot }
import ./ledger { Statement }
import ./months { Month }

// What she spent from an envelope as a bill, from `first` until `end` begins. Which month it was due
// in doesn't come into it. A refund lowers what has been paid, but not below zero.
pub spec fn paid(books: Books, id: Int, first: Int, end: Int) -> Int {
  claim result >= 0

  if end <= max(first, books.start) { return 0 }
  last = Month.of(end - 1) else return 0
  own = books.rules_in(last).envelopes
  if own.all(it => it.id != id) { return 0 }
  was_bill = own.any(it => it.id == id and it.goal is :yearly(_, _))
  max(0, paid(books, id, first, last) + if was_bill { books.entries_in(last).spent_from(id) } else { 0 })
}

// In any month so far, a bill goes by what she has paid in the five months before it's next due.
pub proof fn counts_what_is_paid(books: Books, next_id: Int, now: Month, month: Month, rank: Int) {
  require books.has_sound_ids(next_id) and books.start <= month <= now
  require books.accounts(now) returns _
  spec statement = books.accounts(now).statements[month - books.start]
  require 0 <= rank < statement.closing.pots.size
  spec pot = statement.closing.pots[rank]

  // It asks for the least that would meet the rest, if it got as much in each month that's left.
  claim if pot.envelope.goal is :yearly(bill, due) and not statement.sheet.wanted.has(pot.envelope.id) {
    left = months.until(month, due)
    missing = bill - paid(books, pot.envelope.id, month + left - 5, month) - pot.opening
    pot.wanted * (left + 1) >= missing and (pot.wanted == 0 or (pot.wanted - 1) * (left + 1) < missing)
  }

  // So once it's paid in full, it takes none of her pay, unless she has typed an amount for it.
  claim if pot.envelope.goal is :yearly(bill, due)
      and paid(books, pot.envelope.id, month + months.until(month, due) - 5, month) >= bill
      and not statement.sheet.wanted.has(pot.envelope.id) {
    pot.wanted == 0 and pot.added == 0
  }
}
