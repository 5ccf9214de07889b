// Moving money between her envelopes and the reserve.
import ./books { Books, Entries }
import ./budget { Budget, Refusal }
import ./envelopes { Envelope }
import ./ledger { Holdings, Place, Transfer }
import ./money { Cents }
import ./months { Month }

// A move that she asks for, which may not be possible.
pub data Request { from: Place, to: Place, amount: Cents }

// Keeps a move in this month.
pub fn make(edit budget: Budget, now: Month, request: Request) {
  require budget.books.start <= now

  (from, to, amount) = (request.from, request.to, request.amount)
  if from == to { fail Refusal.same_place }
  if from == envelopes.tax.id { fail Refusal.out_of_tax }

  before = budget.books.holdings(now)
  at_hand = before.held_in(from) else fail Refusal.no_such_envelope
  if before.held_in(to) is none { fail Refusal.no_such_envelope }
  if amount == 0 { fail Refusal.nothing_to_move }
  if amount > at_hand {
    fail Refusal.more_than_held(before.envelope_at(from)?.name, at_hand)
  }

  var books = budget.books
  books.edit_month(now).transfers.push(Transfer { id: budget.next_id, from, to, amount })
  if before.envelope_at(from) is some(source)
      and source.is_protected
      and covers_overspending(request, before, books.holdings(now)) {
    fail Refusal.protected_source(source.name)
  }

  budget.books = books
  budget.next_id += 1
}

// Whatever doesn't stay where it's sent has gone to cover overspending, and so has what fills a
// hole in the reserve.
fn covers_overspending(request: Request, before: Holdings, after: Holdings) -> Bool {
  held = before.held_in(request.to) else panic("the month has it")
  held < 0 or after.held_in(request.to) != held + request.amount
}

// Takes out one of this month's moves. Those of a month that's over stay.
pub fn delete(edit books: Books, now: Month, id: Int) {
  at = books.entries_in(now).transfers.find_where(it => it.id == id) else fail Refusal.no_such_move
  _ = books.edit_month(now).transfers.remove(at)
}
