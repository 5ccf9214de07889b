// Moving money between her envelopes and the reserve.
import ./account_lemmas
import ./accounts
import ./books { Books, MonthRecord }
import ./budget { Budget }
import ./envelopes { Envelope }
import ./ledger { Holdings, Move, Place }
import ./money { Cents }
import ./months { Month }
import ./refusals { Refusal }
import ./today

// A move that she asks for, which may not be possible.
pub data Request { from: Place, to: Place, amount: Cents }

// Keeps a move in this month.
pub fn make(edit budget: Budget, now: Month, request: Request) {
  require budget.books.start <= now
  spec was = old budget.books
  spec held = accounts.holdings(was, now)
  claim if fails { identical(budget, old budget) }
  claim if succeeds {
    identical(budget, Budget { ..old budget, books: budget.books, next_id: old budget.next_id + 1 })
      and is_only_new_moves(was, budget.books, now)
      and budget.books.in_month(now).moves
        == was.in_month(now).moves + [
          Move {
            id: old budget.next_id,
            from: request.from,
            to: request.to,
            amount: request.amount,
          },
        ]
  }

  // Any move that's possible is made, unless a protected envelope would cover overspending.
  spec is_from_protected = held.envelope_at(request.from)?.is_protected == true
  claim if succeeds {
    is_possible(request, held)
  } else {
    is_from_protected or not is_possible(request, held)
  }

  claim if succeeds and is_from_protected {
    held.held_in(request.to) is some(had)
      and had >= 0
      and accounts.holdings(budget.books, now).held_in(request.to) == had + request.amount
  }

  (from, to, amount) = (request.from, request.to, request.amount)
  if from == to { fail Refusal.same_place }
  if from == envelopes.tax.id { fail Refusal.out_of_tax }

  before = accounts.holdings(budget.books, now)
  at_hand = before.held_in(from) else fail Refusal.no_such_envelope
  if before.held_in(to) is none { fail Refusal.no_such_envelope }
  if amount == 0 { fail Refusal.nothing_to_move }
  if amount > at_hand {
    fail Refusal.more_than_held(before.envelope_at(from)?.name, at_hand)
  }

  var books = budget.books
  books.edit_month(now).moves.push(Move { id: budget.next_id, from, to, amount })
  if before.envelope_at(from) is some(source)
      and source.is_protected
      and covers_overspending(request, before, accounts.holdings(books, now)) {
    fail Refusal.protected_source(source.name)
  }

  budget.books = books
  budget.next_id += 1
}

spec fn is_possible(request: Request, held: Holdings) -> Bool {
  request.from != request.to
    and request.from != envelopes.tax.id
    and held.held_in(request.to) is not none
    and held.held_in(request.from) is some(most)
    and 0 < request.amount <= most
}

// Whatever doesn't stay where it's sent has gone to cover overspending, and so has what fills a
// hole in the reserve.
fn covers_overspending(request: Request, before: Holdings, after: Holdings) -> Bool {
  held = before.held_in(request.to) else panic("the month has it")
  held < 0 or after.held_in(request.to) != held + request.amount
}

// Takes out one of this month's moves. Those of a month that's over stay.
pub fn delete(edit books: Books, now: Month, id: Int) {
  spec before = (old books).in_month(now).moves
  claim succeeds == before.any(it => it.id == id)
  claim if fails { identical(books, old books) }
  claim is_only_new_moves(old books, books, now)
  claim if succeeds {
    any gone, it in before {
      it.id == id and books.in_month(now).moves == before[..gone] + before[gone + 1..]
    }
  }

  at = books.in_month(now).moves.find_where(it => it.id == id) else fail Refusal.no_such_move
  _ = books.edit_month(now).moves.remove(at)
}

// Nothing differs but this month's moves.
pub spec fn is_only_new_moves(before: Books, after: Books, now: Month) -> Bool {
  identical(after, Books { ..before, by_month: after.by_month }) and every month: Month {
    (was, record) = (before.in_month(month), after.in_month(month))
    identical(record, if month == now { MonthRecord { ..was, moves: record.moves } } else { was })
  }
}

// Making or deleting a move never changes an earlier month, her money in all, or what this month
// has taxed, paid and spent.
pub proof fn does_no_harm(before: Books, after: Books, now: Month) {
  require before.start <= now and is_only_new_moves(before, after, now)

  spec was = accounts.of(before, now).statements
  spec statements = accounts.of(after, now).statements
  spec last = now - before.start
  claim every at in 0..last { identical(statements[at], was[at]) }
  claim today.of(after, now).money == today.of(before, now).money
  claim (statements[last].tax, statements[last].pay) == (was[last].tax, was[last].pay)
  claim statements[last].closing.pots.size == was[last].closing.pots.size
  claim every at, pot in statements[last].closing.pots {
    pot.envelope == was[last].closing.pots[at].envelope
      and pot.spent == was[last].closing.pots[at].spent
  }

  if accounts.of(before, now) returns _ and accounts.of(after, now) returns _ {
    (ours, theirs, at) =
      (accounts.of(after, now).statements, accounts.of(before, now).statements, now - before.start)
    account_lemmas.has_statements(after, before, now, theirs)
    prove accounts.is_kept_in(after, now, ours[at]) and accounts.is_kept_in(before, now, theirs[at])

    // Both begin this month with the same money, so they pay the same.
    carried = accounts.carried_into(before, theirs, at)
    prove accounts.settles_to(before, now, now, carried, theirs[at])
    prove accounts.settles_to(after, now, now, carried, ours[at])

    // Both sheets have the same spending, since it's added up from the same entries.
    prove identical(after.in_month(now).spent(), before.in_month(now).spent())
    prove identical(ours[at].sheet.spent, after.in_month(now).spent())
    prove identical(theirs[at].sheet.spent, before.in_month(now).spent())
    ledger.spends_alike(ours[at], theirs[at])
  }
}
