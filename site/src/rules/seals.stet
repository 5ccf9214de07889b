// A seal begins in the month that it's set, but it also has to hold when she corrects an earlier one.
import ./books { Books }
import ./envelopes { Envelope }
import ./ledger { Statement }
import ./months { Month }

// Follows each change that she makes, which has turned `before` into `books`.
pub fn keep(edit books: Books, before: Books, now: Month) {
  require books.start == before.start

  // In no month does an envelope that's sealed now give more than it did before the change.
  spec sealed = (old books).rules_in(now).envelopes.filter(it => it.is_protected)
  claim every at in 0..now - books.start {
    gives_no_more(books.accounts(now).statements[at], before.accounts(now).statements[at], sealed)
  }
}

spec fn gives_no_more(statement: Statement, was: Statement, sealed: [Envelope]) -> Bool {
  every pot in statement.closing.pots {
    if sealed.any(it => it.id == pot.envelope.id) {
      pot.moved >= 0 or any earlier in was.closing.pots {
        earlier.envelope.id == pot.envelope.id and pot.moved >= earlier.moved
      }
    }
  }
}
