// Changes the pay, the tax rate or the envelopes from one month on, and keeps what came before.
import ./books { Books, Rules }
import ./comparing { differ_only_by_rules }
import ./months { Month }

// Makes one change to the rules of every month from `now` on. Those months may differ, if she has
// taken a pay from next month or the clock has gone back, and each keeps the rest of its own.
pub fn apply(edit books: Books, now: Month, change: pure fn(Rules) -> Rules) {
  claim every month in books.start..now { books.rules_in(month) == (old books).rules_in(month) }
  claim every month: Month {
    if month >= now { books.rules_in(month) == change((old books).rules_in(month)) }
  }

  claim every month: Month {
    was = (old books).rules_in(month)
    books.rules_in(month) == was or books.rules_in(month) == change(was)
  }

  claim differ_only_by_rules(books, old books)

  // A change that does nothing leaves nothing to undo.
  latest = change(books.rules)
  if latest != books.rules { keep_rules_before(edit books, now) }
  spec kept = books
  for month, edit record in books.by_month {
    invariant every other: Month {
      was = kept.in_month(other).rules
      books.in_month(other).rules
        == if other < now or _rest.has(other) { was } else { was.map(change) }
    }

    if month >= now and record.rules is some(own) { record.rules = change(own) }
  }

  books.rules = latest
}

fn keep_rules_before(edit books: Books, now: Month) {
  claim every month in books.start..now { books.in_month(month).rules is not none }
  claim every month: Month { books.rules_in(month) == (old books).rules_in(month) }
  claim books.rules == old books.rules and differ_only_by_rules(books, old books)

  for month in books.start..now {
    invariant every done in books.start..month { books.in_month(done).rules is not none }
    invariant every other: Month { books.rules_in(other) == (old books).rules_in(other) }
    invariant differ_only_by_rules(books, old books)

    kept = books.rules_in(month)
    books.edit_month(month).rules = kept
  }
}
