// The balance that she gives a month from her bank. `ledger.settle` brings her money to it.
import ./books { Books, MonthRecord }
import ./money { Signed }
import ./months { Month }
import ./refusals { Refusal }

// Sets what the bank had at the end of a finished month, or with none, clears that.
pub fn set_balance(edit books: Books, now: Month, month: Month, balance: Signed?) {
  claim succeeds == (books.start <= month < now)
  claim identical(books, Books { ..old books, by_month: books.by_month }) and every other: Month {
    was = (old books).in_month(other)
    identical(
      books.in_month(other),
      if succeeds and other == month { MonthRecord { ..was, bank: balance } } else { was },
    )
  }

  if month < books.start { fail Refusal.before_start(books.start) }
  if month >= now { fail Refusal.month_not_over }
  books.edit_month(month).bank = balance
}
