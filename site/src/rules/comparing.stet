// Compares the books from before a change with those after it, to say what it has left alone.
import ./books { Books, MonthRecord }
import ./months { Month }

// Both have the same opening money, and the same amounts in every month, leaving aside the pay.
pub spec fn have_same_amounts(books: Books, other: Books) -> Bool {
  begin_alike(books, other) and every month: Month {
    are_same_amounts(books.in_month(month), other.in_month(month))
  }
}

pub spec fn differ_only_by_rules(books: Books, other: Books) -> Bool {
  have_same_amounts(books, other)
    and every month: Month { books.in_month(month).pay == other.in_month(month).pay }
}

// Nothing that goes into a month before `end` differs between the two.
pub spec fn agree_before(books: Books, other: Books, end: Month) -> Bool {
  begin_alike(books, other) and every month in books.start..end {
    are_same_amounts(books.in_month(month), other.in_month(month))
      and books.in_month(month).pay == other.in_month(month).pay
      and books.rules_in(month) == other.rules_in(month)
  }
}

// Whether a change has left alone all that goes into the months before `end`.
pub fn have_same_past(books: Books, other: Books, end: Month) -> Bool {
  claim result == agree_before(books, other, end)

  proof maps_go_by_entries()
  if (books.start, books.opening_reserve, books.opening_tax)
      != (other.start, other.opening_reserve, other.opening_tax) {
    return false
  }

  for month in books.start..end {
    invariant agree_before(books, other, month)

    (ours, theirs) = (books.in_month(month), other.in_month(month))
    is_same = are_identical(ours.received, theirs.received)
      and ours.itemized == theirs.itemized
      and are_identical(ours.unitemized, theirs.unitemized)
      and are_identical(ours.wanted, theirs.wanted)
      and are_identical(ours.limits, theirs.limits)
      and ours.pay == theirs.pay
      and ours.moves == theirs.moves
      and ours.bank == theirs.bank
      and books.rules_in(month) == other.rules_in(month)
    if not is_same { return false }
  }

  true
}

// The proofs tell maps apart by their order too, which `==` ignores.
fn are_identical<T: Equal + Copy>(a: Map<Int, T>, b: Map<Int, T>) -> Bool {
  a.keys() == b.keys() and a.values() == b.values()
}

spec fn begin_alike(books: Books, other: Books) -> Bool {
  books.start == other.start
    and books.opening_reserve == other.opening_reserve
    and books.opening_tax == other.opening_tax
}

spec fn are_same_amounts(ours: MonthRecord, theirs: MonthRecord) -> Bool {
  identical(ours, MonthRecord { ..theirs, pay: ours.pay, rules: ours.rules })
}
