// Her purchases and refunds, as she lists and changes them.
import time { Date }
import ./books { Books, Entries, Item, Rules }
import ./budget { Budget, Refusal, add }
import ./envelopes
import ./forms { to_save }
import ./money { Cents, Signed }
import ./months { Day, Month }

// One entry, which is a refund if its amount is below zero. "Not itemized" has no id and no day.
pub data Receipt {
  id: Int? = none,
  envelope: Int,
  month: Month,
  day: Day?,
  amount: Signed,
  note: Text = "",
}

pub fn Receipt.date(self) -> Date? { months.date(@month, try @day) }

// "Not itemized" is only ever an amount that was spent.
pub fn Receipt.needs_date(self) -> Bool { @day is none and (@amount < 0 or not @note.is_empty()) }

fn receipt_of(item: Item, month: Month) -> Receipt {
  Receipt {
    id: item.id,
    envelope: item.envelope,
    month,
    day: item.day,
    amount: item.amount,
    note: item.note,
  }
}

pub fn receipts(entries: Entries, month: Month) -> List<Receipt> {
  claim total(result) == entries.all_spent()
  claim every id: Int {
    total(result.filter(it => it.envelope == id)) == entries.spent_from(id)
  }

  var found = entries.items.map(item => receipt_of(item, month))
  for envelope, amount in entries.unitemized {
    if amount > 0 { found.push(Receipt { envelope, month, day: none, amount }) }
  }

  found
}

pub fn total(some_receipts: [Receipt]) -> Int { some_receipts.sum(it => it.amount) }

// Spending money takes on the spending of an envelope that the month doesn't have.
pub fn charged_to(rules: Rules, id: Int) -> Int {
  if rules.has_envelope(id) { id } else { envelopes.spare.id }
}

// A month's entries, for one envelope or for all.
pub fn listed(books: Books, month: Month, only: Int? = none) -> List<Receipt> {
  spec entries = books.entries_in(month)
  claim if only is none { is_permutation(result, receipts(entries, month)) }
  claim if only is none { total(result) == entries.all_spent() }
  claim if only is some(id)
      and id != envelopes.spare.id
      and books.rules_in(month).has_envelope(id) {
    total(result) == entries.spent_from(id)
  }

  claim every at in 1..result.size { may_precede(result[at - 1], result[at]) }

  rules = books.rules_in(month)
  receipts(books.entries_in(month), month)
    .filter(it => only is none or only == charged_to(rules, it.envelope))
    .sorted_by(it => (-(it.day else 0), -(it.id else 0), it.envelope))
}

// The latest date comes first, and on a tie the last recorded. "Not itemized" comes after them all.
spec fn may_precede(first: Receipt, second: Receipt) -> Bool {
  day = second.day else return true
  first.day is some(later)
    and (later > day or (later == day and (first.id else 0) >= (second.id else 0)))
}

// What to make "Not itemized", so that a Spent cell has `typed`.
pub fn unitemized_for(books: Books, month: Month, id: Int, typed: Signed) -> Cents {
  spec entries = books.entries_in(month)
  spec itemized = entries.spent_from(id) - (entries.unitemized.get(id) else 0)
  spec is_known = books.rules_in(month).has_envelope(id)
  claim if id != envelopes.spare.id {
    succeeds == (is_known and 0 <= typed - itemized <= money.max_amount)
      and if succeeds { itemized + result == typed }
  }

  envelope =
    books.rules_in(month).ranked().first_where(it => it.id == id) else fail Refusal.no_such_envelope
  others =
    total(listed(books, month, only: id)) - (books.entries_in(month).unitemized.get(id) else 0)
  if typed < others { fail Refusal.below_entries(envelope.name, month, others) }
  Cents.of(typed - others) else fail Refusal.too_large
}

// `shown` is the entry that she's changing, or none for a new one.
pub fn save(edit budget: Budget, today: Date, shown: Receipt?, typed: Receipt) {
  if shown is some(was) {
    change(edit budget, today, was, typed)
  } else {
    record(edit budget, today, typed)
  }
}

// Saves what she has edited of an entry that she saw as `shown`. If that's refused, the budget is
// left half changed, and has to be thrown away.
fn change(edit budget: Budget, today: Date, shown: Receipt, typed: Receipt) {
  if typed == shown { return }
  saved = delete(edit budget.books, shown)
  (month, day) =
    to_save((shown.month, shown.day), (typed.month, typed.day), (saved.month, saved.day))
  changed = Receipt {
    id: saved.id,
    envelope: to_save(shown.envelope, typed.envelope, saved.envelope),
    month,
    day,
    amount: to_save(shown.amount, typed.amount, saved.amount),
    note: to_save(shown.note, typed.note, saved.note),
  }

  if changed.needs_date() { fail Refusal.needs_date }

  // If the clock has gone back, it may keep a date that's now to come.
  if (month, day) != (saved.month, saved.day) { check_date(today, changed) }
  check_place(budget.books, today, changed)
  put(edit budget, changed)
}

// Keeps a new purchase or refund in the month of its date.
pub fn record(edit budget: Budget, today: Date, typed: Receipt) {
  require typed.day is not none
  spec was = old budget.books
  spec item = Item {
    id: old budget.next_id,
    envelope: typed.envelope,
    day: typed.day else 1,
    amount: typed.amount,
    note: typed.note,
  }

  claim succeeds == (is_due_by(today, typed) and has_place_for(was, typed))
  claim if fails { identical(budget, old budget) }
  claim if succeeds {
    budget.next_id == item.id + 1
      and identical(budget.books, Books { ..was, entries: budget.books.entries })
      and every month: Month {
        (before, after) = (was.entries_in(month), budget.books.entries_in(month))
        identical(after, Entries { ..before, items: after.items })
          and after.items == if month == typed.month { before.items + [item] } else { before.items }
      }
  }

  check_date(today, typed)
  check_place(budget.books, today, typed)
  put(edit budget, Receipt { ..typed, id: none })
}

spec fn is_due_by(today: Date, receipt: Receipt) -> Bool {
  now = today.year * 12 + today.month - 1
  receipt.month < now or (receipt.month == now and (receipt.day else 1) <= today.day)
}

spec fn has_place_for(books: Books, receipt: Receipt) -> Bool {
  spent = books.entries_in(receipt.month).spent_from(receipt.envelope)
  receipt.month >= books.start
    and books.rules_in(receipt.month).has_envelope(receipt.envelope)
    and (receipt.amount < 0 or spent + receipt.amount <= money.max_amount)
}

fn check_date(today: Date, receipt: Receipt) {
  if (receipt.month, receipt.day else 1) > (months.of_date(today), today.day) {
    fail Refusal.after_today
  }
}

fn check_place(books: Books, today: Date, receipt: Receipt) {
  claim succeeds == has_place_for(books, receipt)

  (month, id) = (receipt.month, receipt.envelope)
  if month < books.start { fail Refusal.before_start(books.start) }
  if not books.rules_in(month).has_envelope(id) {
    if month == months.of_date(today) { fail Refusal.no_such_envelope }
    fail Refusal.month_lacks_envelope(month)
  }

  spent = books.entries_in(month).spent().get(id) else 0
  if receipt.amount >= 0 and spent + receipt.amount > money.max_amount { fail Refusal.too_large }
}

fn put(edit budget: Budget, receipt: Receipt) {
  day = receipt.day else {
    edit rest = budget.books.edit_month(receipt.month).unitemized.get_or_insert(receipt.envelope, 0)
    rest = add(rest, receipt.amount)
    return
  }

  id = receipt.id else budget.new_id()
  item = Item { id, envelope: receipt.envelope, day, amount: receipt.amount, note: receipt.note }
  budget.books.edit_month(receipt.month).items.push(item)
}

// Takes out an entry that she saw as `shown`, and returns it as it was saved. Another tab may have
// changed it meanwhile, even to another month.
pub fn delete(edit books: Books, shown: Receipt) -> ignorable Receipt {
  claim if fails { identical(books, old books) }
  claim identical(books, Books { ..old books, entries: books.entries })
  claim if succeeds {
    result.id == shown.id and every month: Month {
      (before, after) = ((old books).entries_in(month), books.entries_in(month))
      if month == result.month {
        is_less_by(before, after, result)
      } else {
        identical(after, before)
      }
    }
  }

  (month, at) = match shown.id {
    some(id) => locate(books, id) else fail Refusal.no_such_entry
    none => return delete_unitemized(edit books, shown.month, shown.envelope)
  }

  receipt_of(books.edit_month(month).items.remove(at), month)
}

fn locate(books: Books, id: Int) -> (Month, Size)? {
  for month, entries in books.entries {
    if entries.items.find_where(it => it.id == id) is some(at) { return (month, at) }
  }

  none
}

fn delete_unitemized(edit books: Books, month: Month, envelope: Int) -> Receipt {
  amount = books.entries_in(month).unitemized.get(envelope) else 0
  if amount == 0 { fail Refusal.no_such_entry }
  books.edit_month(month).unitemized[envelope] = 0
  Receipt { envelope, month, day: none, amount }
}

// The month has lost just that entry's amount, from just its envelope.
spec fn is_less_by(before: Entries, after: Entries, receipt: Receipt) -> Bool {
  identical(after, Entries { ..before, items: after.items, unitemized: after.unitemized })
    and after.all_spent() == before.all_spent() - receipt.amount
    and every id: Int {
      after.spent_from(id)
        == before.spent_from(id) - if id == receipt.envelope { receipt.amount } else { 0 }
    }
}
