// Her purchases and refunds, as she lists and changes them.
import time { Date }
import ./books { Books, Entries, Item, Rules, are_told_apart, itemized }
import ./budget { Budget, Refusal, add }
import ./envelopes { Pot }
import ./forms { to_save }
import ./ledger { Statement }
import ./money { Cents, Signed }
import ./months { Day, Month }

// One entry, which is a refund if its amount is below zero. "Not itemized" has no id and no day.
pub data Receipt {
  id: Int? = none,
  envelope: Int,
  month: Month,
  day: Day?,
  amount: Signed,
  note: Text = "",
}

pub fn Receipt.date(self) -> Date? { months.date(@month, try @day) }

// "Not itemized" is only ever an amount that was spent.
pub fn Receipt.needs_date(self) -> Bool { @day is none and (@amount < 0 or not @note.is_empty()) }

fn receipt_of(item: Item, month: Month) -> Receipt {
  Receipt {
    id: item.id,
    envelope: item.envelope,
    month,
    day: item.day,
    amount: item.amount,
    note: item.note,
  }
}

pub fn receipts(entries: Entries, month: Month) -> List<Receipt> {
  claim result.size >= entries.items.size and every at, item in entries.items {
    it = result[at]
    it.id == item.id
      and it.month == month
      and it.day == item.day
      and (it.envelope, it.amount) == (item.envelope, item.amount)
      and it.note == item.note
  }

  claim sum_of(result) == entries.all_spent()
  claim every id: Int { sum_for(result, id) == entries.spent_from(id) }

  var found = entries.items.map(item => receipt_of(item, month))
  for envelope, amount in entries.unitemized {
    if amount > 0 { found.push(Receipt { envelope, month, day: none, amount }) }
  }

  found
}

spec fn sum_of(list: [Receipt]) -> Int { list.sum(it => it.amount) }

spec fn sum_for(list: [Receipt], id: Int) -> Int {
  list.sum(it => if it.envelope == id { it.amount } else { 0 })
}

pub fn total(list: [Receipt]) -> Int {
  claim result == sum_of(list)

  list.sum(it => it.amount)
}

// Spending money takes on the spending of an envelope that the month doesn't have.
pub fn charged_to(rules: Rules, id: Int) -> Int {
  if rules.has_envelope(id) { id } else { envelopes.spare.id }
}

// A month's entries, for one envelope or for all.
pub fn listed(books: Books, month: Month, only: Int? = none) -> List<Receipt> {
  spec entries = books.entries_in(month)
  claim if only is none { is_permutation(result, receipts(entries, month)) }
  claim if only is none { sum_of(result) == entries.all_spent() }
  claim if only is some(id)
      and id != envelopes.spare.id
      and books.rules_in(month).has_envelope(id) {
    sum_of(result) == entries.spent_from(id)
  }

  claim if only is some(id) {
    sum_of(result)
      == receipts(entries, month)
        .sum(it => if charged_to(books.rules_in(month), it.envelope) == id { it.amount } else { 0 })
  }

  claim every at in 1..result.size { may_precede(result[at - 1], result[at]) }

  rules = books.rules_in(month)
  receipts(books.entries_in(month), month)
    .filter(it => only is none or only == charged_to(rules, it.envelope))
    .sorted_by(it => (-(it.day else 0), -(it.id else 0), it.envelope))
}

// Each Spent figure so far is exactly what its listed entries come to. `Books.accounts` claims
// `is_kept_in` of every month's statement.
pub proof fn adds_up(books: Books, next_id: Int, month: Month, statement: Statement, at: Int) {
  require books.has_sound_ids(next_id) and books.is_kept_in(month, statement)
  require 0 <= at < statement.closing.pots.size

  spec pot = statement.closing.pots[at]
  claim pot.spent == sum_of(listed(books, month, only: pot.envelope.id))

  (pots, rules, entries) = (statement.closing.pots, books.rules_in(month), books.entries_in(month))
  (last, all) = (pots.size - 1, receipts(entries, month))
  prove are_told_apart(rules.envelopes, next_id)
  prove every place in 1..last { pots[place].envelope == rules.envelopes[place - 1] }
  prove every place in 0..last {
    every above in 0..place { pots[above].envelope.id != pots[place].envelope.id }
  }

  prove every place in 0..last {
    pots[place].spent == entries.spent_from(pots[place].envelope.id)
  }

  prove every id: Int {
    pots[..last].any(it => it.envelope.id == id)
      == (id != envelopes.spare.id and rules.has_envelope(id))
  }

  adds_up_apart(all, pots[..last])
}

// Spending money is charged whatever the other pots aren't, so theirs has to be added up.
proof fn adds_up_apart(list: [Receipt], pots: [Pot]) {
  require every at, pot in pots {
    pot.spent == sum_for(list, pot.envelope.id)
      and every above in 0..at { pots[above].envelope.id != pot.envelope.id }
  }

  claim pots.sum(pot => pot.spent)
    == list.sum(it => if pots.any(pot => pot.envelope.id == it.envelope) { it.amount } else { 0 })

  if pots.size > 0 { adds_up_apart(list, pots[..pots.size - 1]) }
}

// The latest date comes first, and on a tie the last recorded. "Not itemized" comes after them all.
spec fn may_precede(first: Receipt, second: Receipt) -> Bool {
  day = second.day else return true
  first.day is some(later)
    and (later > day or (later == day and (first.id else 0) >= (second.id else 0)))
}

// What to make "Not itemized", so that a Spent cell has `typed`.
pub fn unitemized_for(books: Books, month: Month, id: Int, typed: Signed) -> Cents {
  spec entries = books.entries_in(month)
  spec itemized = entries.spent_from(id) - (entries.unitemized.get(id) else 0)
  spec is_known = books.rules_in(month).has_envelope(id)
  claim if id != envelopes.spare.id {
    succeeds == (is_known and 0 <= typed - itemized <= money.max_amount)
      and if succeeds { itemized + result == typed }
  }

  envelope =
    books.rules_in(month).ranked().first_where(it => it.id == id) else fail Refusal.no_such_envelope
  others =
    total(listed(books, month, only: id)) - (books.entries_in(month).unitemized.get(id) else 0)
  if typed < others { fail Refusal.below_entries(envelope.name, month, others) }
  Cents.of(typed - others) else fail Refusal.too_large
}

// `shown` is the entry that she's changing, or none for a new one.
pub fn save(edit budget: Budget, today: Date, shown: Receipt?, typed: Receipt) {
  if shown is some(was) {
    change(edit budget, today, was, typed)
  } else {
    record(edit budget, today, typed)
  }
}

// Saves what she has edited of an entry that she saw as `shown`. If that's refused, the budget is
// left half changed, and has to be thrown away.
fn change(edit budget: Budget, today: Date, shown: Receipt, typed: Receipt) {
  spec was = old budget.books
  claim if succeeds { is_only_new_spending(was, budget.books) }

  // The old amount leaves its cell and the new one joins its own, so nothing is counted twice.
  claim if succeeds and typed != shown {
    find(was, shown) is some(before)
      and is_replaced(was, budget.books, today, before, edited(before, shown, typed))
  }

  if typed == shown { return }
  saved = delete(edit budget.books, shown)
  changed = edited(saved, shown, typed)
  if changed.needs_date() { fail Refusal.needs_date }

  // If the clock has gone back, it may keep a date that's now to come.
  if (changed.month, changed.day) != (saved.month, saved.day) { check_date(today, changed) }
  check_place(budget.books, today, changed)
  put(edit budget, changed)
}

fn edited(saved: Receipt, shown: Receipt, typed: Receipt) -> Receipt {
  (month, day) =
    to_save((shown.month, shown.day), (typed.month, typed.day), (saved.month, saved.day))
  Receipt {
    id: saved.id,
    envelope: to_save(shown.envelope, typed.envelope, saved.envelope),
    month,
    day,
    amount: to_save(shown.amount, typed.amount, saved.amount),
    note: to_save(shown.note, typed.note, saved.note),
  }
}

spec fn is_replaced(
  was: Books,
  books: Books,
  today: Date,
  before: Receipt,
  after: Receipt,
) -> Bool {
  after.month >= was.start
    and was.rules_in(after.month).has_envelope(after.envelope)
    and (is_due_by(today, after) or (after.month, after.day) == (before.month, before.day))
    and every month: Month {
      every id: Int {
        books.entries_in(month).spent_from(id)
          == was.entries_in(month).spent_from(id)
            - share(before, month, id)
            + share(after, month, id)
      }
    }
}

// Keeps a new purchase or refund in the month of its date.
pub fn record(edit budget: Budget, today: Date, typed: Receipt) {
  require typed.day is not none
  spec was = old budget.books
  spec item = Item {
    id: old budget.next_id,
    envelope: typed.envelope,
    day: typed.day else 1,
    amount: typed.amount,
    note: typed.note,
  }

  claim succeeds == (is_due_by(today, typed) and has_place_for(was, typed))
  claim if fails { identical(budget, old budget) }
  claim if succeeds {
    budget.next_id == item.id + 1
      and identical(budget.books, Books { ..was, entries: budget.books.entries })
      and every month: Month {
        (before, after) = (was.entries_in(month), budget.books.entries_in(month))
        identical(after, Entries { ..before, items: after.items })
          and after.items == if month == typed.month { before.items + [item] } else { before.items }
      }
  }

  check_date(today, typed)
  check_place(budget.books, today, typed)
  put(edit budget, Receipt { ..typed, id: none })
}

spec fn is_due_by(today: Date, receipt: Receipt) -> Bool {
  now = today.year * 12 + today.month - 1
  receipt.month < now or (receipt.month == now and (receipt.day else 1) <= today.day)
}

spec fn has_place_for(books: Books, receipt: Receipt) -> Bool {
  spent = books.entries_in(receipt.month).spent_from(receipt.envelope)
  receipt.month >= books.start
    and books.rules_in(receipt.month).has_envelope(receipt.envelope)
    and (receipt.amount < 0 or spent + receipt.amount <= money.max_amount)
}

fn check_date(today: Date, receipt: Receipt) {
  if (receipt.month, receipt.day else 1) > (months.of_date(today), today.day) {
    fail Refusal.after_today
  }
}

fn check_place(books: Books, today: Date, receipt: Receipt) {
  claim succeeds == has_place_for(books, receipt)

  (month, id) = (receipt.month, receipt.envelope)
  if month < books.start { fail Refusal.before_start(books.start) }
  if not books.rules_in(month).has_envelope(id) {
    if month == months.of_date(today) { fail Refusal.no_such_envelope }
    fail Refusal.month_lacks_envelope(month)
  }

  spent = books.entries_in(month).spent().get(id) else 0
  if receipt.amount >= 0 and spent + receipt.amount > money.max_amount { fail Refusal.too_large }
}

fn put(edit budget: Budget, receipt: Receipt) {
  claim if succeeds {
    every month: Month {
      every id: Int {
        budget.books.entries_in(month).spent_from(id)
          == (old budget).books.entries_in(month).spent_from(id) + share(receipt, month, id)
      }
    }
  }

  day = receipt.day else {
    edit rest = budget.books.edit_month(receipt.month).unitemized.get_or_insert(receipt.envelope, 0)
    rest = add(rest, receipt.amount)
    return
  }

  id = receipt.id else budget.new_id()
  item = Item { id, envelope: receipt.envelope, day, amount: receipt.amount, note: receipt.note }
  budget.books.edit_month(receipt.month).items.push(item)
}

// An entry that she saw as `shown`, as it's saved now. Another tab may have changed it meanwhile,
// even to another month.
fn find(books: Books, shown: Receipt) -> Receipt? {
  id = shown.id else {
    amount = books.entries_in(shown.month).unitemized.get(shown.envelope) else 0
    if amount == 0 { return none }
    return Receipt { envelope: shown.envelope, month: shown.month, day: none, amount }
  }

  for month, entries in books.entries {
    if entries.items.first_where(it => it.id == id) is some(item) { return receipt_of(item, month) }
  }

  none
}

// Takes out an entry, and returns it as it was saved.
pub fn delete(edit books: Books, shown: Receipt) -> ignorable Receipt {
  claim if fails {
    identical(books, old books) and find(old books, shown) is none
  }

  claim if succeeds {
    result == find(old books, shown)
      and result.id == shown.id
      and is_only_new_spending(old books, books)
      and every month: Month {
        every id: Int {
          books.entries_in(month).spent_from(id)
            == (old books).entries_in(month).spent_from(id) - share(result, month, id)
        }
      }
  }

  saved = find(books, shown) else fail Refusal.no_such_entry
  edit entries = books.edit_month(saved.month)
  if saved.id is some(id) {
    _ = entries.items.remove(
      entries.items.find_where(it => it.id == id) else panic("it was found there")
    )
  } else {
    entries.unitemized[saved.envelope] = 0
  }

  saved
}

// What an entry adds to one Spent cell.
spec fn share(receipt: Receipt, month: Month, id: Int) -> Int {
  if receipt.month == month and receipt.envelope == id { receipt.amount } else { 0 }
}

// No income, rule or bank balance differs.
spec fn is_only_new_spending(before: Books, after: Books) -> Bool {
  identical(after, Books { ..before, entries: after.entries }) and every month: Month {
    (was, entries) = (before.entries_in(month), after.entries_in(month))
    identical(entries, Entries { ..was, items: entries.items, unitemized: entries.unitemized })
  }
}
