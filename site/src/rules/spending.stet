// Her purchases and refunds, as she lists and changes them.
import time { Date }
import ./accounts
import ./books { Books, ItemizedEntry, MonthRecord, Rules, are_told_apart, itemized_for }
import ./budget { Budget, add }
import ./envelopes { Pot }
import ./forms { to_save }
import ./ledger { Statement }
import ./money { Cents, Signed }
import ./months { Day, Month }
import ./refusals { Refusal }

// One entry as she sees it, which is a refund if its amount is below zero. "Not itemized" has no id
// and no day, and any other is saved as an `ItemizedEntry`.
pub data Entry {
  id: Int? = none,
  envelope: Int,
  month: Month,
  day: Day?,
  amount: Signed,
  note: Text = "",
}

pub fn Entry.date(self) -> Date? { months.date(@month, try @day) }

// "Not itemized" is only ever an amount that was spent.
pub fn Entry.needs_date(self) -> Bool { @day is none and (@amount < 0 or not @note.is_empty()) }

fn entry_of(entry: ItemizedEntry, month: Month) -> Entry {
  Entry {
    id: entry.id,
    envelope: entry.envelope,
    month,
    day: entry.day,
    amount: entry.amount,
    note: entry.note,
  }
}

pub fn entries_of(record: MonthRecord, month: Month) -> List<Entry> {
  claim result.size >= record.itemized.size and every at, entry in record.itemized {
    it = result[at]
    it.id == entry.id
      and it.month == month
      and it.day == entry.day
      and (it.envelope, it.amount) == (entry.envelope, entry.amount)
      and it.note == entry.note
  }

  claim sum_of(result) == record.all_spent()
  claim every id: Int { sum_for(result, id) == record.spent_from(id) }

  var found = record.itemized.map(entry => entry_of(entry, month))
  for envelope, amount in record.unitemized {
    if amount > 0 { found.push(Entry { envelope, month, day: none, amount }) }
  }

  found
}

spec fn sum_of(list: [Entry]) -> Int { list.sum(it => it.amount) }

spec fn sum_for(list: [Entry], id: Int) -> Int {
  list.sum(it => if it.envelope == id { it.amount } else { 0 })
}

pub fn total(list: [Entry]) -> Int {
  claim result == sum_of(list)

  list.sum(it => it.amount)
}

// Spending money takes on the spending of an envelope that the month doesn't have.
pub fn charged_to(rules: Rules, id: Int) -> Int {
  if rules.has_envelope(id) { id } else { envelopes.spare.id }
}

// A month's entries, for one envelope or for all.
pub fn listed(books: Books, month: Month, only: Int? = none) -> List<Entry> {
  spec record = books.in_month(month)
  claim if only is none { is_permutation(result, entries_of(record, month)) }
  claim if only is none { sum_of(result) == record.all_spent() }
  claim if only is some(id)
      and id != envelopes.spare.id
      and books.rules_in(month).has_envelope(id) {
    sum_of(result) == record.spent_from(id)
  }

  claim if only is some(id) {
    sum_of(result)
      == entries_of(record, month)
        .sum(it => if charged_to(books.rules_in(month), it.envelope) == id { it.amount } else { 0 })
  }

  claim every at in 1..result.size { may_precede(result[at - 1], result[at]) }

  rules = books.rules_in(month)
  entries_of(books.in_month(month), month)
    .filter(it => only is none or only == charged_to(rules, it.envelope))
    .sorted_by(it => (-(it.day else 0), -(it.id else 0), it.envelope))
}

// Each Spent figure so far is exactly what its listed entries come to. `accounts.of` claims
// `is_kept_in` of every month's statement.
pub proof fn adds_up(books: Books, next_id: Int, month: Month, statement: Statement, at: Int) {
  require books.has_sound_ids(next_id) and accounts.is_kept_in(books, month, statement)
  require 0 <= at < statement.closing.pots.size

  spec pot = statement.closing.pots[at]
  claim pot.spent == sum_of(listed(books, month, only: pot.envelope.id))

  (pots, rules, record) = (statement.closing.pots, books.rules_in(month), books.in_month(month))
  (last, all) = (pots.size - 1, entries_of(record, month))
  prove are_told_apart(rules.envelopes, next_id)
  prove every rank in 1..last { pots[rank].envelope == rules.envelopes[rank - 1] }
  prove every rank in 0..last {
    every above in 0..rank { pots[above].envelope.id != pots[rank].envelope.id }
  }

  prove every rank in 0..last {
    pots[rank].spent == record.spent_from(pots[rank].envelope.id)
  }

  prove every id: Int {
    pots[..last].any(it => it.envelope.id == id)
      == (id != envelopes.spare.id and rules.has_envelope(id))
  }

  adds_up_apart(all, pots[..last])
}

// Spending money is charged whatever the other pots aren't, so theirs has to be added up.
proof fn adds_up_apart(list: [Entry], pots: [Pot]) {
  require every at, pot in pots {
    pot.spent == sum_for(list, pot.envelope.id)
      and every above in 0..at { pots[above].envelope.id != pot.envelope.id }
  }

  claim pots.sum(pot => pot.spent)
    == list.sum(it => if pots.any(pot => pot.envelope.id == it.envelope) { it.amount } else { 0 })

  if pots.size > 0 { adds_up_apart(list, pots[..pots.size - 1]) }
}

// The latest date comes first, and on a tie the last recorded. "Not itemized" comes after them all.
spec fn may_precede(first: Entry, second: Entry) -> Bool {
  day = second.day else return true
  first.day is some(later)
    and (later > day or (later == day and (first.id else 0) >= (second.id else 0)))
}

// What to make "Not itemized", so that a Spent cell has `typed`.
pub fn unitemized_for(books: Books, month: Month, id: Int, typed: Signed) -> Cents {
  spec record = books.in_month(month)
  spec itemized = record.spent_from(id) - (record.unitemized.get(id) else 0)
  spec is_known = books.rules_in(month).has_envelope(id)
  claim if id != envelopes.spare.id {
    succeeds == (is_known and 0 <= typed - itemized <= money.max_amount)
      and if succeeds { itemized + result == typed }
  }

  envelope =
    books.rules_in(month).ranked().first_where(it => it.id == id) else fail Refusal.no_such_envelope
  others = total(listed(books, month, only: id)) - (books.in_month(month).unitemized.get(id) else 0)
  if typed < others { fail Refusal.below_entries(envelope.name, month, others) }
  Cents.of(typed - others) else fail Refusal.too_large
}

// `shown` is the entry that she's changing, or none for a new one.
pub fn save(edit budget: Budget, today: Date, shown: Entry?, typed: Entry) {
  if shown is some(was) {
    change(edit budget, today, was, typed)
  } else {
    add_new(edit budget, today, typed)
  }
}

// Saves what she has edited of an entry that she saw as `shown`. If that's refused, the budget is
// left half changed, and has to be thrown away.
fn change(edit budget: Budget, today: Date, shown: Entry, typed: Entry) {
  spec was = old budget.books
  claim if succeeds { is_only_new_spending(was, budget.books) }

  // The old amount leaves its cell and the new one joins its own, so nothing is counted twice.
  claim if succeeds and typed != shown {
    find(was, shown) is some(before)
      and is_replaced(was, budget.books, today, before, edited(before, shown, typed))
  }

  if typed == shown { return }
  saved = delete(edit budget.books, shown)
  changed = edited(saved, shown, typed)
  if changed.needs_date() { fail Refusal.needs_date }

  // If the clock has gone back, it may keep a date that's now to come.
  if (changed.month, changed.day) != (saved.month, saved.day) { check_date(today, changed) }
  check_room(budget.books, today, changed)
  put(edit budget, changed)
}

fn edited(saved: Entry, shown: Entry, typed: Entry) -> Entry {
  (month, day) =
    to_save((shown.month, shown.day), (typed.month, typed.day), (saved.month, saved.day))
  Entry {
    id: saved.id,
    envelope: to_save(shown.envelope, typed.envelope, saved.envelope),
    month,
    day,
    amount: to_save(shown.amount, typed.amount, saved.amount),
    note: to_save(shown.note, typed.note, saved.note),
  }
}

spec fn is_replaced(was: Books, books: Books, today: Date, before: Entry, after: Entry) -> Bool {
  after.month >= was.start
    and was.rules_in(after.month).has_envelope(after.envelope)
    and (is_due_by(today, after) or (after.month, after.day) == (before.month, before.day))
    and every month: Month {
      every id: Int {
        books.in_month(month).spent_from(id)
          == was.in_month(month).spent_from(id) - share(before, month, id) + share(after, month, id)
      }
    }
}

// Keeps a new purchase or refund in the month of its date.
pub fn add_new(edit budget: Budget, today: Date, typed: Entry) {
  require typed.day is not none
  spec was = old budget.books
  spec added = ItemizedEntry {
    id: old budget.next_id,
    envelope: typed.envelope,
    day: typed.day else 1,
    amount: typed.amount,
    note: typed.note,
  }

  claim succeeds == (is_due_by(today, typed) and has_room_for(was, typed))
  claim if fails { identical(budget, old budget) }
  claim if succeeds {
    budget.next_id == added.id + 1
      and identical(budget.books, Books { ..was, by_month: budget.books.by_month })
      and every month: Month {
        (before, after) = (was.in_month(month), budget.books.in_month(month))
        identical(after, MonthRecord { ..before, itemized: after.itemized })
          and after.itemized
            == if month == typed.month { before.itemized + [added] } else { before.itemized }
      }
  }

  check_date(today, typed)
  check_room(budget.books, today, typed)
  put(edit budget, Entry { ..typed, id: none })
}

spec fn is_due_by(today: Date, entry: Entry) -> Bool {
  now = today.year * 12 + today.month - 1
  entry.month < now or (entry.month == now and (entry.day else 1) <= today.day)
}

spec fn has_room_for(books: Books, entry: Entry) -> Bool {
  spent = books.in_month(entry.month).spent_from(entry.envelope)
  entry.month >= books.start
    and books.rules_in(entry.month).has_envelope(entry.envelope)
    and (entry.amount < 0 or spent + entry.amount <= money.max_amount)
}

fn check_date(today: Date, entry: Entry) {
  if (entry.month, entry.day else 1) > (months.of_date(today), today.day) {
    fail Refusal.after_today
  }
}

fn check_room(books: Books, today: Date, entry: Entry) {
  claim succeeds == has_room_for(books, entry)

  (month, id) = (entry.month, entry.envelope)
  if month < books.start { fail Refusal.before_start(books.start) }
  if not books.rules_in(month).has_envelope(id) {
    if month == months.of_date(today) { fail Refusal.no_such_envelope }
    fail Refusal.month_lacks_envelope(month)
  }

  spent = books.in_month(month).spent().get(id) else 0
  if entry.amount >= 0 and spent + entry.amount > money.max_amount { fail Refusal.too_large }
}

fn put(edit budget: Budget, entry: Entry) {
  claim if succeeds {
    every month: Month {
      every id: Int {
        budget.books.in_month(month).spent_from(id)
          == (old budget).books.in_month(month).spent_from(id) + share(entry, month, id)
      }
    }
  }

  day = entry.day else {
    edit rest = budget.books.edit_month(entry.month).unitemized.get_or_insert(entry.envelope, 0)
    rest = add(rest, entry.amount)
    return
  }

  id = entry.id else budget.new_id()
  itemized = ItemizedEntry {
    id,
    envelope: entry.envelope,
    day,
    amount: entry.amount,
    note: entry.note,
  }

  budget.books.edit_month(entry.month).itemized.push(itemized)
}

// An entry that she saw as `shown`, as it's saved now. Another tab may have changed it meanwhile,
// even to another month.
fn find(books: Books, shown: Entry) -> Entry? {
  id = shown.id else {
    amount = books.in_month(shown.month).unitemized.get(shown.envelope) else 0
    if amount == 0 { return none }
    return Entry { envelope: shown.envelope, month: shown.month, day: none, amount }
  }

  for month, record in books.by_month {
    if record.itemized.first_where(it => it.id == id) is some(entry) {
      return entry_of(entry, month)
    }
  }

  none
}

// Takes out an entry, and returns it as it was saved.
pub fn delete(edit books: Books, shown: Entry) -> ignorable Entry {
  claim if fails {
    identical(books, old books) and find(old books, shown) is none
  }

  claim if succeeds {
    result == find(old books, shown)
      and result.id == shown.id
      and is_only_new_spending(old books, books)
      and every month: Month {
        every id: Int {
          books.in_month(month).spent_from(id)
            == (old books).in_month(month).spent_from(id) - share(result, month, id)
        }
      }
  }

  saved = find(books, shown) else fail Refusal.no_such_entry
  edit record = books.edit_month(saved.month)
  if saved.id is some(id) {
    _ = record.itemized.remove(
      record.itemized.find_where(it => it.id == id) else panic("it was found there")
    )
  } else {
    record.unitemized[saved.envelope] = 0
  }

  saved
}

// What an entry adds to one Spent cell.
spec fn share(entry: Entry, month: Month, id: Int) -> Int {
  if entry.month == month and entry.envelope == id { entry.amount } else { 0 }
}

// No income, rule or bank balance differs.
spec fn is_only_new_spending(before: Books, after: Books) -> Bool {
  identical(after, Books { ..before, by_month: after.by_month }) and every month: Month {
    (was, record) = (before.in_month(month), after.in_month(month))
    identical(record, MonthRecord {
      ..was,
      itemized: record.itemized,
      unitemized: record.unitemized,
    })
  }
}
