import ../helpers { food, now, small_budget, treats }
import ./accounts

fn with_entries(entries: List<ItemizedEntry>) -> Books {
  var books = small_budget().books
  books.edit_month(now - 1).itemized = entries
  books
}

test "the latest date is listed first, then the last recorded, and what isn't itemized last" {
  books = with_entries([
    ItemizedEntry { id: 11, envelope: food, day: 9, amount: 2 },
    ItemizedEntry { id: 13, envelope: food, day: 3, amount: 4 },
    ItemizedEntry { id: 12, envelope: treats, day: 9, amount: -1 },
    ItemizedEntry { id: 10, envelope: food, day: 9, amount: 3 },
  ])
  expect listed(books, now - 1).map(it => Int(it.amount))
    == [-1, 2, 3, 4, 300_00, 1000_00, 370_25, 100_00]
  expect listed(books, now - 1, only: treats).map(it => Int(it.amount)) == [-1, 100_00]
  expect listed(books, now).is_empty()
}

test "spending from an envelope that the month doesn't have is listed where it's charged" {
  var books = small_budget().books
  books.edit_month(now - 1).unitemized[99] = 20_00
  expect total(listed(books, now - 1, only: envelopes.spare.id)) == 320_00
  expect accounts.holdings(books, now - 1).pots.last()?.spent == 320_00
  expect unitemized_for(books, now - 1, envelopes.spare.id, 50_00) == 30_00
  expect unitemized_for(books, now - 1, 99, 50_00) fails :no_such_envelope
}

test "a cell can't be given more than makes an amount" {
  books = with_entries([ItemizedEntry { id: 10, envelope: food, day: 1, amount: -1 }])
  expect unitemized_for(books, now - 1, food, money.max_amount) fails :too_large
}

test "a purchase is refused if it would make its cell too large" {
  var small = small_budget()
  typed = Entry { envelope: food, month: now, day: 1, amount: money.max_amount }
  add_new(edit small, months.first_day(now), typed)
  expect add_new(edit small, months.first_day(now), Entry { ..typed, amount: 1 }) fails :too_large
}
