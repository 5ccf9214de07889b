const january = months.of(2027, 1)
const food = Envelope { id: 2, name: "Food", goal: :monthly(300) }
const treats = Envelope { id: 3, name: "Treats", goal: :monthly(200) }

// Food is overspent by 50 in January, and has 100 left over in February.
fn two_months() -> Books {
  rules = Rules { pay: 500, tax_rate: 10, envelopes: [food, treats] }
  var books = Books { start: january, opening_reserve: 1000, opening_tax: 7, rules }
  books.edit_month(january).received = Map.of_pairs([(8, 600), (9, 400)])
  books.edit_month(january).unitemized[food.id] = 350
  books.edit_month(january + 1).unitemized[food.id] = 200
  books
}

// For each month, the reserve and then each pot.
fn figures(books: Books, now: Month) -> List<List<Int>> {
  books.accounts(now).statements
    .map(it => [it.closing.reserve] + it.closing.pots.map(pot => pot.balance))
}

test "leftovers roll forward from month to month" {
  expect figures(two_months(), january + 2)
    == [[1400, 107, 0, 150, 0], [900, 107, 100, 350, 0], [400, 107, 400, 550, 0]]
}

test "new rules leave past months as they were" {
  var books = two_months()
  books.change_rules(january + 1, _ => Rules { pay: 600, tax_rate: 50, envelopes: [treats, food] })
  books.change_rules(january + 2, _ => Rules { pay: 300, tax_rate: 50, envelopes: [food] })
  expect figures(books, january + 2)
    == [[1400, 107, 0, 150, 0], [800, 107, 350, 100, 100], [850, 107, 400, 100]]
}

test "rules that are changed after the clock has gone back still take effect" {
  var books = two_months()
  books.change_rules(january + 5, rules => Rules { ..rules, pay: 1 })
  books.change_rules(january + 1, rules => Rules { ..rules, pay: 2 })
  expect books.sheet(january).pay == 500 and books.sheet(january + 1).pay == 2
}

test "income that's dated after this month isn't counted yet" {
  var books = two_months()
  books.edit_month(january + 1).received[8] = 5000
  expect figures(books, january) == figures(two_months(), january)
}

test "a month's spending is its purchases less its refunds, with what isn't itemized" {
  var books = two_months()
  books.edit_month(january).itemized = [
    ItemizedEntry { id: 10, envelope: food.id, day: 3, amount: 20 },
    ItemizedEntry { id: 11, envelope: food.id, day: 9, amount: -75 },
    ItemizedEntry { id: 12, envelope: treats.id, day: 9, amount: -30 },
  ]
  expect figures(books, january) == [[1400, 107, 5, 230, 0]]
}

test "a balance carries into later months, and waits if the clock goes back into its own" {
  var books = two_months()
  books.set_bank(january + 1, january, 1600)
  expect figures(books, january + 1) == [[1343, 107, 0, 150, 0], [843, 107, 100, 350, 0]]
  expect figures(books, january) == figures(two_months(), january)
  expect books.set_bank(january + 1, january + 1, 0) fails :month_not_over
  expect books.set_bank(january + 1, january - 1, 0) fails :before_start(_)
}
