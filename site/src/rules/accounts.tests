import ./books { ItemizedEntry, Rules }
import ./envelopes { Envelope }

pub const january = months.of(2027, 1)
pub const food = Envelope { id: 2, name: "Food", goal: :monthly(300) }
pub const treats = Envelope { id: 3, name: "Treats", goal: :monthly(200) }

// Food is overspent by 50 in January, and has 100 left over in February.
pub fn two_months() -> Books {
  rules = Rules { pay: 500, tax_rate: 10, envelopes: [food, treats] }
  var books = Books { start: january, opening_reserve: 1000, opening_tax: 7, rules }
  books.edit_month(january).received = Map.of_pairs([(8, 600), (9, 400)])
  books.edit_month(january).unitemized[food.id] = 350
  books.edit_month(january + 1).unitemized[food.id] = 200
  books
}

// For each month, the reserve and then each pot.
pub fn figures(books: Books, now: Month) -> List<List<Int>> {
  of(books, now).statements
    .map(it => [it.closing.reserve] + it.closing.pots.map(pot => pot.balance))
}

test "leftovers roll forward from month to month" {
  expect figures(two_months(), january + 2)
    == [[1400, 107, 0, 150, 0], [900, 107, 100, 350, 0], [400, 107, 400, 550, 0]]
}

test "income that's dated after this month isn't counted yet" {
  var books = two_months()
  books.edit_month(january + 1).received[8] = 5000
  expect figures(books, january) == figures(two_months(), january)
}

test "a month's spending is its purchases less its refunds, with what isn't itemized" {
  var books = two_months()
  books.edit_month(january).itemized = [
    ItemizedEntry { id: 10, envelope: food.id, day: 3, amount: 20 },
    ItemizedEntry { id: 11, envelope: food.id, day: 9, amount: -75 },
    ItemizedEntry { id: 12, envelope: treats.id, day: 9, amount: -30 },
  ]
  expect figures(books, january) == [[1400, 107, 5, 230, 0]]
}
