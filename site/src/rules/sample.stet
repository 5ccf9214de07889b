// The budget that a first visit shows. Its months are counted from the month of that visit, and its
// amounts are written in whole dollars, apart from the groceries and the entries.
import ./books { Books, ItemizedEntry, Rules }
import ./budget { Budget }
import ./envelopes { Envelope, Goal }
import ./money { Cents, Signed }
import ./months { Day, Month }

pub const months_past = 3

// Each has its day, envelope, amount and note.
type Purchase = (Day, Text, Signed, Text)

const last_months_entries: List<Purchase> = [
  (1, "Rent", 1150_00, "Studio flat"),
  (2, "Health cover", 310_00, "Premium"),
  (4, "Groceries", 168_42, "Supermarket"),
  (9, "Art supplies", 124_00, "Gouache and paper"),
  (12, "Art supplies", -36_00, "Returned the wrong paper"),
  (15, "Tax", 2400_00, "Quarterly payment"),
  (18, "Groceries", 154_10, "Supermarket"),
  (21, "Utilities", 172_00, "Power and internet"),
  (26, "Eating out", 64_00, "Birthday dinner"),
]

// The visit may be on the first, and no entry is dated after today.
const this_months_entries: List<Purchase> = [
  (1, "Rent", 1150_00, "Studio flat"),
  (1, "Health cover", 310_00, "Premium"),
  (1, "Groceries", 112_36, "Supermarket"),
  (1, "Art supplies", 342_00, "Light box"),
  (1, "Spending money", 45_00, "Museum pass"),
  (1, "Eating out", 38_00, "Lunch with an editor"),
]

pub fn of(now: Month) -> Budget {
  rules = Rules { pay: 2700_00, tax_rate: 25, envelopes: [] }
  books = Books { start: now - months_past, opening_reserve: 7800_00, opening_tax: 900_00, rules }
  var sample = Budget { books, cushion: 1000_00, is_sample: true }

  add_client(
    edit sample,
    "Harbor Books",
    [7200, 0, 0, 2400],
    [0, 0, 0, 0, 0, 9000, 0, 0, 0, 0, 0, 12500, 0, 0, 0, 6000],
  )
  add_client(
    edit sample,
    "Fern & Finch",
    [0, 0, 5400],
    [0, 0, 5400, 1800, 0, 0, 2600, 4800, 0, 0, 0, 0, 6500, 0, 5200],
  )
  add_client(
    edit sample,
    "Sunday Review",
    [450, 900, 450],
    [450, 900, 1100, 0, 900, 0, 900, 450, 0, 0, 450, 0, 900, 1800],
  )
  add_client(
    edit sample,
    "Print shop",
    [180, 240, 860, 210],
    [0, 0, 0, 0, 200, 200, 200, 200, 200, 0, 200, 200, 200, 200, 900, 200],
  )

  add_envelope(edit sample, "Rent", :monthly(1150_00), [1150_00, 1150_00], is_protected: true)
  add_envelope(edit sample, "Health cover", :monthly(310_00), [310_00, 310_00], is_protected: true)
  add_envelope(edit sample, "Groceries", :monthly(420_00), [398_40, 431_15, 146_20])
  add_envelope(
    edit sample,
    "Studio insurance",
    :yearly(540_00, months.of_year(now + 5)),
    [],
    is_protected: true,
  )
  add_envelope(edit sample, "Utilities", :monthly(160_00), [131_00, 149_00])
  add_envelope(edit sample, "Software", :yearly(660_00, months.of_year(now + 8)), [])
  add_envelope(edit sample, "Art supplies", :monthly(120_00), [64_00, 150_00])
  add_envelope(edit sample, "Eating out", :monthly(140_00), [122_00, 96_00, 121_00])
  add_spending(edit sample, envelopes.spare.id, [240_00, 215_00, 310_00])
  add_entries(edit sample, now - 1, last_months_entries)
  add_entries(edit sample, now, this_months_entries)
  sample.books.edit_month(now - 1).bank = 14_356_33
  sample
}

fn add_client(edit sample: Budget, name: Str, received: [Int], expected: [Int]) {
  (id, start) = (sample.next_id, sample.books.start)
  sample.add_client(name)
  for at, dollars in received { sample.set_received(start + at, id, dollars * 100) }
  for at, dollars in expected { sample.set_expected(start + at, id, dollars * 100) }
}

fn add_envelope(
  edit sample: Budget,
  name: Str,
  goal: Goal,
  spent: [Cents],
  is_protected: Bool = false,
) {
  id = sample.new_id()
  sample.books.rules.envelopes.push(Envelope { id, name, goal, is_protected })
  add_spending(edit sample, id, spent)
}

fn add_spending(edit sample: Budget, id: Int, spent: [Cents]) {
  for at, amount in spent {
    sample.books.edit_month(sample.books.start + at).unitemized[id] = amount
  }
}

fn add_entries(edit sample: Budget, month: Month, purchases: [Purchase]) {
  for (day, name, amount, note) in purchases {
    envelope = sample.books.rules.ranked().first_where(it => it.name == name)?.id
      else panic("the sample has it")
    id = sample.new_id()
    sample.books.edit_month(month).itemized.push(ItemizedEntry { id, envelope, day, amount, note })
  }
}
