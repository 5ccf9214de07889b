const january = months.of(2027, 1)
const insurance = Envelope { id: 2, name: "Insurance", goal: :yearly(100_00, 3) }

// What the envelope asks for in each month from January, if it always gets that and spends `spent`.
fn instalments(spent: [Int]) -> List<Int> {
  var pot = Pot(insurance, 0), asked = List<Int>()
  for index, amount in spent {
    pot.add(pot.usual_want(january + index))
    pot.spend(amount)
    asked.push(pot.added)
    pot = pot.rolled_forward()
  }

  asked
}

test "a yearly bill is saved for exactly, and then over the next twelve months" {
  expect instalments([0, 0, 100_00, 0]) == [33_34, 33_33, 33_33, 8_34]
}

test "what's paid early isn't saved for a second time" {
  expect instalments([30_00, 36_67, 33_33, 0]) == [33_34, 33_33, 33_33, 8_34]
}

test "spending five months before a bill is due counts toward it, and six months before doesn't" {
  // The bill is due in March, so these are September and October.
  for (month, counted) in [(january + 8, 0), (january + 9, 40_00)] {
    var pot = Pot(insurance, 40_00)
    pot.spend(40_00)
    expect pot.rolled_forward().paid_early(month + 1) == counted
  }
}

test "a bill that's paid late doesn't count as next year's" {
  expect instalments([0, 0, 0, 100_00, 0]) == [33_34, 33_33, 33_33, 0, 9_10]
}

// The pot in the month after it paid this much.
fn having_paid(amount: Int, left: Int) -> Pot {
  var pot = Pot(insurance, amount + left)
  pot.spend(amount)
  pot.rolled_forward()
}

test "a forecast expects a bill in its month, less what's been paid" {
  var pot = having_paid(10_00, 90_00)
  pot.spend(25_00)
  expect pot.still_to_spend(january + 1) == 0
  expect pot.still_to_spend(january + 2) == 65_00
}

test "January's payment counts after a change of name, or to a month up to five later" {
  pot = having_paid(10_00, 0)
  expect pot.relabeled(Envelope { ..insurance, name: "Cover" }).paid_early(january + 1) == 10_00
  for due in 1..=12 {
    changed = pot.relabeled(Envelope { ..insurance, goal: :yearly(100_00, due) })
    expect changed.paid_early(january + 1) == if 2 <= due <= 6 { 10_00 } else { 0 }
  }
}

test "what a bill spent as a monthly envelope doesn't count toward it, though what it paid before does" {
  var pot = having_paid(10_00, 50_00).relabeled(Envelope { ..insurance, goal: :monthly(0) })
  pot.spend(each(30_00, -30_00))
  expect pot.rolled_forward().relabeled(insurance).paid_early(january + 2) == 10_00
}

test "a refund lowers what has been paid toward a bill, but not below zero" {
  expect instalments([30_00, -30_00, 0]) == [33_34, 33_33, 33_33]
  expect instalments([10_00, -30_00, 0]) == [33_34, 33_33, 13_33]
}

test "a forecast doesn't expect a refund to be spent" {
  var pot = Pot(Envelope { id: 3, name: "Food", goal: :monthly(40_00) }, 0)
  pot.wanted = 40_00
  pot.spend(-15_00)
  expect pot.still_to_spend(january) == 40_00
}

test "a bill is owed again as far as it's refunded, and is met once that's spent" {
  for (refund, owed) in [(4_00, 94_00), (25_00, 100_00)] {
    var pot = having_paid(10_00, 90_00)
    pot.spend(-refund)
    expect pot.still_to_spend(january + 2) == owed
    pot.spend(owed)
    expect pot.still_to_spend(january + 2) == 0
  }
}
