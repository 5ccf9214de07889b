import ../helpers { food, having_spent, insurance, now, rent, small_budget, treats }
import ./accounts
import ./outlook
import ./planning

const tax = envelopes.tax.id
const spare = envelopes.spare.id

fn moved(take budget: Budget, from: Place, to: Place, amount: Cents) -> Budget {
  make(edit budget, now, Request { from, to, amount })
  budget
}

fn held(budget: Budget, place: Place) -> Int? {
  accounts.holdings(budget.books, now).held_in(place)
}

test "money can be moved into Tax, where it undoes overspending, but never out" {
  overpaid = moved(having_spent(tax, 1250_00), none, tax, 80_00)
  expect held(overpaid, tax) == 30_00 and held(overpaid, spare) == 400_00
  expect moved(overpaid, tax, none, 1) fails :out_of_tax
}

test "a protected envelope can give, even while another is overspent" {
  given = moved(having_spent(food, 500_00), insurance, spare, 300_00)
  expect held(given, insurance) == 0 and held(given, spare) == 629_75
  expect held(moved(given, rent, none, 1), none) == 4600_01
}

test "a protected envelope can't give to an overspent one, one that would pass it on, or an overdrawn reserve" {
  expect moved(having_spent(food, 429_76), rent, food, 50_00) fails :protected_source("Rent")
  expect moved(having_spent(food, 829_76), rent, spare, 50_00) fails :protected_source("Rent")
  expect moved(having_spent(food, 5529_76), rent, none, 50_00) fails :protected_source("Rent")

  // With a cent less spent, none of it would cover anything.
  expect held(moved(having_spent(food, 429_75), rent, food, 50_00), food) == 50_00
  expect held(moved(having_spent(food, 829_75), rent, spare, 50_00), spare) == 50_00
  expect held(moved(having_spent(food, 5529_75), rent, none, 50_00), none) == 50_00
}

test "a source can only give what it has left after covering overspending" {
  expect moved(having_spent(food, 500_00), spare, treats, 329_76) fails :more_than_held(_, 329_75)
  expect moved(having_spent(food, 6000_00), none, food, 1) fails :more_than_held(none, -470_25)
}

test "a move stands when the one that it drew on is deleted" {
  var chain = moved(moved(small_budget(), none, food, 100_00), food, treats, 529_75)
  delete(edit chain.books, now, small_budget().next_id)
  expect [food, treats, spare].map(id => held(chain, id) else -1) == [0, 629_75, 300_00]
}

test "a move can't be deleted once its month is over, and its envelope can then be removed" {
  var one = moved(small_budget(), treats, food, 60_00)
  for id in [treats, food] {
    expect planning.remove_envelope(edit one.books, now, id) fails :has_move
  }

  expect delete(edit one.books, now + 1, small_budget().next_id) fails :no_such_move
  planning.remove_envelope(edit one.books, now + 1, food)
  expect held(one, food) == 489_75
}

test "if the clock goes back, a move waits for its month, and still keeps its envelopes" {
  var one = moved(small_budget(), none, treats, 60_00)
  expect outlook.of(one, now - 1) == outlook.of(small_budget(), now - 1)
  one.books.edit_month(now - 1).unitemized.swap_remove(treats)
  expect planning.remove_envelope(edit one.books, now - 1, treats) fails :has_later_move
}
