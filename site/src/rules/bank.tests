import ./accounts { figures, january, two_months }

test "a balance carries into later months, and waits if the clock goes back into its own" {
  var books = two_months()
  set_balance(edit books, january + 1, january, 1600)
  expect figures(books, january + 1) == [[1343, 107, 0, 150, 0], [843, 107, 100, 350, 0]]
  expect figures(books, january) == figures(two_months(), january)
  expect set_balance(edit books, january + 1, january + 1, 0) fails :month_not_over
  expect set_balance(edit books, january + 1, january - 1, 0) fails :before_start(_)
}
