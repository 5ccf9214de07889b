import ./accounts { figures, food, january, treats, two_months }

test "new rules leave past months as they were" {
  var books = two_months()
  apply(edit books, january + 1, _ => Rules { pay: 600, tax_rate: 50, envelopes: [treats, food] })
  apply(edit books, january + 2, _ => Rules { pay: 300, tax_rate: 50, envelopes: [food] })
  expect figures(books, january + 2)
    == [[1400, 107, 0, 150, 0], [800, 107, 350, 100, 100], [850, 107, 400, 100]]
}

test "rules that are changed after the clock has gone back still take effect" {
  var books = two_months()
  apply(edit books, january + 5, rules => Rules { ..rules, pay: 1 })
  apply(edit books, january + 1, rules => Rules { ..rules, pay: 2 })
  expect accounts.sheet(books, january).pay == 500 and accounts.sheet(books, january + 1).pay == 2
}
