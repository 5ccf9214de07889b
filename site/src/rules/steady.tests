test "a dry spell sets the pay, however much comes after it" {
  expect find(900, [300, 0, 0, 9000], cushion: 0) == Steady { pay: 400, limit: 2, is_short: false }
  expect reserves(900, [300, 0, 0, 9000], 400) == [800, 400, 0, 8600]
}

test "the cushion is left alone, and part of a cent is rounded down" {
  expect find(900, [300, 0, 0], cushion: 200) == Steady { pay: 333, limit: 2, is_short: false }
}

test "of months that tie for limiting the steady pay, the first is named" {
  expect find(0, [500, 500, 500], cushion: 0).limit == 0
}

test "a reserve that's already too low gives no pay" {
  expect find(-100, [50, 9000], cushion: 0) == Steady { pay: 0, limit: 0, is_short: true }
}

test "the steady pay is the one that's found by trying each pay in turn" (
  reserve: u8,
  first: u8,
  rest: List<u8>,
) {
  incomes = [Int(first)] + rest.map(income => Int(income))
  var pay = 0
  while reserves(reserve, incomes, pay + 1).all(left => left >= 0) { pay += 1 }

  steady = find(reserve, incomes, cushion: 0)
  expect steady.pay == pay
  expect steady.limit == reserves(reserve, incomes, pay + 1).find_where(left => left < 0)
}
