test "amounts are read as people write them" {
  expect read("1200") == 1200_00
  expect read(" $1,200.5 ") == 1200_50
  expect read("1.200,50 €") == 1200_50
  expect read("12,50") == 12_50
  expect read("1\u{202f}200,50") == 1200_50
  expect read(".07") == 7
  expect read("99,999,999.99") == max_amount
}

test "a sum is worked out" {
  expect read("80 + 15.25") == 95_25
  expect read("80 - 15 - 5 + 1") == 61_00
}

test "what isn't clearly an amount is refused" {
  for typed in ["", ".", "lots", "-5", "5 - 6", "5+", "1.200", "1,2000", ",200", "1e3", "1.2.3"] {
    expect read(typed) is none
  }

  for typed in ["80 15", "$80 $15", "1200,500", "$"] { expect read(typed) is none }
  expect read("100000000") is none
  expect read("9".repeat(30)) is none
}

test "an amount that's written reads back" (amount: Cents) { expect read(write(amount)) == amount }

test "a signed amount that's written reads back" (amount: Signed) {
  expect read_signed(write(amount)) == amount
}

test "a minus sign belongs to the first term of a sum" {
  expect read_signed(" -$1,200.50") == -1200_50 and read_signed("-5 + 1") == -4_00
  expect read_signed("5 - 6") == -1_00
  for typed in ["-", "--5", "-100000000"] { expect read_signed(typed) is none }
}

test "no text makes the reader panic" (typed: Text) { _ = (read(typed), read_signed(typed)) }

expect tax_on(1000_00, 25) == 250_00
expect tax_on(1, 25) == 1
