import ./sample

const whole = sample.of(months.of(2027, 3))

test "a backup reads back as it was" { expect read(json.encode(whole)) == whole }

test "a damaged backup is refused" (damage: u8) {
  var damaged = whole
  match damage % 6 {
    0 => damaged.clients[1].id = damaged.clients[0].id
    1 => damaged.books.rules.envelopes[0].id = envelopes.tax.id
    2 => damaged.books.rules.envelopes[0].goal = :tax
    3 => damaged.next_id = 3
    4 => damaged.books.start = 0
    else => damaged.books.edit_month(whole.books.start).rules = Rules {
      pay: 0,
      tax_rate: 0,
      envelopes: [envelopes.spare],
    }
  }

  expect read(json.encode(damaged)) is none
}

test "an envelope's id is refused if it's taken, or is one that a new envelope would get" {
  for id in [envelopes.spare.id, whole.books.rules.envelopes[0].id, whole.next_id] {
    var damaged = whole
    damaged.books.rules.envelopes[1].id = id
    expect read(json.encode(damaged)) is none
  }
}

test "a budget may begin in any month from 2000 to 2999" {
  (first, last) = (months.of(2000, 1), months.of(2999, 12))
  for start in [first - 1, first, last, last + 1] {
    var moved = whole
    moved.books.start = start
    expect (read(json.encode(moved)) is not none) == (first <= start <= last)
  }
}

test "an amount below zero is refused" {
  expect read(json.encode(whole).replace(`"cushion":100000`, `"cushion":-1`)) is none
}
