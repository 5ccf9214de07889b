import ./sample
import ./envelopes

const whole = sample.of(months.of(2027, 3))

test "a backup reads back as it was" { expect read(json.encode(whole)) == whole }

test "a damaged backup is refused" (damage: u8) {
  var damaged = whole
  match damage % 6 {
    0 => damaged.clients[1].id = damaged.clients[0].id
    1 => damaged.books.rules.envelopes[0].id = envelopes.tax.id
    2 => damaged.books.rules.envelopes[0].goal = :tax
    3 => damaged.next_id = 3
    4 => damaged.books.start = 0
    else => damaged.books.edit_month(whole.books.start).rules = Rules {
      pay: 0,
      tax_rate: 0,
      envelopes: [envelopes.spare],
    }
  }

  expect read(json.encode(damaged)) is none
}

test "an amount below zero is refused" {
  expect read(json.encode(whole).replace(`"cushion":100000`, `"cushion":-1`)) is none
}
