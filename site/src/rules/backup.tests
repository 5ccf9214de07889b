import ./books { ItemizedEntry }
import ./sample

const whole = sample.of(months.of(2027, 3))

test "a backup reads back as it was" { expect read(json.encode(whole)) == whole }

// This has every field that's saved. Budgets that are in use are written with these names.
const with_every_field = `{"books":{"start":24325,"opening_reserve":500000,"opening_tax":7000,`
  + `"rules":{"pay":200000,"tax_rate":25,"envelopes":[`
  + `{"id":3,"name":"Food","goal":{"monthly":40000},"is_protected":false},`
  + `{"id":4,"name":"Insurance","goal":{"yearly":[60000,5]},"is_protected":true}]},`
  + `"entries":[[24325,{"received":[[2,400000]],`
  + `"items":[{"id":5,"envelope":3,"day":9,"amount":-1250,"note":"Jars"}],`
  + `"spent":[[3,37025]],"wanted":[[3,45000]],"pay":190000,`
  + `"transfers":[{"id":6,"from":3,"to":1,"amount":500},{"id":7,"to":3,"amount":900}],`
  + `"bank":860000,"rules":{"pay":180000,"tax_rate":20,"envelopes":[`
  + `{"id":3,"name":"Food","goal":{"monthly":35000},"is_protected":false}]},"limits":[[3,0]]}]]},`
  + `"clients":[{"id":2,"name":"Harbor","is_former":false}],"expected":[[[24325,2],440000]],`
  + `"cushion":50000,"horizon":4,"currency":"eur","next_id":8,"is_sample":false}`

test "every field of a saved budget is read, and is written back just as it was" {
  expect read(with_every_field).map(it => json.encode(it)) == with_every_field
}

test "a damaged backup is refused" (damage: u8) {
  var damaged = whole
  match damage % 6 {
    0 => damaged.clients[1].id = damaged.clients[0].id
    1 => damaged.books.rules.envelopes[0].id = envelopes.tax.id
    2 => damaged.books.rules.envelopes[0].goal = :tax
    3 => damaged.next_id = 3
    4 => damaged.books.start = 0
    else => damaged.books.edit_month(whole.books.start).rules = Rules {
      pay: 0,
      tax_rate: 0,
      envelopes: [envelopes.spare],
    }
  }

  expect read(json.encode(damaged)) is none
}

test "an envelope's id is refused if it's taken, or is one that a new envelope would get" {
  for id in [envelopes.spare.id, whole.books.rules.envelopes[0].id, whole.next_id] {
    var damaged = whole
    damaged.books.rules.envelopes[1].id = id
    expect read(json.encode(damaged)) is none
  }
}

test "a budget may begin in any month from 2000 to 2999" {
  (first, last) = (months.of(2000, 1), months.of(2999, 12))
  for start in [first - 1, first, last, last + 1] {
    var changed = whole
    changed.books.start = start
    expect (read(json.encode(changed)) is not none) == (first <= start <= last)
  }
}

test "an amount below zero is refused" {
  expect read(json.encode(whole).replace(`"cushion":100000`, `"cushion":-1`)) is none
}

test "an entry is refused if its id is taken or still to come, or its month has no such day" {
  (february, id) = (months.of(2027, 2), whole.next_id)
  for (second_id, day, is_read) in [
    (id + 1, 28, true),
    (id, 28, false),
    (id + 2, 28, false),
    (id + 1, 29, false),
  ] {
    var changed = Budget { ..whole, next_id: id + 2 }
    first = ItemizedEntry { id, envelope: envelopes.spare.id, day: 1, amount: -5 }
    changed.books.edit_month(february + 1).itemized.push(first)
    changed.books.edit_month(february).itemized.push(ItemizedEntry { ..first, id: second_id, day })
    expect (read(json.encode(changed)) == changed) == is_read
  }
}

fn written(id: Int, from: Int, to: Int, amount: Int) -> Text {
  "\"id\":{id},\"from\":{from},\"to\":{to},\"amount\":{amount}"
}

test "a move is refused if it's from Tax, for nothing, to its own source or to no envelope, or its id is wrong" {
  (id, rent) = (whole.next_id, whole.books.rules.envelopes[0].id)
  var moved = Budget { ..whole, next_id: id + 1 }
  moved.books.edit_month(whole.books.start).moves = [Move { id, from: rent, to: 1, amount: 5 }]
  (text, sound) = (json.encode(moved), written(id, rent, 1, 5))
  expect read(text) == moved and text.contains(sound)

  for (its_id, from, to, amount) in [
    (id, 0, 1, 5),
    (id, rent, 1, 0),
    (id, 1, 1, 5),
    (id, id, 1, 5),
    (id, rent, id, 5),
    (id + 1, rent, 1, 5),
    (id - 1, rent, 1, 5),
  ] {
    expect read(text.replace(sound, written(its_id, from, to, amount))) is none
  }
}
