import ./envelopes { Envelope }

fn pot(balance: Int, is_protected: Bool = false) -> Pot {
  Pot(Envelope { id: 2, name: "", goal: :monthly(0), is_protected }, balance)
}

fn balances(pots: [Pot]) -> List<Int> { pots.map(it => it.balance) }

test "the least important pot gives first, and a protected one is passed over" {
  var pots: List<Pot> = [pot(90), pot(-50), pot(40), pot(70, is_protected: true), pot(20)]
  var reserve = 100
  expect cover(edit pots, edit reserve)
    == [Raid { to: 1, from: 4, amount: 20 }, Raid { to: 1, from: 2, amount: 30 }]
  expect balances(pots) == [90, 0, 10, 70, 0]
}

test "the reserve pays before a more important pot would" {
  var pots: List<Pot> = [pot(90), pot(-50), pot(20)], reserve = 100
  _ = cover(edit pots, edit reserve)
  expect reserve == 70
  expect balances(pots) == [90, 0, 0]
}

test "when two pots are overspent, the more important is covered first" {
  var pots: List<Pot> = [pot(-30), pot(-30), pot(40)], reserve = 100
  expect cover(edit pots, edit reserve) == [
    Raid { to: 0, from: 2, amount: 30 },
    Raid { to: 1, from: 2, amount: 10 },
    Raid { to: 1, from: none, amount: 20 },
  ]
}

test "tax isn't raided, even if it's ranked last and isn't marked as protected" {
  tax = Pot(Envelope { ..envelopes.tax, is_protected: false }, 80)
  var pots: List<Pot> = [pot(-50), tax], reserve = 100
  _ = cover(edit pots, edit reserve)
  expect reserve == 50
}
