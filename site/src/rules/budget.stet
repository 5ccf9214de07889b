// Everything that's saved: the books, and beside them the income that she's only hoping for.
import json { Json }
import ./books { Books }
import ./comparing { agree_before }
import ./envelopes { Envelope }
import ./money { Cents }
import ./months { Month }
import ./refusals { Refusal }

pub table Currency | code: Str | label: Str {
  usd              | "USD"     | "US dollars"
  eur              | "EUR"     | "Euros"
  gbp              | "GBP"     | "Pounds"
  cad              | "CAD"     | "Canadian dollars"
  aud              | "AUD"     | "Australian dollars"
}

pub const max_horizon = 12

// How many months, after this one, the steady pay has to last.
pub type Horizon = Int where 1 <= it <= max_horizon

// A former client is kept for the sake of what they've paid.
pub data Client { key id: Int, name: Text, is_former: Bool = false }

pub data Budget {
  books: Books,
  clients: List<Client> = [],
  // All that a client should pay in a month, including any of it that has arrived.
  expected: Map<(Month, Int), Cents> = Map(),
  // The least that she wants the reserve to hold.
  cushion: Cents = 0,
  horizon: Horizon = max_horizon,
  currency: Currency = :usd,
  next_id: Int = envelopes.spare.id + 1,
  is_sample: Bool = false,
}

pub Budget is Json

pub fn add(a: Cents, b: Cents) -> Cents { Cents.of(a + b) else fail Refusal.too_large }

pub fn Budget.new_id(edit self) -> Int {
  @next_id += 1
  @next_id - 1
}

pub fn Budget.add_client(edit self, name: Str) {
  id = @new_id()
  @clients.push(Client { id, name })
}

pub fn Budget.rename_client(edit self, id: Int, name: Str) {
  if edit @clients.first_where(client => client.id == id) is some(client) { client.name = name }
}

// Nothing more is expected from them, but what they've paid stays hers.
pub fn Budget.remove_client(edit self, id: Int) {
  claim identical(@books, old @books)
  claim every month: Month {
    every client: Int {
      @expected_from(month, client)
        == if client == id { 0 } else { (old self).expected_from(month, client) }
    }
  }

  if edit @clients.first_where(client => client.id == id) is some(client) {
    client.is_former = true
  }

  @expected.retain((key, _) => key.1 != id)
}

pub fn Budget.received(self, month: Month, client: Int) -> Cents {
  @books.by_month.get(month)?.received.get(client) else 0
}

pub fn Budget.set_received(edit self, month: Month, client: Int, amount: Cents) {
  @books.edit_month(month).received[client] = amount
}

pub fn Budget.expected_from(self, month: Month, client: Int) -> Cents {
  @expected.get((month, client)) else 0
}

pub fn Budget.set_expected(edit self, month: Month, client: Int, amount: Cents) {
  claim identical(@books, old @books)

  @expected[(month, client)] = amount
}

// What arrives counts against what was expected, so the same payment is never counted twice.
pub fn Budget.still_expected(self, month: Month, client: Int) -> Cents {
  max(0, @expected_from(month, client) - @received(month, client))
}

// A payment that was expected in `month`, and hasn't come.
pub data Awaited { month: Month, client: Client, amount: Cents }

// What should have come by the end of this month, with the oldest first.
pub fn Budget.awaited(self, now: Month) -> List<Awaited> {
  var found = List<Awaited>()
  for month in @books.start..=now {
    for client in @clients {
      amount = @still_expected(month, client.id)
      if amount > 0 { found.push(Awaited { month, client, amount }) }
    }
  }

  found
}

// Puts off whatever is still expected from a client in the month `from` to the month `to`.
pub fn Budget.postpone(edit self, client: Int, from: Month, to: Month) {
  spec postponed = (old self).still_expected(from, client)
  claim identical(@books, old @books)
  claim if fails { identical(self, old self) }
  claim if succeeds and from != to {
    @still_expected(from, client) == 0
      and @still_expected(to, client) == (old self).still_expected(to, client) + postponed
  }

  amount = @still_expected(from, client)
  if amount == 0 or from == to { return }
  already = max(@expected_from(to, client), @received(to, client))
  @set_expected(to, client, add(already, amount))
  @set_expected(from, client, @received(from, client))
}

// Records that whatever was still expected from a client in the month `from` has now arrived.
pub fn Budget.receive(edit self, client: Int, from: Month, now: Month) {
  spec arrived = (old self).still_expected(from, client)
  claim if fails { identical(self, old self) }
  claim if succeeds {
    @received(now, client) == (old self).received(now, client) + arrived
      and @still_expected(from, client) == 0
  }

  // A late payment isn't taken for this month's, and doesn't rewrite the month that it was due in.
  claim if from != now {
    @still_expected(now, client) == (old self).still_expected(now, client)
  }

  claim agree_before(@books, old @books, now)

  total = add(@received(now, client), @still_expected(from, client))
  @postpone(client, from, now)
  @set_received(now, client, total)
}
