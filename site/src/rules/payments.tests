import ../helpers { harbor, now, small_budget }

// Types `amount` as what Harbor paid in `month`.
fn raise(edit small: Budget, month: Month, amount: Cents) -> Rise {
  typed = TypedCell { subject: :received(harbor), month, amount }
  rise = rise_of(small, typed) else panic("it's more than was there")
  lines.save_cell(edit small, typed)
  rise
}

fn offered_after(take small: Budget, month: Month, amount: Cents) -> List<Int> {
  rise = raise(edit small, month, amount)
  months_to_offer(small, now, rise).map(it => it - now)
}

test "a payment that isn't late is only offered once the month has had more than it expected" {
  expect offered_after(small_budget(), now, 2000_00) == [-1]
  expect offered_after(small_budget(), now, 2000_01) == [-1, 3]
  expect offered_after(small_budget(), now - 1, 4400_00) == []
  expect offered_after(small_budget(), now - 1, 4400_01) == [0, 3]
}

test "the oldest comes first, however far off the rest are, and no other client's is offered" {
  var small = small_budget()
  small.set_expected(now + 12, harbor, 1)
  small.set_expected(now + 1, harbor, 1)
  small.set_expected(now + 2, harbor, 0)
  small.set_expected(now + 4, small.next_id, 1)
  small.add_client("Finch")
  expect offered_after(small, now, 3000_00) == [-1, 1, 3, 12]
}

test "what's left of the rise counts against the month that it was typed in" {
  var small = small_budget()
  rise = raise(edit small, now, 1500_00)
  match_up(edit small, rise, now - 1)
  expect small.awaited(now).map(it => (it.month - now, Int(it.amount))) == [(0, 900_00)]
}

test "a total that's too large is refused" {
  var small = small_budget()
  small.set_expected(now, harbor, money.max_amount)
  rise = raise(edit small, now, 900_00)
  expect match_up(edit small, rise, now - 1) fails :too_large
}
