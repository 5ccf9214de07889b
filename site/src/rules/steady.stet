// Finds the highest level pay that a reserve can keep up. `incomes` has what each coming month
// adds to the reserve, after tax.

// `limit` is the position of the month that stops the pay from being higher. If `is_short`, the
// reserve is under its cushion in that month even with no pay at all.
pub data Steady { pay: Int, limit: Size, is_short: Bool }

// The reserve at the end of the month at position `at`, if `pay` is drawn every month.
pub spec fn reserve_after(at: Int, reserve: Int, incomes: [Int], pay: Int) -> Int {
  reserve + incomes[..at + 1].sum() - pay * (at + 1)
}

pub fn find(reserve: Int, incomes: [Int], cushion: Int) -> Steady {
  require not incomes.is_empty()
  claim is_steadiest(result, reserve, incomes, cushion)

  // With a cent more, the month that's named is the first to break the cushion.
  claim result.is_short or every earlier in 0..result.limit {
    reserve_after(earlier, reserve, incomes, result.pay + 1) >= cushion
  }

  var spare = reserve - cushion, lowest = 0, limit: Size = 0
  for at, income in incomes {
    invariant spare == reserve - cushion + incomes[..at].sum()
    invariant every earlier in 0..at { reserve_after(earlier, reserve, incomes, lowest) >= cushion }
    invariant at == 0
      or (limit < at and reserve_after(limit, reserve, incomes, lowest + 1) < cushion)

    // The most that could be drawn in each month so far, if only this month mattered.
    spare += income
    most = spare.floor_div(at + 1)
    if at == 0 or most < lowest { (lowest, limit) = (most, at) }
  }

  Steady { pay: max(0, lowest), limit, is_short: lowest < 0 }
}

pub spec fn is_steadiest(steady: Steady, reserve: Int, incomes: [Int], cushion: Int) -> Bool {
  (pay, limit) = (steady.pay, steady.limit)

  // The pay keeps the cushion in every month, unless no pay could.
  is_safe = if steady.is_short {
    pay == 0 and reserve_after(limit, reserve, incomes, 0) < cushion
  } else {
    every at in 0..incomes.size { reserve_after(at, reserve, incomes, pay) >= cushion }
  }

  // Any more would break the cushion in the limiting month.
  is_highest = every more: Int {
    if more > pay { reserve_after(limit, reserve, incomes, more) < cushion }
  }

  pay >= 0 and limit < incomes.size and is_safe and is_highest
}

// The reserve at the end of each month, which goes below zero if the pay is too high.
pub fn reserves(reserve: Int, incomes: [Int], pay: Int) -> List<Int> {
  claim result.size == incomes.size
  claim every at, left in result { left == reserve_after(at, reserve, incomes, pay) }

  var left = reserve, ends = List<Int>()
  for income in incomes {
    left += income - pay
    ends.push(left)
  }

  ends
}
