// Covers overspending. Pots are listed from the most important to the least.
import ./envelopes { Pot }

// `to` and `from` are positions in the list of pots. `from` is none if the reserve paid.
pub data Raid { to: Size, from: Size?, amount: Int }

// The most that some envelopes may give in one month, by id.
pub type Limits = Map<Int, Size>

pub spec fn total(pots: [Pot]) -> Int { pots.sum(pot => pot.balance) }

pub spec fn from_reserve(raids: [Raid]) -> Int {
  raids.sum(raid => if raid.from is none { raid.amount } else { 0 })
}

// Brings every overspent pot back to zero, and returns where the money came from.
pub fn cover(edit pots: List<Pot>, edit reserve: Int, limits: Limits = Map()) -> List<Raid> {
  require pots.all(pot => pot.missing == 0)
  claim are_covered(old pots, pots, limits)
  claim every pot in pots { pot.balance >= 0 }
  claim total(pots) + reserve == total(old pots) + old reserve
  claim reserve == old reserve - from_reserve(result) and reserve <= old reserve
  claim every raid in result { is_fair(raid, pots, limits) }
  claim every at in 0..pots.size {
    pots[at].net_raids == (old pots)[at].net_raids + net(result, at)
  }

  claim if (old pots).all(pot => pot.balance >= 0) { result.is_empty() }

  var raids = List<Raid>()
  for needy in 0..pots.size {
    raids.extend(borrow(edit pots, needy, limits))

    uncovered = -pots[needy].balance
    if uncovered > 0 {
      raids.push(Raid { to: needy, from: none, amount: uncovered })
      reserve -= uncovered
      pots[needy].add_raid(uncovered)
    }
  }

  raids
}

// Covers as much of one pot's overspending as the pots below it can, starting with the last.
fn borrow(edit pots: List<Pot>, needy: Size, limits: Limits) -> List<Raid> {
  require needy < pots.size
  proved require pots.all(pot => pot.missing == 0)
  claim are_covered(old pots, pots, limits) and total(pots) == total(old pots)
  claim pots[needy].balance >= 0 or are_drained(pots, needy, limits)
  claim every raid in result { is_fair(raid, pots, limits) }
  claim from_reserve(result) == 0
  claim every at in 0..pots.size {
    pots[at].net_raids == (old pots)[at].net_raids + net(result, at)
  }

  claim if (old pots)[needy].balance >= 0 { result.is_empty() }

  var raids = List<Raid>()
  for lender in reverse needy + 1..pots.size {
    // As long as something is missing, the pots that have been passed have nothing more to give.
    invariant pots[needy].balance >= 0 or are_drained(pots, lender, limits)

    amount = min(-pots[needy].balance, at_hand(pots[lender], limits))
    if amount > 0 and pots[lender].envelope.can_be_raided() {
      raids.push(Raid { to: needy, from: lender, amount })
      pots[lender].add_raid(-amount)
      pots[needy].add_raid(amount)
    }
  }

  raids
}

fn at_hand(pot: Pot, limits: Limits) -> Int {
  most = limits.get(pot.envelope.id) else return pot.balance
  min(pot.balance, most + pot.net_raids)
}

// Only `net_raids` changes. No pot gets more than it overspent, or gives what it doesn't have or
// more than its limit, and tax and protected pots give nothing.
pub spec fn are_covered(before: [Pot], after: [Pot], limits: Limits) -> Bool {
  after.size == before.size and every at in 0..after.size {
    (was, now) = (before[at], after[at])
    now.differs_only_by_raids(was)
      and min(was.balance, 0) <= now.balance <= max(was.balance, 0)
      and (if was.envelope.is_protected or was.envelope.goal is :tax {
        now.net_raids >= was.net_raids
      })
      and (if limits.get(was.envelope.id) is some(most) {
        now.net_raids >= min(was.net_raids, -most)
      })
  }
}

// Money only comes from a less important pot, and only once those below it have nothing to give,
// or have reached their limits. The reserve comes after them all.
pub spec fn is_fair(raid: Raid, pots: [Pot], limits: Limits) -> Bool {
  raid.amount > 0
    and raid.to < pots.size
    and (if raid.from is some(from) { raid.to < from < pots.size })
    and are_drained(pots, raid.from else raid.to, limits)
}

spec fn are_drained(pots: [Pot], below: Int, limits: Limits) -> Bool {
  every at in 0..pots.size {
    if at > below and pots[at].envelope.can_be_raided() {
      pots[at].balance + pots[at].missing <= 0
        or (limits.get(pots[at].envelope.id) is some(most) and -pots[at].net_raids >= most)
    }
  }
}

// What the raids bring to a pot, less what they take from it.
pub spec fn net(raids: [Raid], at: Int) -> Int {
  raids.sum(raid => if raid.to == at {
    raid.amount
  } else if raid.from == at {
    -raid.amount
  } else {
    0
  })
}
