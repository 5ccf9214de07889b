// A slow, plain budget that has a page for each month, and moves one cent at a time. model.tests
// checks the real rules against it. It imports nothing, so it can't share a mistake with them, and
// has words of its own: a jar is an envelope, a slip an entry, and an errand a move.

pub const opening_reserve = 600
pub const opening_tax = 30

// There are pages for this many months after the present one.
pub const pages_ahead = 6

const tax_jar = 0
const spending_jar = 1

// A jar with a `due` month saves `amount` for a yearly bill, and any other wants it every month.
pub data Jar {
  id: Int,
  amount: Int = 0,
  due: Int? = none,
  is_protected: Bool = false,
  typed: Int? = none,
  // The most that it may give to others, on account of a seal that was set in a later month.
  most: Int? = none,
  // These are filled in as the month is worked out.
  spent: Int = 0,
  asked: Int = 0,
  given: Int = 0,
  held: Int = 0,
  // How many cents of overspending came to it to be covered, and how many of those it gave.
  sought: Int = 0,
  lost: Int = 0,
}

// An entry in a month's pile. `number` counts them as they're recorded, and one that isn't
// itemized has neither that nor a day.
pub data Slip { jar: Int, amount: Int, day: Int = 0, number: Int = 0 }

// Money that she carried from one jar to another by hand. None is the reserve.
pub data Errand { from: Int?, to: Int?, amount: Int }

// The jars go from tax to spending money.
pub data Page {
  jars: List<Jar>,
  rate: Int,
  usual_pay: Int,
  typed_pay: Int? = none,
  slips: List<Slip> = [],
  errands: List<Errand> = [],
  received: Int = 0,
  hoped: Int = 0,
  bank: Int? = none,
  // Only the first page's is used.
  first_reserve: Int = opening_reserve,
  reserve: Int = 0,
  // How many cents of overspending it covered.
  from_reserve: Int = 0,
  unexplained: Int = 0,
}

fn Page.jar(self, id: Int) -> Jar? { @jars.first_where(jar => jar.id == id) }

// How many months there are from the page at `at` until a bill is due. The first page is January.
fn months_left(at: Int, due: Int) -> Int {
  var left = 0
  while (at + left) % 12 + 1 != due { left += 1 }
  left
}

// What the months that are `done` spent on the jar's next bill, in the five before it's due. That
// goes by the month that it has now, and leaves out any when it was a monthly jar.
fn paid_early(done: [Page], jar: Jar) -> Int {
  due_at = done.size + months_left(done.size, jar.due else return 0)
  var paid = 0
  for at in max(0, due_at - 5)..done.size {
    earlier = done[at].jar(jar.id) else continue
    if earlier.due is not none { paid = max(0, paid + earlier.spent) }
  }

  paid
}

fn asked_by(done: [Page], jar: Jar) -> Int {
  if jar.typed is some(typed) { return typed }
  paydays = 1 + months_left(done.size, jar.due else return jar.amount)
  var each = 0
  while paid_early(done, jar) + jar.held + each * paydays < jar.amount { each += 1 }
  each
}

fn Page.open_after(edit self, done: [Page]) {
  if done.last() is some(last) {
    @reserve = last.reserve + last.jars.filter(jar => @jar(jar.id) is none).sum(jar => jar.held)
    for edit jar in @jars { jar.held = last.jar(jar.id)?.held else 0 }
  } else {
    (@reserve, @jars[0].held) = (@first_reserve, opening_tax)
  }

  for edit jar in @jars { jar.asked = asked_by(done, jar) }
}

fn Page.close(edit self, income: Int) {
  var tax = 0
  while tax * 100 < income * @rate { tax += 1 }
  @jars[0].held += tax
  @reserve += income - tax

  for _ in 0..(@typed_pay else @usual_pay) {
    if @reserve <= 0 { break }
    var at = 1
    while at < @jars.size - 1 and @jars[at].given == @jars[at].asked { at += 1 }
    @jars[at].given += 1
    @jars[at].held += 1
    @reserve -= 1
  }

  for errand in copy @errands {
    for _ in 0..errand.amount {
      @drop_in(errand.from, -1)
      @drop_in(errand.to, 1)
    }
  }

  for edit jar in @jars {
    jar.spent = @slips.filter(slip => slip.jar == jar.id).sum(slip => slip.amount)
    jar.held -= jar.spent
  }

  for at in 0..@jars.size {
    while @jars[at].held < 0 { @find_a_cent(at) }
  }

  // Last of all, she counts her money against the bank's.
  balance = @bank else return
  last = @jars.size - 1
  @unexplained = balance - @reserve - @jars.sum(jar => jar.held)
  for _ in 0..@unexplained { @reserve += 1 }
  for _ in @unexplained..0 {
    if @jars[last].held > 0 { @jars[last].held -= 1 } else { @reserve -= 1 }
  }
}

fn Page.drop_in(edit self, id: Int?, cents: Int) {
  if id is none { @reserve += cents }
  for edit jar in @jars {
    if id == jar.id { jar.held += cents }
  }
}

fn Page.find_a_cent(edit self, needy: Int) {
  @jars[needy].held += 1
  for at in reverse needy + 1..@jars.size {
    edit jar = @jars[at]
    jar.sought += 1
    if jar.held > 0 and not jar.is_protected and jar.most != jar.lost {
      (jar.held, jar.lost) = (jar.held - 1, jar.lost + 1)
      return
    }
  }

  (@reserve, @from_reserve) = (@reserve - 1, @from_reserve + 1)
}

// A forecast spends each month's own money, and a bill in its month, as far as the jar goes.
fn Page.spend_as_planned(edit self, done: [Page]) {
  last = @jars.size - 1
  for at, edit jar in @jars {
    var to_spend = (if at == last { jar.given } else { jar.asked }) - max(0, jar.spent)
    if jar.due is some(due) {
      to_spend = if months_left(done.size, due) == 0 {
        jar.amount - max(0, paid_early(done, jar) + jar.spent)
      } else {
        0
      }
    }

    while to_spend > 0 and jar.held > 0 {
      (to_spend, jar.spent, jar.held) = (to_spend - 1, jar.spent + 1, jar.held - 1)
    }
  }
}

// Works the pages out. From `first_hoped` on, everyone pays and she spends as planned.
fn worked_out(pages: [Page], first_hoped: Int) -> List<Page> {
  var done = List<Page>()
  for at, blank in pages {
    var page = copy blank
    page.open_after(done)
    page.close(if at < first_hoped { page.received } else { max(page.received, page.hoped) })
    if at >= first_hoped { page.spend_as_planned(done) }
    done.push(page)
  }

  done
}

// The latest first, as they're listed.
pub fn Page.sorted_slips(self) -> List<Slip> {
  @slips.sorted_by(slip => (slip.day, slip.number, -slip.jar)).reversed()
}

// How much tax and protected money isn't there, and how much of that is tax. This puts all her
// money back in the protected jars, with tax first, and counts what they then lack.
pub fn Page.lacking(self) -> (Int, Int)? {
  var left = @reserve + @jars.sum(jar => jar.held), short = 0, short_of_tax = 0
  for jar in @jars.filter(it => it.is_protected) {
    for _ in 0..jar.held {
      left -= 1
      if left >= 0 { continue }
      short += 1
      if jar.id == tax_jar { short_of_tax += 1 }
    }
  }

  if short > 0 { (short, short_of_tax) } else { none }
}

// Each jar that has changed or is `named`, and then the reserve, with what it held and now holds.
pub fn Page.changes_since(self, before: Page, named: [Int?]) -> List<(Int?, Int, Int)> {
  var changes = List<(Int?, Int, Int)>()
  for at, jar in before.jars {
    if named.has(jar.id) or jar.held != @jars[at].held {
      changes.push((jar.id, jar.held, @jars[at].held))
    }
  }

  if named.has(none) or @reserve != before.reserve {
    changes.push((none, before.reserve, @reserve))
  }

  changes
}

// `pages` has only what she has written, and `present` is the position of this month's. `recorded`
// counts her slips.
pub data PlainBudget { pages: List<Page>, present: Int = 0, recorded: Int = 0 }

pub fn PlainBudget.new(pay: Int, rate: Int) -> PlainBudget {
  jars: List<Jar> = [Jar { id: tax_jar, is_protected: true }, Jar { id: spending_jar }]
  PlainBudget { pages: List.filled(1 + pages_ahead, Page { jars, rate, usual_pay: pay }) }
}

// What it shows.

pub fn PlainBudget.so_far(self) -> List<Page> { worked_out(@pages[..@present + 1], @present + 1) }

pub fn PlainBudget.this_month(self) -> Page { @so_far()[@present] }

// This month and those ahead, if everyone pays and she spends as planned.
pub fn PlainBudget.forecast(self) -> List<Page> { worked_out(@pages, @present)[@present..] }

pub data Totals { reserve: Int, tax: Int, bills: Int, everyday: Int, money: Int, available: Int }

pub fn PlainBudget.totals(self) -> Totals {
  so_far = @so_far()
  page = so_far[@present]
  (reserve, tax) = (page.reserve, page.jars[0].held)
  bills = page.jars.filter(jar => jar.due is not none).sum(jar => jar.held)
  everyday = page.jars[1..].filter(jar => jar.due is none).sum(jar => jar.held)
  money = so_far[0].first_reserve
    + opening_tax
    + so_far.sum(it => it.received - it.jars.sum(jar => jar.spent) + it.unexplained)
  available = (money - tax - bills).clamp(0, everyday)
  Totals { reserve, tax, bills, everyday, money, available }
}

// Whether she can draw `pay` in each of the next months and keep her cushion, if everyone pays.
pub fn PlainBudget.lasts(self, pay: Int, month_count: Int, cushion: Int) -> Bool {
  next = @present + 1
  var pages = @pages[..next + month_count].map(page => page)
  for at in next..pages.size { pages[at].typed_pay = pay }
  worked_out(pages, @present)[next..].all(page => page.reserve >= cushion)
}

// The first of the next months in which the jars ask for more than the pay. It has that page's
// position, its pay and how much more they ask for.
pub fn PlainBudget.first_unfilled(self, month_count: Int) -> (Int, Int, Int)? {
  pages = worked_out(@pages, @present)
  for at in @present + 1..=@present + month_count {
    pay = pages[at].typed_pay else pages[at].usual_pay
    asked = pages[at].jars.sum(jar => jar.asked)
    if asked > pay { return (at, pay, asked - pay) }
  }

  none
}

// The pages whose payment it may be, now that more has been received on the one at `at`.
pub fn PlainBudget.pages_to_offer(self, at: Int) -> List<Int> {
  owing = List
    .filled_by(@pages.size, it => it)
    .filter(it => it != at and @pages[it].hoped > @pages[it].received)
  if @pages[at].received > @pages[at].hoped { owing } else { owing.filter(it => it < @present) }
}

// What she can do to it, beyond writing one figure on one page.

pub fn PlainBudget.name_payment(edit self, at: Int, amount: Int, due: Int) {
  for _ in 0..amount {
    if @pages[due].hoped == @pages[due].received { break }
    @pages[due].hoped -= 1
    @pages[at].hoped += 1
  }
}

// A slip is numbered when it first has a day. One with none joins any other that its jar has.
pub fn PlainBudget.add_slip(edit self, at: Int, take slip: Slip) {
  if slip.day > 0 and slip.number == 0 {
    @recorded += 1
    slip.number = @recorded
  }

  edit pile = @pages[at].slips
  if pile.find_where(it => slip.day == 0 and it.day == 0 and it.jar == slip.jar) is some(twin) {
    slip.amount += pile.remove(twin).amount
  }

  pile.push(slip)
}

// `line` counts through the slips as they're listed.
pub fn PlainBudget.take_slip(edit self, at: Int, line: Int) -> Slip {
  @pages[at].slips = @pages[at].sorted_slips()
  @pages[at].slips.remove(line)
}

// Returns false if it's refused.
pub fn PlainBudget.type_spent(edit self, at: Int, id: Int, typed: Int?) -> Bool {
  kept = @pages[at].slips.filter(slip => slip.jar != id or slip.day > 0)
  others = kept.filter(slip => slip.jar == id).sum(slip => slip.amount)
  rest = (typed else others) - others
  if rest < 0 { return false }
  @pages[at].slips = kept
  if rest > 0 { @pages[at].slips.push(Slip { jar: id, amount: rest }) }
  true
}

// Returns false if it's refused.
pub fn PlainBudget.carry(edit self, errand: Errand) -> Bool {
  before = @this_month()
  source = before.jars.first_where(jar => errand.from == jar.id)
  @pages[@present].errands.push(errand)

  // It covers overspending if anyone else then has to give less, or the reserve was in debt.
  tried = @this_month()
  is_cover = (errand.to is none and before.reserve < 0)
    or tried.from_reserve < before.from_reserve
    or before.jars.any(jar => (tried.jar(jar.id)?.lost else 0) < jar.lost)
  is_allowed = 0 < errand.amount <= (source?.held else before.reserve)
    and errand.from != errand.to
    and errand.from != tax_jar
    and not (source?.is_protected == true and is_cover)
  if not is_allowed { _ = @pages[@present].errands.pop() }
  is_allowed
}

pub type Removal = done | has_slip | has_errand

pub fn PlainBudget.remove_jar(edit self, rank: Int) -> Removal {
  (page, id) = (@pages[@present], @pages[@present].jars[rank].id)
  if page.slips.any(slip => slip.jar == id) { return :has_slip }
  if page.errands.any(it => it.from == id or it.to == id) { return :has_errand }
  @from_now_on(it => _ = it.jars.remove(rank))
  :done
}

pub fn PlainBudget.from_now_on(edit self, change: fn(edit Page)) {
  for at in @present..@pages.size { change(edit @pages[at]) }
}

pub fn PlainBudget.set_pay(edit self, first: Int, pay: Int) {
  for at in first..@pages.size { (@pages[at].usual_pay, @pages[at].typed_pay) = (pay, none) }
}

// The last page is never written on, so a new one can be copied from it.
pub fn PlainBudget.turn_page(edit self) {
  @pages.push(@pages[@pages.size - 1])
  @present += 1
}

// Follows a change to an earlier page, where `before` is how the pages were worked out until then.
pub fn PlainBudget.keep_seals(edit self, before: [Page]) {
  for at in 0..@present { @hold_back(at, before[at]) }
}

// A sealed jar gives no more on an earlier page than it did. One that was spared there, and has
// since been unsealed, only gives more for overspending that's new.
fn PlainBudget.hold_back(edit self, at: Int, before: Page) {
  for rank, was in reverse before.jars {
    @pages[at].jars[rank].most = none
    if @pages[@present].jar(was.id)?.is_protected == true {
      @pages[at].jars[rank].most = was.lost
    } else if was.lost < was.sought and was.held > 0 and not was.is_protected {
      sought = worked_out(@pages[..at + 1], at + 1)[at].jars[rank].sought
      @pages[at].jars[rank].most = was.lost + max(0, sought - was.sought)
    }
  }
}
