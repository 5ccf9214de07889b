// Checks the rules against a slow, plain budget that has a page for each month, and moves one cent
// at a time.
import json
import time { Date }
import extra/sortable/moves as sortable
import ./backup
import ./bank
import ./books { Books, Rules }
import ./budget { Budget }
import ./envelopes { Envelope, Goal }
import ./forecast { Gap }
import ./ledger { Statement }
import ./lines { Subject, TypedCell }
import ./money { Signed }
import ./months { Day, MonthOfYear }
import ./moving { Request }
import ./outlook { Outlook }
import ./payments
import ./planning
import ./preview
import ./seals
import ./settings { Settings }
import ./shortfall { Shortfall }
import ./spending { Entry }
import ./today { Today }
import ./warnings

const start = months.of(2027, 1)
const client = 2
const opening_reserve = 600
const opening_tax = 30

// The plain budget has pages for this many months after the present one.
const pages_ahead = 6

type Small = Int where 0 <= it <= 200
type Flow = Int where -100 <= it <= 200
type Balance = Int where -100 <= it <= 1000
type DayOfAnyMonth = Int where 1 <= it <= 28
type Place = Int where 0 <= it <= 5
type Rate = Int where 0 <= it <= 100

// Months from now. The last page is never typed on, so a new one can be copied from it.
type Ago = Int where 0 <= it <= 6
type Ahead = Int where 0 <= it < pages_ahead
type Near = Int where -3 <= it < pages_ahead

// What she does. A place counts through the envelopes as they're ranked at the time, and
// where it may be none, that's the reserve.
type Step =
  | receive(Ago, Small)
  | receive_and_name(Ago, Small, Place)
  | hope(Ahead, Small)
  | spend(Place, Small)
  | record(Ago, DayOfAnyMonth, Place, Flow)
  | change_entry(Ago, Small, Ago, DayOfAnyMonth?, Place, Flow)
  | delete_entry(Ago, Small)
  | type_spent(Ago, Place, Flow)
  | clear_spent(Ago, Place)
  | carry(from: Place?, to: Place?, amount: Small)
  | take_back(Small)
  | check(Ago, Balance?)
  | type_wanted(Near, Place, Small?)
  | type_pay(Near, Small?)
  | add(Small, MonthOfYear?, Bool)
  | change_goal(Place, Small, MonthOfYear?)
  | protect(Place)
  | promote(Place)
  | remove(Place)
  | set_pay(Small)
  | set_future_pay(Small)
  | set_tax(Rate)
  | set_opening(Small)
  | next_month
  | wait(Ago)

// Each correction works every page out again, so a longer history would take minutes.
type Steps = List<Step> where it.size <= 100

// A jar with a `due` month saves `amount` for a yearly bill, and any other wants it every month.
data Jar {
  id: Int,
  amount: Int = 0,
  due: Int? = none,
  is_protected: Bool = false,
  typed: Int? = none,
  // The most that it may give to others, on account of a seal that was set in a later month.
  most: Int? = none,
  // These are filled in as the month is worked out.
  spent: Int = 0,
  asked: Int = 0,
  given: Int = 0,
  held: Int = 0,
  // How many cents of overspending came to it to be covered, and how many of those it gave.
  sought: Int = 0,
  lost: Int = 0,
}

// A receipt in a month's pile. `number` counts them as they're recorded, and one that isn't
// itemized has neither that nor a day.
data Slip { jar: Int, amount: Int, day: Int = 0, number: Int = 0 }

// Money that she carried from one jar to another by hand. None is the reserve.
data Errand { from: Int?, to: Int?, amount: Int }

// The jars go from tax to spending money.
data Page {
  jars: List<Jar>,
  rate: Int,
  usual_pay: Int,
  typed_pay: Int? = none,
  slips: List<Slip> = [],
  errands: List<Errand> = [],
  received: Int = 0,
  hoped: Int = 0,
  bank: Int? = none,
  // Only the first page's is used.
  first_reserve: Int = opening_reserve,
  reserve: Int = 0,
  // How many cents of overspending it covered.
  from_reserve: Int = 0,
  unexplained: Int = 0,
}

fn Page.jar(self, id: Int) -> Jar? { @jars.first_where(jar => jar.id == id) }

// How many months there are from the page at `at` until a bill is due. The first page is January.
fn months_left(at: Int, due: Int) -> Int {
  var left = 0
  while (at + left) % 12 + 1 != due { left += 1 }
  left
}

// What the months that are `done` spent on the jar's next bill, in the five before it's due. That
// goes by the month that it has now, and leaves out any when it was a monthly jar.
fn paid_early(done: [Page], jar: Jar) -> Int {
  due_at = done.size + months_left(done.size, jar.due else return 0)
  var paid = 0
  for at in max(0, due_at - 5)..done.size {
    earlier = done[at].jar(jar.id) else continue
    if earlier.due is not none { paid = max(0, paid + earlier.spent) }
  }

  paid
}

fn asked_by(done: [Page], jar: Jar) -> Int {
  if jar.typed is some(typed) { return typed }
  paydays = 1 + months_left(done.size, jar.due else return jar.amount)
  var each = 0
  while paid_early(done, jar) + jar.held + each * paydays < jar.amount { each += 1 }
  each
}

fn Page.open_after(edit self, done: [Page]) {
  if done.last() is some(last) {
    @reserve = last.reserve + last.jars.filter(jar => @jar(jar.id) is none).sum(jar => jar.held)
    for edit jar in @jars { jar.held = last.jar(jar.id)?.held else 0 }
  } else {
    (@reserve, @jars[0].held) = (@first_reserve, opening_tax)
  }

  for edit jar in @jars { jar.asked = asked_by(done, jar) }
}

fn Page.close(edit self, income: Int) {
  var tax = 0
  while tax * 100 < income * @rate { tax += 1 }
  @jars[0].held += tax
  @reserve += income - tax

  for _ in 0..(@typed_pay else @usual_pay) {
    if @reserve <= 0 { break }
    var at = 1
    while at < @jars.size - 1 and @jars[at].given == @jars[at].asked { at += 1 }
    @jars[at].given += 1
    @jars[at].held += 1
    @reserve -= 1
  }

  for errand in copy @errands {
    for _ in 0..errand.amount {
      @drop_in(errand.from, -1)
      @drop_in(errand.to, 1)
    }
  }

  for edit jar in @jars {
    jar.spent = @slips.filter(slip => slip.jar == jar.id).sum(slip => slip.amount)
    jar.held -= jar.spent
  }

  for at in 0..@jars.size {
    while @jars[at].held < 0 { @find_a_cent(at) }
  }

  // Last of all, she counts her money against the bank's.
  balance = @bank else return
  last = @jars.size - 1
  @unexplained = balance - @reserve - @jars.sum(jar => jar.held)
  for _ in 0..@unexplained { @reserve += 1 }
  for _ in @unexplained..0 {
    if @jars[last].held > 0 { @jars[last].held -= 1 } else { @reserve -= 1 }
  }
}

fn Page.drop_in(edit self, id: Int?, cents: Int) {
  if id is none { @reserve += cents }
  for edit jar in @jars {
    if id == jar.id { jar.held += cents }
  }
}

fn Page.find_a_cent(edit self, needy: Int) {
  @jars[needy].held += 1
  for at in reverse needy + 1..@jars.size {
    edit jar = @jars[at]
    jar.sought += 1
    if jar.held > 0 and not jar.is_protected and jar.most != jar.lost {
      (jar.held, jar.lost) = (jar.held - 1, jar.lost + 1)
      return
    }
  }

  (@reserve, @from_reserve) = (@reserve - 1, @from_reserve + 1)
}

// A forecast spends each month's own money, and a bill in its month, as far as the jar goes.
fn Page.spend_as_planned(edit self, done: [Page]) {
  last = @jars.size - 1
  for at, edit jar in @jars {
    var to_spend = (if at == last { jar.given } else { jar.asked }) - max(0, jar.spent)
    if jar.due is some(due) {
      to_spend = if months_left(done.size, due) == 0 {
        jar.amount - max(0, paid_early(done, jar) + jar.spent)
      } else {
        0
      }
    }

    while to_spend > 0 and jar.held > 0 {
      (to_spend, jar.spent, jar.held) = (to_spend - 1, jar.spent + 1, jar.held - 1)
    }
  }
}

// Works the pages out. From `first_hoped` on, everyone pays and she spends as planned.
fn worked_out(pages: [Page], first_hoped: Int) -> List<Page> {
  var done = List<Page>()
  for at, blank in pages {
    var page = copy blank
    page.open_after(done)
    page.close(if at < first_hoped { page.received } else { max(page.received, page.hoped) })
    if at >= first_hoped { page.spend_as_planned(done) }
    done.push(page)
  }

  done
}

// `present` is the position of this month's page.
data Both { real: Budget, pages: List<Page>, present: Int = 0, recorded: Int = 0 }

fn Both.seen(self) -> Outlook { outlook.of(@real, start + @present) }

fn Both.today(self) -> Date {
  months.date(start + @present, 28) else panic("every month has one")
}

fn Both.entry(self, ago: Ago, day: Day, place: Place, amount: Flow) -> Entry {
  at = max(0, @present - ago)
  jars = @pages[at].jars
  Entry { envelope: jars[place % jars.size].id, month: start + at, day, amount }
}

fn Both.so_far(self) -> List<Page> { worked_out(@pages[..@present + 1], @present + 1) }

fn Both.save_cell(edit self, subject: Subject, at: Int, amount: Int?) {
  lines.save_cell(edit @real, TypedCell { subject, month: start + at, amount })
}

fn Both.change_pages(edit self, first: Int, change: fn(edit Page)) {
  for at in first..@pages.size { change(edit @pages[at]) }
}

fn goal_of(amount: Small, due: MonthOfYear?) -> Goal {
  if due is some(month) { :yearly(amount, month) } else { :monthly(amount) }
}

fn Both.take_step(edit self, step: Step) {
  if step is :next_month | :wait(_) { return @make_change(step) }
  books = @real.books
  pages = if reaches_back(step) { @so_far() } else { List<Page>() }
  @make_change(step)
  seals.keep(edit @real.books, books, start + @present)
  if reaches_back(step) {
    for at in 0..@present { @hold_back(at, pages[at]) }
  }
}

fn reaches_back(step: Step) -> Bool {
  match step {
    :receive(ago, _) | :receive_and_name(ago, _, _) | :type_spent(ago, _, _) => ago > 0
    :record(ago, _, _, _) | :clear_spent(ago, _) | :delete_entry(ago, _) => ago > 0
    :check(ago, _) => ago > 0
    :change_entry(from, _, to, _, _, _) => from > 0 or to > 0
    :type_wanted(near, _, _) | :type_pay(near, _) => near < 0
    else => step is :set_opening(_)
  }
}

// A sealed jar gives no more on an earlier page than it did. One that was spared there, and has
// since been unsealed, only gives more for overspending that's new.
fn Both.hold_back(edit self, at: Int, before: Page) {
  for rank, was in reverse before.jars {
    @pages[at].jars[rank].most = none
    if @pages[@present].jar(was.id)?.is_protected == true {
      @pages[at].jars[rank].most = was.lost
    } else if was.lost < was.sought and was.held > 0 and not was.is_protected {
      sought = worked_out(@pages[..at + 1], at + 1)[at].jars[rank].sought
      @pages[at].jars[rank].most = was.lost + max(0, sought - was.sought)
    }
  }
}

// She types more on the page at `at`, and says that it was one of the payments that she's offered.
fn Both.name_payment(edit self, at: Int, amount: Small, place: Place) {
  @pages[at].received += amount
  typed = TypedCell { subject: :received(client), month: start + at, amount: @pages[at].received }
  rise = payments.rise_of(@real, typed) else panic("it has gone up")
  lines.save_cell(edit @real, typed)

  owing = List
    .filled_by(@pages.size, it => it)
    .filter(it => it != at and @pages[it].hoped > @pages[it].received)
  offered = if @pages[at].received > @pages[at].hoped {
    owing
  } else {
    owing.filter(it => it < @present)
  }

  expect payments.months_to_offer(@real, start + @present, rise).map(it => it - start) == offered
  if offered.is_empty() { return }

  due = offered[place % offered.size]
  payments.match_up(edit @real, rise, start + due)
  for _ in 0..amount {
    if @pages[due].hoped == @pages[due].received { break }
    @pages[due].hoped -= 1
    @pages[at].hoped += 1
  }
}

// The latest first, as they're listed.
fn Page.sorted_slips(self) -> List<Slip> {
  @slips.sorted_by(slip => (slip.day, slip.number, -slip.jar)).reversed()
}

// Takes a slip out of a page's pile, and finds the entry that's listed in its place.
fn Both.take_slip(edit self, at: Int, nth: Small) -> (Entry, Slip)? {
  @pages[at].slips = @pages[at].sorted_slips()
  if @pages[at].slips.is_empty() { return none }
  line = nth % @pages[at].slips.size
  (spending.listed(@real.books, start + at)[line], @pages[at].slips.remove(line))
}

// With no `day`, it keeps its date or goes on having none.
fn Both.change_entry(
  edit self,
  shown: Entry,
  take slip: Slip,
  ago: Ago,
  day: DayOfAnyMonth?,
  place: Place,
  amount: Flow,
) {
  var typed = Entry { ..@entry(ago, 1, place, amount), id: shown.id, day: shown.day }
  if day is some(it) { typed.day = it }
  if typed.day is none { typed.amount = amount.abs() + 1 }
  spending.save(edit @real, @today(), shown, typed)

  if slip.day == 0 and day is not none {
    @recorded += 1
    slip.number = @recorded
  }

  (slip.jar, slip.day, slip.amount) = (typed.envelope, typed.day else 0, typed.amount)
  edit pile = @pages[typed.month - start].slips
  if pile.find_where(it => slip.day == 0 and it.day == 0 and it.jar == slip.jar) is some(twin) {
    slip.amount += pile.remove(twin).amount
  }

  pile.push(slip)
}

fn Both.type_spent(edit self, at: Int, place: Place, typed: Int?) {
  id = @pages[at].jars[place % @pages[at].jars.size].id
  kept = @pages[at].slips.filter(slip => slip.jar != id or slip.day > 0)
  others = kept.filter(slip => slip.jar == id).sum(slip => slip.amount)
  rest = (typed else others) - others
  if rest < 0 {
    expect @save_cell(:spent(id), at, typed) fails :below_entries(_, _, _)
    return
  }

  @save_cell(:spent(id), at, typed)
  @pages[at].slips = kept
  if rest > 0 { @pages[at].slips.push(Slip { jar: id, amount: rest }) }
}

fn Both.request(self, from: Place?, to: Place?, amount: Small) -> Request {
  ids = @pages[@present].jars.map(jar => jar.id)
  Request { from: from.map(it => ids[it % ids.size]), to: to.map(it => ids[it % ids.size]), amount }
}

// Returns false if it's refused.
fn Both.carry(edit self, request: Request) -> Bool {
  (now, before) = (start + @present, @so_far()[@present])
  source = before.jars.first_where(jar => request.from == jar.id)
  @pages[@present].errands.push(Errand {
    from: request.from,
    to: request.to,
    amount: request.amount,
  })

  // It covers overspending if anyone else then has to give less, or the reserve was in debt.
  tried = @so_far()[@present]
  is_cover = (request.to is none and before.reserve < 0)
    or tried.from_reserve < before.from_reserve
    or before.jars.any(jar => (tried.jar(jar.id)?.lost else 0) < jar.lost)
  is_allowed = 0 < request.amount <= (source?.held else before.reserve)
    and request.from != request.to
    and request.from != envelopes.tax.id
    and not (source?.is_protected == true and is_cover)
  if is_allowed {
    moving.make(edit @real, now, request)
  } else {
    _ = @pages[@present].errands.pop()
    expect moving.make(edit @real, now, request) fails _
  }

  is_allowed
}

fn Both.make_change(edit self, step: Step) {
  (present, now, count) = (@present, start + @present, @pages[@present].jars.size)
  match step {
    :receive(ago, amount) => {
      at = max(0, present - ago)
      @pages[at].received += amount
      @save_cell(:received(client), at, @pages[at].received)
    }
    :receive_and_name(ago, amount, place) => if amount > 0 {
      @name_payment(max(0, present - ago), amount, place)
    }
    :hope(ahead, amount) => {
      @save_cell(:expected(client), present + ahead, amount)
      @pages[present + ahead].hoped = amount
    }
    :spend(place, amount) => @make_change(:record(0, 28, place, amount))
    :record(ago, day, place, amount) => {
      typed = @entry(ago, day, place, amount)
      spending.add_new(edit @real, @today(), typed)
      @recorded += 1
      @pages[typed.month - start].slips.push(Slip {
        jar: typed.envelope,
        amount,
        day,
        number: @recorded,
      })
    }
    :change_entry(from, nth, to, day, place, amount) => {
      (shown, slip) = @take_slip(max(0, present - from), nth) else return
      @change_entry(shown, slip, if day is none { from } else { to }, day, place, amount)
    }
    :delete_entry(ago, nth) => {
      (shown, _) = @take_slip(max(0, present - ago), nth) else return
      spending.delete(edit @real.books, shown)
    }
    :type_spent(ago, place, amount) => @type_spent(max(0, present - ago), place, amount)
    :clear_spent(ago, place) => @type_spent(max(0, present - ago), place, none)
    :carry(from, to, amount) => _ = @carry(@request(from, to, amount))
    :take_back(nth) => if not @pages[present].errands.is_empty() {
      line = nth % @pages[present].errands.size
      moving.delete(edit @real.books, now, @real.books.in_month(now).moves[line].id)
      _ = @pages[present].errands.remove(line)
    }
    :check(ago, balance) => {
      at = max(0, present - ago)
      given = balance.map(it => Signed(it))
      if at == present {
        expect bank.set_balance(edit @real.books, now, now, given) fails :month_not_over
      } else {
        bank.set_balance(edit @real.books, now, start + at, given)
        @pages[at].bank = balance.map(it => Int(it))
      }
    }
    :type_wanted(near, place, amount) => {
      at = max(0, present + near)
      if place >= @pages[at].jars.size - 2 { return }
      @save_cell(:wanted(@pages[at].jars[place + 1].id), at, amount)
      @pages[at].jars[place + 1].typed = amount.map(it => Int(it))
    }
    :type_pay(near, amount) => {
      at = max(0, present + near)
      @save_cell(:pay, at, amount)
      @pages[at].typed_pay = amount.map(it => Int(it))
    }
    :add(amount, due, is_protected) => {
      jar = Jar { id: @real.next_id, amount, due: due.map(it => Int(it)), is_protected }
      @change_pages(present, page => page.jars.insert(count - 1, jar))
      envelope = Envelope { id: 0, name: "", goal: goal_of(amount, due), is_protected }
      planning.add_envelope(edit @real, now, envelope)
    }
    :change_goal(place, amount, due) => if place < count - 2 {
      shown = @real.books.rules_in(now).envelopes[place]
      changed = Envelope { ..shown, goal: goal_of(amount, due) }
      planning.update_envelope(edit @real.books, now, shown, changed)
      @change_pages(present, page => {
        page.jars[place + 1] = Jar { ..page.jars[place + 1], amount, due: due.map(it => Int(it)) }
      })
    }
    :protect(place) => if place < count - 2 {
      is_protected = not @pages[present].jars[place + 1].is_protected
      shown = @real.books.rules_in(now).envelopes[place]
      planning.update_envelope(edit @real.books, now, shown, Envelope { ..shown, is_protected })
      @change_pages(present, page => page.jars[place + 1].is_protected = is_protected)
    }
    :promote(place) => if 1 <= place < count - 2 {
      ids = @real.books.rules_in(now).envelopes.map(it => it.id)
      drag = sortable.plan([ids], ids[place], sortable.Place { list: 0, index: place - 1 })
        else panic("it's in the list")
      planning.reorder_envelope(edit @real.books, now, drag)
      @change_pages(present, page => page.jars.swap(place, place + 1))
    }
    :remove(place) => if place < count - 2 {
      jar = @pages[present].jars[place + 1]
      if @pages[present].slips.any(slip => slip.jar == jar.id) {
        expect planning.remove_envelope(edit @real.books, now, jar.id) fails :has_spending
      } else if @pages[present].errands.any(it => it.from == jar.id or it.to == jar.id) {
        expect planning.remove_envelope(edit @real.books, now, jar.id) fails :has_move
      } else {
        planning.remove_envelope(edit @real.books, now, jar.id)
        @change_pages(present, page => _ = page.jars.remove(place + 1))
      }
    }
    :set_pay(pay) => {
      planning.set_pay(edit @real.books, now, pay)
      @change_pages(present, page => (page.usual_pay, page.typed_pay) = (pay, none))
    }
    :set_future_pay(pay) => {
      planning.set_future_pay(edit @real.books, now, pay)
      @change_pages(present + 1, page => (page.usual_pay, page.typed_pay) = (pay, none))
    }
    :set_tax(rate) => {
      chosen = Settings { ..settings.of(@real, now), tax_rate: rate }
      settings.apply(edit @real, now, chosen)
      @change_pages(present, page => page.rate = rate)
    }
    :set_opening(amount) => {
      settings.apply(edit @real, now, Settings {
        ..settings.of(@real, now),
        opening_reserve: amount,
      })

      @pages[0].first_reserve = amount
    }
    :next_month => {
      @pages.push(@pages[@pages.size - 1])
      @present += 1
    }
    :wait(month_count) => for _ in 0..month_count { @take_step(:next_month) }
  }
}

fn after(steps: [Step]) -> Both {
  rules = Rules { pay: 150, tax_rate: 25, envelopes: [] }
  var real = Budget {
    books: Books { start, opening_reserve, opening_tax, rules },
    horizon: 4,
    cushion: 20,
  }

  real.add_client("Harbor")
  jars: List<Jar> = [
    Jar { id: envelopes.tax.id, is_protected: true },
    Jar { id: envelopes.spare.id },
  ]
  var both = Both {
    real,
    pages: List.filled(1 + pages_ahead, Page { jars, rate: 25, usual_pay: 150 }),
  }

  first_steps = [
    Step.add(50, none, false), :add(190, 7, false), :add(40, none, true), :add(30, none, false),
  ]
  for step in first_steps { both.take_step(step) }
  for step in steps { both.take_step(step) }
  both
}

// The reserve, and then each envelope's id, what it asked for and what it has left.
type Figures = (Int, List<(Int, Int, Int)>)

fn real_figures(statement: Statement) -> Figures {
  closing = statement.closing
  (closing.reserve, closing.pots.map(pot => (pot.envelope.id, pot.wanted, pot.balance)))
}

fn plain_figures(page: Page) -> Figures {
  (page.reserve, page.jars.map(jar => (jar.id, jar.asked, jar.held)))
}

// The list has the page's slips in order, and each Spent figure is what its own come to.
fn expect_same_list(books: Books, statement: Statement, page: Page) {
  month = statement.sheet.month
  expect spending.listed(books, month).map(it => (it.envelope, Int(it.amount), Int(it.day else 0)))
    == page.sorted_slips().map(slip => (slip.jar, slip.amount, slip.day))
  for pot in statement.closing.pots {
    expect pot.spent == spending.total(spending.listed(books, month, only: pot.envelope.id))
  }
}

fn expect_same_books(both: Both) {
  (seen, so_far) = (both.seen(), both.so_far())
  expect seen.actual.map(real_figures) == so_far.map(plain_figures)
  expect seen.actual.map(it => it.unexplained) == so_far.map(it => it.unexplained)

  page = so_far[both.present]
  (reserve, tax) = (page.reserve, page.jars[0].held)
  bills = page.jars.filter(jar => jar.due is not none).sum(jar => jar.held)
  everyday = page.jars[1..].filter(jar => jar.due is none).sum(jar => jar.held)
  money = so_far[0].first_reserve
    + opening_tax
    + so_far.sum(it => it.received - it.jars.sum(jar => jar.spent) + it.unexplained)
  available = (money - tax - bills).clamp(0, everyday)
  expect seen.today == Today { reserve, tax, bills, everyday, money, available }

  for at, it in both.pages {
    expect both.real.expected_from(start + at, client) == it.hoped
  }

  for at, statement in seen.actual { expect_same_list(both.real.books, statement, so_far[at]) }
  expect ([seen.month_end] + seen.coming[..pages_ahead]).map(real_figures)
    == worked_out(both.pages, both.present)[both.present..].map(plain_figures)
}

test "every month's balances and the forecast are the plain budget's" (steps: Steps) {
  expect_same_books(after(steps))
}

test "the balances are the plain budget's whichever month a bill is due in, and whenever she pays part" {
  for due in 1..=12 {
    for paid_at in 0..14 {
      var both = after([:set_pay(100), :change_goal(0, 190, due)])
      for at in 0..14 {
        both.take_step(:receive(0, 150))
        if at == paid_at { both.take_step(:spend(1, 60)) }
        both.take_step(:next_month)
      }

      expect_same_books(both)
    }
  }
}

// Each month she may give one envelope another month or none, and spend from it or get a refund.
type Year = List<(MonthOfYear?, Flow)> where it.size <= 14

test "the balances are the plain budget's however a bill's month changes, and earlier months stay" (
  year: Year,
) {
  var both = after([:set_pay(100)])
  for (due, spent) in year {
    before = both.seen().actual[..both.present].map(real_figures)
    both.take_step(:change_goal(0, 190, due))
    expect both.seen().actual[..both.present].map(real_figures) == before
    for step in [Step.receive(0, 150), :record(0, 1, 1, spent)] { both.take_step(step) }
    expect_same_books(both)
    both.take_step(:next_month)
  }
}

test "a bill that's paid in full takes nothing more until its month is over, whichever it had before" {
  for was_due in 1..=12 {
    for months_early in 1..=5 {
      for wait in 1..=months_early {
        // She pays in January, and corrects the month `wait` months later.
        seen = after([
          :change_goal(0, 190, was_due),
          :spend(1, 190),
          :wait(wait),
          :change_goal(0, 190, 1 + months_early),
        ]).seen()
        for statement in [seen.month_end] + seen.coming[..months_early - wait] {
          pot = statement.closing.pots[1]
          expect (pot.wanted, pot.added, pot.spent) == (0, 0, 0)
        }

        expect seen.coming[months_early - wait].closing.pots[1].wanted > 0
      }
    }
  }
}

// Few of all the steps bear on a seal, so these are drawn by themselves.
type Correction =
  | seal(Place)
  | type_spent(Ago, Place, Small)
  | entry(Ago, Place, Flow)
  | change_entry(Ago, Small, Ago, Place, Flow)
  | delete(Ago, Small)
  | carry(Place?, Place?, Small)
  | take_back(Small)
  | bank(Ago, Balance?)
  | pay(Ago, Small)
  | opening(Small)
  | next_month

type Corrections = List<Correction> where it.size <= 100

fn step_of(correction: Correction) -> Step {
  match correction {
    :seal(place) => :protect(place % 4)
    :type_spent(ago, place, amount) => :type_spent(ago % 3, place, amount)
    :entry(ago, place, amount) => :record(ago % 3, 1, place, amount)
    :change_entry(from, nth, to, place, amount) =>
      :change_entry(from % 3, nth, to % 3, 1, place, amount)
    :delete(ago, nth) => :delete_entry(ago % 3, nth)
    :carry(from, to, amount) => :carry(from, to, amount % 60)
    :take_back(nth) => :take_back(nth)
    :bank(ago, balance) => :check(ago % 3, balance)
    :pay(ago, amount) => :type_pay(-(ago % 3), amount)
    :opening(amount) => :set_opening(amount)
    :next_month => :next_month
  }
}

// What an envelope gave to cover overspending in each month so far.
fn losses(seen: Outlook, id: Int) -> List<Int> {
  seen.actual.map(it => it.closing.pots.sum(pot => if pot.envelope.id == id {
    max(0, -pot.net_raids)
  } else {
    0
  }))
}

test "nothing that she types takes another cent from a sealed envelope, and a seal changes no past month" (
  corrections: Corrections,
) {
  var both = after([:wait(2), :protect(3)])
  for correction in corrections {
    before = both.seen()
    both.take_step(step_of(correction))
    seen = both.seen()
    for envelope in both.real.books.rules_in(before.now).envelopes.filter(it => it.is_protected) {
      lost = losses(seen, envelope.id)
      for at, most in losses(before, envelope.id) { expect lost[at] <= most }
    }

    if correction is :seal(_) {
      expect seen.actual[..both.present].map(real_figures)
        == before.actual[..both.present].map(real_figures)
    }

    expect_same_books(both)
  }

  expect backup.read(json.encode(both.real)) == both.real
}

// Whether the plain budget can draw `pay` in each of the next months, if everyone pays.
fn lasts(both: Both, pay: Int, month_count: Int) -> Bool {
  next = both.present + 1
  var pages = both.pages[..next + month_count].map(page => page)
  for at in next..pages.size { pages[at].typed_pay = pay }
  worked_out(pages, both.present)[next..].all(page => page.reserve >= both.real.cushion)
}

test "the steady pay lasts in the plain budget, and a cent more first fails in the month named" (
  steps: Steps,
) {
  both = after(steps)
  steady = both.seen().steady
  expect lasts(both, steady.pay, both.real.horizon) == not steady.is_short
  expect lasts(both, steady.pay + 1, steady.limit)
    and not lasts(both, steady.pay + 1, steady.limit + 1)
}

test "taking any pay from next month leaves today as it was" (steps: Steps, pay: Small) {
  var both = after(steps)
  before = both.seen().today
  both.take_step(:set_future_pay(pay))
  expect both.seen().today == before
}

test "taking the steady pay doesn't move it, and only a cent more brings a warning" (steps: Steps) {
  var both = after(steps)
  steady = both.seen().steady
  for more in 0..=1 {
    planning.set_future_pay(edit both.real.books, start + both.present, steady.pay + more)
    seen = both.seen()
    expect seen.steady == steady
    expect warnings.of(seen, both.real.cushion)
        .any(it => it is :pay_runs_out(_) | :pay_uses_cushion(_))
      == (steady.is_short or more > 0)
  }
}

test "the preview of an entry shows what it then does to each balance" (
  steps: Steps,
  ago: Ago,
  place: Place,
  amount: Flow,
) {
  var both = after(steps)
  before = both.so_far()[both.present]
  typed = both.entry(ago, 1, place, amount)
  (id, promised) = (typed.envelope, preview.of_entry(both.real, both.today(), none, typed))

  both.take_step(:record(ago, 1, place, amount))
  expect promised.effects.map(it => (it.id, it.before, it.after))
    == changes_between(before, both.so_far()[both.present], [id])
}

fn changes_between(before: Page, page: Page, named: [Int?]) -> List<(Int?, Int, Int)> {
  var changes = List<(Int?, Int, Int)>()
  for at, jar in before.jars {
    if named.has(jar.id) or jar.held != page.jars[at].held {
      changes.push((jar.id, jar.held, page.jars[at].held))
    }
  }

  if named.has(none) or page.reserve != before.reserve {
    changes.push((none, before.reserve, page.reserve))
  }

  changes
}

// What no move may change: the earlier months, her money in all, and this month's pay, filling and
// spending.
fn expect_only_moved(before: Outlook, seen: Outlook) {
  (was, it) = (before.this_month(), seen.this_month())
  expect seen.actual[..seen.actual.size - 1] == before.actual[..before.actual.size - 1]
  expect seen.today.money == before.today.money and (it.pay, it.tax) == (was.pay, was.tax)
  expect it.closing.pots.map(pot => (pot.added, pot.spent))
    == was.closing.pots.map(pot => (pot.added, pot.spent))
}

test "a move between any two places does what its preview showed, and nothing else" (
  corrections: Corrections,
  place: Place,
  spent: Small,
  amount: Small,
) {
  base = after([Step.wait(2)] + corrections.map(step_of) + [Step.spend(place, spent)])
  (now, before, seen) = (start + base.present, base.so_far()[base.present], base.seen())
  places: List<Place?> = [none, 0, 1, 2, 3, 4, 5]
  for from in places {
    for to in places {
      var both = copy base
      request = both.request(from, to, amount % 60)
      if not both.carry(request) {
        expect preview.of_move(base.real, now, request) fails _
        continue
      }

      (promised, page) = (preview.of_move(base.real, now, request), both.so_far()[both.present])
      expect promised.effects.map(it => (it.id, it.before, it.after))
        == changes_between(before, page, [request.from, request.to])
      expect promised.shortfall == lacking(page)
      expect_only_moved(seen, both.seen())
    }
  }
}

// The first month of her plan in which the jars ask for more than the pay.
fn plain_gap(both: Both) -> Gap? {
  pages = worked_out(both.pages, both.present)
  for at in both.present + 1..=both.present + both.real.horizon {
    (pay, asked) =
      (pages[at].typed_pay else pages[at].usual_pay, pages[at].jars.sum(jar => jar.asked))
    if asked > pay { return Gap { month: start + at, pay, missing: asked - pay } }
  }

  none
}

fn gap_told(both: Both) -> Gap? {
  for warning in warnings.of(both.seen(), both.real.cushion) {
    if warning is :pay_will_be_too_low(gap) { return gap }
  }

  none
}

test "she's told the first month in which a pay can't fill her envelopes" (
  steps: Steps,
  pay: Small,
) {
  var both = after(steps)
  expect gap_told(both) == plain_gap(both)
  tried = both.seen().gap_at(pay)
  both.take_step(:set_future_pay(pay))
  expect gap_told(both) == plain_gap(both) and tried == plain_gap(both)
}

// Puts all her money back in the sealed jars, with tax first, and counts what they then lack.
fn lacking(page: Page) -> Shortfall? {
  var left = page.reserve + page.jars.sum(jar => jar.held), short = Shortfall { amount: 0, tax: 0 }
  for jar in page.jars.filter(it => it.is_protected) {
    for _ in 0..jar.held {
      left -= 1
      if left >= 0 { continue }
      short.amount += 1
      if jar.id == envelopes.tax.id { short.tax += 1 }
    }
  }

  if short.amount > 0 { short } else { none }
}

fn shortfall_told(both: Both) -> Shortfall? {
  for warning in warnings.of(both.seen(), both.real.cushion) {
    if warning is :money_missing(short) { return short }
  }

  none
}

test "she's told just how much tax and protected money isn't there" (
  steps: Steps,
  opening: Small,
  place: Place,
  amount: Small,
) {
  var both = after([Step.set_opening(opening), :receive(0, 200)] + steps)
  for _ in 0..3 {
    promised = preview.of_entry(both.real, both.today(), none, both.entry(0, 28, place, amount))
    both.take_step(:spend(place, amount))
    expect shortfall_told(both) == lacking(both.so_far()[both.present])
    expect promised.shortfall == shortfall_told(both)
  }
}

test "a lower starting reserve leaves a sealed envelope the cent that it had" {
  expect_same_books(after([:spend(0, 31), :next_month, :protect(0), :set_opening(1)]))
  expect_same_books(after([
    :wait(2), :protect(3), :type_spent(0, 0, 31), :next_month, :protect(1), :set_opening(51),
  ]))
}

test "two cents that are missing are pointed out, and so is a bill that has fallen behind" {
  spent = after([:set_opening(0), :receive(0, 200), :spend(0, 64), :spend(0, 64), :spend(0, 64)])
  expect shortfall_told(spent) == Shortfall { amount: 2, tax: 0 }
  expect gap_told(after([:next_month])) == Gap { month: start + 5, pay: 150, missing: 11 }
}

// Loading refuses repeated ids, so this also shows that her changes never make any.
test "whatever she does, the budget that's saved can be loaded again" (steps: Steps) {
  real = after(steps).real
  expect backup.read(json.encode(real)) == real
}
