// Checks the rules against a slow, plain budget that moves one cent at a time.
import ./books { Books, Rules }
import ./budget { Budget }
import ./envelopes { Envelope }
import ./lines { Entry }
import ./months
import ./outlook
import ./planning

const start = months.of(2027, 1)
const client = 2

type Small = Int where 0 <= it <= 200
type Place = Int where 0 <= it <= 5
type Rate = Int where 0 <= it <= 100

// What she does. A place counts through the envelopes as they're ranked at the time.
type Step =
  | receive(Small)
  | hope(Place, Small)
  | spend(Place, Small)
  | add(Small, Bool)
  | protect(Place)
  | promote(Place)
  | remove(Place)
  | set_pay(Small)
  | set_tax(Rate)
  | next_month

data Jar { id: Int, wants: Int = 0, is_protected: Bool = false, held: Int = 0, spent: Int = 0 }

// `reserve` and each jar's `held` are as the month began. The jars go from tax to spending money.
data Model { reserve: Int, jars: List<Jar>, income: Int = 0, pay: Int, rate: Int }

fn Model.closed(self) -> Model {
  var it = copy self
  var tax = 0
  while tax * 100 < it.income * it.rate { tax += 1 }
  it.jars[0].held += tax
  it.reserve += it.income - tax
  it.income = 0

  var given = List.filled(it.jars.size, 0)
  for _ in 0..it.pay {
    if it.reserve <= 0 { break }
    var at = 1
    while at < it.jars.size - 1 and given[at] == it.jars[at].wants { at += 1 }
    given[at] += 1
    it.jars[at].held += 1
    it.reserve -= 1
  }

  for edit jar in it.jars { (jar.held, jar.spent) = (jar.held - jar.spent, 0) }
  for at in 0..it.jars.size {
    while it.jars[at].held < 0 { it.find_a_cent(at) }
  }

  it
}

fn Model.find_a_cent(edit self, needy: Int) {
  lender = @jars.find_last_where(jar => jar.held > 0 and not jar.is_protected) else 0
  if lender > needy { @jars[lender].held -= 1 } else { @reserve -= 1 }
  @jars[needy].held += 1
}

data Both { real: Budget, model: Model, now: Int }

fn Both.take_step(edit self, step: Step) {
  (now, count) = (@now, @model.jars.size)
  match step {
    :receive(amount) => {
      total = @real.received(now, client) + amount
      lines.enter(edit @real, Entry { subject: :received(client), month: now, amount: total })
      @model.income += amount
    }
    :hope(ahead, amount) => @real.set_expected(now + ahead, client, amount)
    :spend(place, amount) => {
      planning.spend(edit @real.books, now, @model.jars[place % count].id, amount)
      @model.jars[place % count].spent += amount
    }
    :add(wants, is_protected) => {
      @model.jars.insert(count - 1, Jar { id: @real.next_id, wants, is_protected })
      planning.add_envelope(edit @real, now, Envelope {
        id: 0,
        name: "",
        goal: :monthly(wants),
        is_protected,
      })
    }
    :protect(place) => if place < count - 2 {
      was = @real.books.rules.envelopes[place]
      planning.update_envelope(edit @real.books, now, Envelope {
        ..was,
        is_protected: not was.is_protected,
      })

      @model.jars[place + 1].is_protected = not @model.jars[place + 1].is_protected
    }
    :promote(place) => if 1 <= place < count - 2 {
      planning.change_envelopes(edit @real.books, now, ranked => ranked.swap(place - 1, place))
      @model.jars.swap(place, place + 1)
    }
    :remove(place) => if place < count - 2 and @model.jars[place + 1].spent == 0 {
      jar = @model.jars.remove(place + 1)
      @model.reserve += jar.held
      planning.remove_envelope(edit @real.books, now, jar.id)
    }
    :set_pay(pay) => {
      planning.set_pay(edit @real.books, now, pay)
      @model.pay = pay
    }
    :set_tax(rate) => {
      @real.books.set_rules(now, Rules { ..@real.books.rules, tax_rate: rate })
      @model.rate = rate
    }
    :next_month => (@model, @now) = (@model.closed(), now + 1)
  }
}

fn after(steps: [Step]) -> Both {
  rules = Rules { pay: 150, tax_rate: 25, envelopes: [] }
  var real = Budget { books: Books { start, opening_reserve: 600, rules }, horizon: 4, cushion: 20 }
  real.add_client("Harbor")
  jars: List<Jar> = [
    Jar { id: envelopes.tax.id, is_protected: true },
    Jar { id: envelopes.spare.id },
  ]
  var both = Both { real, model: Model { reserve: 600, jars, pay: 150, rate: 25 }, now: start }
  for step in [Step.add(50, false), :add(40, true), :add(30, false)] { both.take_step(step) }
  for step in steps { both.take_step(step) }
  both
}

test "today's balances are the plain budget's" (steps: List<Step>) {
  both = after(steps)
  (real, model) = (outlook.of(both.real, both.now).this_month().closing, both.model.closed())
  expect real.reserve == model.reserve
  expect real.pots.map(pot => (pot.envelope.id, pot.balance))
    == model.jars.map(jar => (jar.id, jar.held))
}

// Whether the plain budget can draw `pay` in each of the next months, if everyone pays.
fn lasts(both: Both, pay: Int, month_count: Int) -> Bool {
  var model = copy both.model
  model.income = max(model.income, both.real.expected_from(both.now, client))
  model = model.closed()
  model.pay = pay
  for ahead in 1..=month_count {
    model.income = both.real.expected_from(both.now + ahead, client)
    model = model.closed()
    if model.reserve < both.real.cushion { return false }
  }

  true
}

test "the steady pay lasts in the plain budget, and a cent more first fails in the month named" (
  steps: List<Step>,
) {
  both = after(steps)
  steady = outlook.of(both.real, both.now).steady
  expect lasts(both, steady.pay, both.real.horizon) == not steady.is_short
  expect lasts(both, steady.pay + 1, steady.limit)
    and not lasts(both, steady.pay + 1, steady.limit + 1)
}

test "taking any pay from next month leaves today as it was" (steps: List<Step>, pay: Small) {
  var both = after(steps)
  before = outlook.of(both.real, both.now).today
  planning.set_future_pay(edit both.real.books, both.now, pay)
  expect outlook.of(both.real, both.now).today == before
}
