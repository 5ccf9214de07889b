// The steady pay beside its chart, with a slider for trying another pay.
import ../rules/forecast { Gap }
import ../rules/money { Cents }
import ../rules/planning
import ../show
import ../state
import ./pay_answer { GapNote, PayAnswer }
import ./reserve_chart { ReserveChart }

const slider_step = 10_00

pub view PayPlanner() {
  // The chart follows the steady pay until she tries another.
  var tried: Cents? = none

  live highest = min(state.seen.steady.pay, money.max_amount)
  live pay: Cents = @tried else @highest
  live gap = state.seen.gap_at(@pay)
  live current = state.saved.books.rules.pay
  live is_hers = state.seen.coming.all(statement => statement.sheet.pay == @pay)
  live slider_end = max(@highest * 3 / 2, @current).clamp(1000_00, money.max_amount)

  fn adopt() {
    chosen = @pay
    state.change((budget, now) => planning.set_future_pay(edit budget.books, now, chosen))
  }

  <section class="sheet planner">
    <PayAnswer gap={if @pay == state.seen.steady.pay { @gap } else { none }}/>
    <ReserveChart pay={@pay}/>
    <div class="trial">
      <label>
        <span>"Try a pay of " <strong>{show.money(@pay)}</strong></span>
        <input
          type="range"
          aria-label="Pay to try"
          aria-valuetext={show.money(@pay)}
          max={@slider_end}
          step={slider_step}
          value={@pay}
          on.input={@tried = value}
        />
      </label>
      <Verdict pay={@pay} gap={@gap}/>
      <div class="choices">
        if @pay != @highest {
          <button class="ghost" on.click={@tried = none}>"Back to highest"</button>
        }
        <button class="primary" disabled={@is_hers} on.click={adopt()}>
          if @is_hers { "This is your pay" } else { "Draw this from {show.month(state.now + 1)}" }
        </button>
      </div>
    </div>
  </section>
}

view Verdict(pay: Int, gap: Gap?) {
  reserves = state.seen.reserves(pay)

  <p class="verdict" role="status">
    if reserves.find_where(left => left < 0) is some(at) {
      <span class="danger">
        "At this pay, the reserve runs out in {show.month_and_year(state.now + 1 + at)}."
      </span>
    } else if reserves.find_where(left => left < state.saved.cushion) is some(at) {
      <span class="warning">
        "At this pay, the reserve dips into its cushion in {show.month_and_year(state.now + 1 + at)}."
      </span>
    } else {
      <span class="success">
        "At this pay, the reserve never falls below {show.money(reserves.min() else 0)}."
      </span>
    }
    <GapNote gap={gap}/>
    <small>{current_pay()}</small>
  </p>
}

fn current_pay() -> Text {
  (now, next) = (state.seen.this_month().sheet, state.seen.coming[0].sheet)
  if now.pay == next.pay { return "Your pay is {show.money(now.pay)} at the moment." }
  "Your pay is {show.money(now.pay)} this month, and {show.money(next.pay)} in {show.month(next.month)}."
}
