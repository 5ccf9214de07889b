// What she may spend today, and where the rest of her money is.
import ../show
import ../state

view Part(name: Literal, label: Str, amount: Int, missing: Int = 0) {
  <div class="part {name}" class.overdrawn={amount < 0 or missing > 0}>
    <dt>
      {label}
      if missing > 0 {
        ", of which " <strong class="danger">"{show.money(missing)} isn't there"</strong>
      }
    </dt>
    <dd>{show.money(amount)}</dd>
  </div>
}

pub view TodayStrip() {
  today = state.seen.today

  <section class="today" aria-label="Your money today">
    <dl class="available">
      <dt>"Available to spend today"</dt>
      <dd>{show.money(today.available)}</dd>
    </dl>
    <div class="split-up">
      <div class="bar" aria-hidden="true">
        <span class="everyday" style.flex-grow={today.everyday}></span>
        <span class="bills" style.flex-grow={today.bills}></span>
        <span class="tax" style.flex-grow={today.tax}></span>
        <span class="reserve" style.flex-grow={max(0, today.reserve)}></span>
      </div>
      <dl class="sum">
        <Part name="everyday" label="Everyday" amount={today.everyday}/>
        <Part name="bills" label="Yearly bills" amount={today.bills}/>
        <Part name="tax" label="Tax" amount={today.tax} missing={state.missing_tax}/>
        <Part name="reserve" label="Reserve" amount={today.reserve}/>
        <Part name="all" label="All your money" amount={today.money}/>
      </dl>
    </div>
  </section>
}
