// The page's main answer: the highest steady pay, and the month that limits it.
import ../rules/forecast { Gap }
import ../show
import ../state

// `gap` is the steady pay's, and is left out while she tries another.
pub view PayAnswer(gap: Gap?) {
  (seen, cushion) = (state.seen, state.saved.cushion)
  last = state.now + state.saved.horizon

  <div class="answer">
    <h2>"Your highest steady pay"</h2>
    <p class="figure"><strong>{show.money(seen.steady.pay)}</strong>" a month"</p>
    <p class="span">
      "{show.month_and_year(state.now + 1)} to {show.month_and_year(last)}, after tax"
    </p>
    <GapNote gap={gap}/>
    <Limit/>
    if seen.incomes.all(income => income == 0) {
      <p class="prompt">
        "So far this only spreads out your reserve. Type the income that you expect in the grid below."
      </p>
    }
    <dl class="what-ifs">
      <div>
        <dt>"If everyone pays a month late"</dt><dd>{show.money(seen.pay_if_late(cushion))}</dd>
      </div>
      <div>
        <dt>"If nothing more comes in"</dt><dd>{show.money(seen.pay_if_nothing_comes(cushion))}</dd>
      </div>
    </dl>
  </div>
}

pub view GapNote(gap: Gap?) {
  if gap is some(first) {
    <strong class="gap warning">
      "In {show.month_and_year(first.month)}, your envelopes ask for {show.money(first.missing)} more than this pay."
    </strong>
  }
}

view Limit() {
  (steady, cushion) = (state.seen.steady, state.saved.cushion)
  floor = if cushion > 0 { "your {show.money(cushion)} cushion" } else { "zero" }

  <p class="limit">
    <mark>{show.month_and_year(state.seen.limiting_month())}</mark>
    if steady.is_short {
      " limits it. Even with no pay, your reserve would be below {floor} then."
    } else {
      " limits it. A cent more, and your reserve would fall below {floor} then."
      if steady.limit == state.saved.horizon - 1 {
        " That's where your plan ends, so nothing is kept for later months."
      }
    }
  </p>
}
