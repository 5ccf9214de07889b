// The envelopes month by month, with a forecast for the months to come.
import widgets/tabs
import ../rules/envelope_lines
import ../state
import ./grid_months { Pager }
import ./month_grid { MonthGrid }

table Side | label: Str | hint: Str {
  filled   | "Filled"   | "Type over a pay or an amount to change that month alone. Clear it to go back to the usual."
  spent    | "Spent"    | "Type a month's total, and what your entries don't cover is kept as “Not itemized”. The months to come assume that you spend as planned."
  left     | "Left"     | "What rolls forward from each month. The months to come count on expected income."
}

pub view EnvelopeGrid() {
  var side = Side.filled

  live shown = match @side {
    :filled => envelope_lines.filled(state.seen, state.first_shown)
    :spent => envelope_lines.spent(state.seen, state.first_shown)
    :left => envelope_lines.left(state.seen, state.first_shown)
  }

  <section class="sheet">
    <header>
      <hgroup>
        <h2>"Month by month"</h2>
        <p>{@side.hint}</p>
      </hgroup>
      <tabs.Tabs
        id="sides"
        aria-label="Figures to show"
        items={Side.all}
        selected={@side}
        on.select={@side = value}
      >
        view label(it) { {it.label} }
      </tabs.Tabs>
      <Pager/>
    </header>
    <tabs.Panel id="sides" class="screen">
      <div>
        <MonthGrid
          key={@side}
          label={@side.label}
          shown={@shown}
          first={state.first_shown}
          is_signed={@side is :spent}
        />
      </div>
    </tabs.Panel>
  </section>
}
