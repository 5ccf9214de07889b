// Her uneven income as bars, her level pay as a line, and the reserve that lies between them.
import widgets/list_keys
import ../rules/chart { Column, Scale }
import ../rules/months { Month }
import ../show
import ../state

pub view ReserveChart(pay: Int) {
  live columns = chart.columns(state.saved, state.seen, pay)
  live scale = chart.scale(@columns, state.saved.cushion)

  // The chart is one stop for Tab, and the arrows go from month to month.
  var focused: Month? = none
  live stop =
    @columns.find_where(it => it.month == @focused) else @columns.count(it => it.month < state.now)

  fn step(key: KeyEvent) {
    move = list_keys.move_for(key.key, :row) else return
    next = list_keys.item_after(move, @stop, @columns.size, :stop, _ => true) else return
    key.prevent_default()
    Window.focus("chart-{@columns[next].month}")
  }

  <figure>
    <Legend/>
    <div class="plot">
      for amount in @scale.lines() {
        <div
          class="grid-line"
          class.zero={amount == 0}
          style.top="{@scale.y(amount)}%"
          aria-hidden="true"
        >
          <span>{show.rough_money(amount)}</span>
        </div>
      }
      <ol aria-label="Month by month" on.keydown={step(event)}>
        for at, column in @columns {
          <MonthColumn
            column={column}
            scale={@scale}
            id="chart-{column.month}"
            tabindex={if at == @stop { 0 } else { -1 }}
            on.focus={@focused = column.month}
          />
        }
      </ol>
      <Lines columns={@columns} scale={@scale}/>
    </div>
  </figure>
}

view Legend() {
  <figcaption>
    <span><i class="received"></i>"Received"</span>
    <span><i class="expected"></i>"Expected"</span>
    <span><i class="pay-key"></i>"Pay"</span>
    <span><i class="reserve-key"></i>"Reserve at month's end"</span>
    if state.saved.cushion > 0 { <span><i class="cushion-key"></i>"Cushion"</span> }
  </figcaption>
}

view MonthColumn(column: Column, scale: Scale, ...li) {
  is_limit = column.month == state.seen.limiting_month()
  summary = describe(column)

  <li
    ...
    class.now={column.month == state.now}
    class.limiting={is_limit}
    aria-label={summary}
    data-tip={summary}
  >
    if is_limit { <b>"Limit"</b> } else if column.month == state.now { <b>"Now"</b> }
    <div
      class="received"
      style.top="{scale.y(column.received)}%"
      style.height="{scale.height(column.received)}%"
    ></div>
    if column.expected > 0 {
      <div
        class="expected"
        style.top="{scale.y(column.received + column.expected)}%"
        style.height="{scale.height(column.expected)}%"
      ></div>
    }
    <div
      class="dot"
      class.low={column.reserve < state.saved.cushion}
      style.top="{scale.y(column.reserve)}%"
    ></div>
    <span class="month">{show.short_month(column.month)}</span>
  </li>
}

fn describe(column: Column) -> Text {
  var parts = List<Text>()
  if column.received > 0 { parts.push("{show.money(column.received)} received") }
  if column.expected > 0 { parts.push("{show.money(column.expected)} expected") }
  if parts.is_empty() { parts.push("no income") }
  parts.push("{show.money(column.pay)} pay")
  parts.push("{show.money(column.reserve)} in reserve")
  "{show.month_and_year(column.month)}: {parts.join(", ")}"
}

// Each month is one unit wide. The drawing is stretched to fit, and its strokes keep their width.
view Lines(columns: List<Column>, scale: Scale) {
  reserve = List.filled_by(columns.size, at => "{at}.5,{scale.y(columns[at].reserve)}").join(" ")
  pay = List.filled_by(columns.size, at => level(at, scale.y(columns[at].pay))).join(" ")
  (zero, cushion) = (scale.y(0), scale.y(state.saved.cushion))

  <svg viewBox="0 0 {columns.size} 100" preserveAspectRatio="none" aria-hidden="true">
    <polygon class="reserve-area" points="0.5,{zero} {reserve} {columns.size - 1}.5,{zero}"/>
    if state.saved.cushion > 0 {
      <line class="cushion" x1="0" x2={columns.size} y1={cushion} y2={cushion}/>
    }
    <polyline class="pay-line" points={pay}/>
    <polyline class="reserve-line" points={reserve}/>
  </svg>
}

fn level(at: Int, y: F64) -> Text { "{at},{y} {at + 1},{y}" }
