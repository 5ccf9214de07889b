// Warnings, which show on both screens.
import icons { Icon }
import ../rules/warnings { Warning }
import ../show
import ../state

pub view Alerts() {
  live found = warnings.of(state.seen, state.saved.cushion)

  if not @found.is_empty() {
    <ul class="alerts" aria-label="Warnings">
      for at, warning in @found key at {
        <li class.grave={warning is :overdrawn(_)}>
          <Icon name={icons.triangle_alert}/>{describe(warning)}
        </li>
      }
    </ul>
  }
}

fn describe(warning: Warning) -> Text {
  match warning {
    :overdrawn(amount) => "Your reserve is overdrawn by {show.money(amount)}. From next month, income repays that before you're paid."
    :pay_short(missing) =>
      "This month's pay is {show.money(missing)} short. It's topped up as income arrives."
    :pay_too_low(missing) => "Your envelopes ask for {show.money(missing)} more than this month's pay, so the last ones go without."
    :pay_runs_out(month) =>
      "At the pay that you've planned, the reserve runs out in {show.month_and_year(month)}."
    :pay_uses_cushion(month) => "At the pay that you've planned, the reserve is below its cushion in {show.month_and_year(month)}."
    :bill_short(name, month, missing) =>
      "{name} will be {show.money(missing)} short when it's due in {show.month_and_year(month)}."
  }
}
