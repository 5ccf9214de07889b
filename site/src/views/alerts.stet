// Warnings, which show on both screens.
import icons { Icon }
import ../rules/shortfall { Shortfall }
import ../rules/warnings { Warning }
import ../show
import ../state
import ./backup_dialog

pub view Alerts() {
  live found = warnings.of(state.seen, state.saved.cushion)

  if not @found.is_empty() {
    <ul class="alerts" aria-label="Warnings">
      for at, warning in @found key at {
        <li class.grave={warning is :money_missing(_) | :overdrawn(_)}>
          <Icon name={icons.triangle_alert}/>{describe(warning)}
        </li>
      }
    </ul>
  }
}

pub view UnsavedWarning() {
  if state.is_unsaved {
    <p class="unsaved" role="alert">
      <span>
        "Your changes aren't saved on this device, and will be lost if you close or reload the page. "
      </span>
      <button class="link" on.click={backup_dialog.download()}>"Download a backup"</button>
    </p>
  }
}

fn describe(warning: Warning) -> Text {
  match warning {
    :money_missing(short) => describe_shortfall(short)
    :overdrawn(amount) => "Your reserve is overdrawn by {show.money(amount)}. From next month, income repays that before you're paid."
    :pay_short(missing) =>
      "This month's pay is {show.money(missing)} short. It's topped up as income arrives."
    :pay_too_low(missing) => "Your envelopes ask for {show.money(missing)} more than this month's pay, so the last ones go without."
    :pay_will_be_too_low(gap) => "In {show.month_and_year(gap.month)}, your envelopes ask for {show.money(gap.missing)} more than your planned pay of {show.money(gap.pay)}."
    :pay_runs_out(month) =>
      "At the pay that you've planned, the reserve runs out in {show.month_and_year(month)}."
    :pay_uses_cushion(month) => "At the pay that you've planned, the reserve is below its cushion in {show.month_and_year(month)}."
    :bill_short(name, month, missing) =>
      "{name} will be {show.money(missing)} short when it's due in {show.month_and_year(month)}."
  }
}

pub fn describe_shortfall(short: Shortfall) -> Text {
  missing = "{show.money(short.amount)} of your tax and protected money isn't there"
  if short.tax == 0 { return "{missing}. None of it is tax." }
  "{missing}, of which {show.money(short.tax)} is tax."
}
