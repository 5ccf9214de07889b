// Steady Pay, an envelope budget for someone whose earnings are uneven.
import icons { Icon }
import widgets/tabs
import widgets/toasts
import widgets/tooltips
import ./views/alerts { Alerts }
import ./views/dialogs { OpenDialog }
import ./views/envelope_grid { EnvelopeGrid }
import ./views/envelope_rack { EnvelopeRack }
import ./views/income { Income }
import ./views/pay_planner { PayPlanner }
import ./views/today_strip { TodayStrip }

table Screen | label: Str {
  pay        | "Income and pay"
  envelopes  | "Envelopes"
}

view Page() {
  var screen = Screen.pay

  <div class="page">
    <header class="top">
      <h1><Icon name={icons.mail_open}/>"Steady Pay"</h1>
      <tabs.Tabs
        id="screens"
        aria-label="Screens"
        items={Screen.all}
        selected={@screen}
        on.select={@screen = value}
      >
        view label(it) { {it.label} }
      </tabs.Tabs>
    </header>
    <main>
      <TodayStrip/>
      <Alerts/>
      <tabs.Panel id="screens" class="screen">
        match @screen {
          :pay => {
            <PayPlanner/>
            <Income/>
          }
          :envelopes => {
            <EnvelopeRack/>
            <EnvelopeGrid/>
          }
        }
      </tabs.Panel>
    </main>
    <OpenDialog/>
    <toasts.ToastList/>
    <tooltips.Tooltips/>
  </div>
}
