// Steady Pay, an envelope budget for someone whose earnings are uneven.
import icons { Icon }
import widgets/shortcuts { Command }
import widgets/tabs
import widgets/toasts
import widgets/tooltips
import ./state
import ./views/alerts { Alerts, UnsavedWarning }
import ./views/bank_checks { BankChecks }
import ./views/dialogs { OpenDialog }
import ./views/entry_list { EntryList }
import ./views/envelope_grid { EnvelopeGrid }
import ./views/envelope_rack { EnvelopeRack }
import ./views/income { Income }
import ./views/pay_planner { PayPlanner }
import ./views/today_strip { TodayStrip }
import ./views/toolbar { SampleNotice, Toolbar }

table Screen | label: Str {
  pay        | "Income and pay"
  envelopes  | "Envelopes"
}

type Step = undo | redo

const commands: List<Command<Step>> = [
  Command { id: :undo, label: "Undo", keys: "mod+z" },
  Command { id: :redo, label: "Redo", keys: "mod+shift+z" },
  Command { id: :redo, label: "Redo", keys: "mod+y" },
]

view Page() {
  var screen = Screen.pay
  var listener = shortcuts.Listener()

  fn hear(key: KeyEvent) {
    step = @listener.press(key, commands) else return
    match step {
      :undo => state.undo()
      :redo => state.redo()
    }
  }

  <div class="page" on.keydown={hear(event)}>
    <UnsavedWarning/>
    <SampleNotice/>
    <header class="top">
      <h1><Icon name={icons.mail_open}/>"Steady Pay"</h1>
      <tabs.Tabs
        id="screens"
        aria-label="Screens"
        items={Screen.all}
        selected={@screen}
        on.select={@screen = value}
      >
        view label(it) { {it.label} }
      </tabs.Tabs>
      <Toolbar/>
    </header>
    <main>
      <TodayStrip/>
      <Alerts/>
      <tabs.Panel id="screens" class="screen">
        match @screen {
          :pay => {
            <PayPlanner key={state.saved.is_sample}/>
            <Income/>
          }
          :envelopes => {
            <EnvelopeRack/>
            <EnvelopeGrid/>
            <EntryList/>
            <BankChecks/>
          }
        }
      </tabs.Panel>
    </main>
    <OpenDialog/>
    <toasts.ToastList/>
    <tooltips.Tooltips/>
  </div>
}
