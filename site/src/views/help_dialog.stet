// Explains where the money goes.
import widgets/dialog

pub view HelpDialog(on.close) {
  <dialog.Dialog aria-label="How it works" on.close={on.close()}>
    <form on.submit={on.close()}>
      <h2>"How it works"</h2>
      <ol class="stack">
        <li>
          <strong>"Income lands in your reserve,"</strong>
          " once its tax has been put by. Income that's only expected helps you plan, but you can't spend it."
        </li>
        <li>
          <strong>"The reserve pays you each month."</strong>
          " Your pay fills the envelopes in order, and the rest is spending money."
        </li>
        <li>
          <strong>"Leftovers roll forward,"</strong>
          " and a yearly bill is saved for a little at a time."
        </li>
        <li>
          <strong>"You can move money"</strong>
          " between envelopes and the reserve, though not out of Tax. Move some into an overspent envelope to choose who pays for it."
        </li>
        <li>
          <strong>"Overspending is taken from less important envelopes,"</strong>
          " and then from the reserve. Tax and protected envelopes are never raided."
        </li>
        <li>
          <strong>"The bank has the last word."</strong>
          " Give a finished month its real balance. What's missing comes from spending money and then the reserve, and what's extra goes to the reserve, until you enter what you forgot."
        </li>
        <li>
          <strong>"Your highest steady pay"</strong>
          " is the most that you could draw every month and still end each one with your cushion in the reserve. Keep a cushion for months when you're paid after your bills are due."
        </li>
      </ol>
      <footer><button class="primary">"Got it"</button></footer>
    </form>
  </dialog.Dialog>
}
