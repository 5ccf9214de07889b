// Where she types what each client has paid, and is expected to.
import icons { Icon }
import ../rules/budget { Awaited }
import ../rules/income_lines
import ../show
import ../state
import ./dialogs
import ./grid_months { Pager }
import ./month_grid { MonthGrid }

pub view Income() {
  live shown = income_lines.of(state.saved, state.now, state.first_shown)

  <section class="sheet">
    <header>
      <hgroup>
        <h2>"Income"</h2>
        <p>
          "Type or paste amounts before tax. What a client pays counts against what you expected that month, unless you say it was another month's."
        </p>
      </hgroup>
      <button class="small" on.click={dialogs.open(:client(none))}>
        <Icon name={icons.plus}/>"Add a client"
      </button>
      <Pager/>
    </header>
    <MonthGrid label="Income" shown={@shown} first={state.first_shown}/>
    <AwaitedPayments/>
  </section>
}

view AwaitedPayments() {
  live awaited = state.saved.awaited(state.now)

  <div class="awaited" tabindex="-1">
    if not @awaited.is_empty() {
      <h3>"Waiting for"</h3>
      <ul class="list">
        for payment in @awaited key (payment.month, payment.client.id) {
          <Payment payment={payment}/>
        }
      </ul>
    }
  </div>
}

view Payment(payment: Awaited) {
  fn receive() {
    (client, from) = (payment.client.id, payment.month)
    state.change((budget, now) => budget.receive(client, from, now))
  }

  fn postpone() {
    (client, from) = (payment.client.id, payment.month)
    state.change((budget, now) => budget.postpone(client, from, now + 1))
  }

  <li>
    <div>
      <span><strong>{show.money(payment.amount)}</strong>" from {payment.client.name}"</span>
      if payment.month < state.now {
        <small class="warning">
          "Late since {show.month_and_year(payment.month)}, so your steady pay doesn't count on it."
        </small>
      } else {
        <small>"Expected this month. You can't spend it until it arrives."</small>
      }
    </div>
    <span class="row">
      <button class="small ghost" on.click={postpone()}>
        "Expect in {show.month(state.now + 1)}"
      </button>
      <button class="small" on.click={receive()}>
        <Icon name={icons.check}/>"It arrived"
      </button>
    </span>
  </li>
}
