// One envelope, with what it holds today.
import icons { Icon }
import locale
import ../rules/envelopes { Envelope, Pot }
import ../rules/planning
import ../show
import ../state
import ./dialogs

pub view EnvelopeCard(pot: Pot, rank: Size? = none) {
  envelope = pot.envelope

  <article class="envelope {kind_of(envelope)}" aria-label={envelope.name}>
    <div class="flap">
      if rank is some(number) { "{number}" }
    </div>
    <Seal envelope={envelope}/>
    <h3>{envelope.name}</h3>
    <p class="holds">{show.money(pot.balance)}</p>
    <div class="level" aria-hidden="true"><span style.width="{percent_full(pot)}%"></span></div>
    <p class="purpose">{purpose(pot)}</p>
    <p
      class="news"
      class.alarming={is_short_of_tax(pot) or pot.net_raids != 0 or pot.added < pot.wanted}
    >
      {news(pot)}
    </p>
    <div class="actions">
      <button
        class="small"
        aria-label="Spend from {envelope.name}"
        on.click={dialogs.open(:spend(envelope))}
      >
        "Spend"
      </button>
      if envelope.is_her_own() {
        <button
          class="small ghost"
          aria-label="Edit {envelope.name}"
          on.click={dialogs.open(:envelope(envelope))}
        >
          "Edit"
        </button>
      }
    </div>
  </article>
}

// Her own envelopes are sealed and unsealed here. Tax is always sealed, and spending money never.
view Seal(envelope: Envelope) {
  fn toggle() {
    (shown, changed) = (envelope, Envelope { ..envelope, is_protected: not envelope.is_protected })
    state.change((budget, now) => planning.update_envelope(edit budget.books, now, shown, changed))
  }

  match envelope.goal {
    :tax => <span class="seal sealed" data-tip="Tax is never raided">
      <Icon name={icons.lock}/>
    </span>
    :spare => <span class="seal" data-tip="The first to cover overspending">
      <Icon name={icons.coins}/>
    </span>
    :monthly(_) | :yearly(_, _) => <button
      class="plain seal"
      class.sealed={envelope.is_protected}
      aria-label="Protect {envelope.name}"
      aria-pressed={envelope.is_protected}
      data-tip={
        if envelope.is_protected {
          "Protected, so it's never raided"
        } else {
          "Click to protect it from raids"
        }
      }
      on.click={toggle()}
    >
      <Icon name={if envelope.is_protected { icons.lock } else { icons.lock_open }}/>
    </button>
  }
}

fn kind_of(envelope: Envelope) -> Literal {
  match envelope.goal {
    :tax => "tax"
    :yearly(_, _) => "bill"
    :monthly(_) | :spare => "everyday"
  }
}

// A yearly envelope fills toward its bill, and any other empties as the month goes on.
fn percent_full(pot: Pot) -> Int {
  full = if pot.envelope.goal is :yearly(bill, _) {
    bill - pot.paid_early(state.now)
  } else {
    pot.opening + pot.added + max(0, pot.net_moves)
  }

  if full <= 0 { 0 } else { min(100, 100 * pot.balance / full) }
}

fn purpose(pot: Pot) -> Text {
  match pot.envelope.goal {
    :tax => "{state.rules.tax_rate}% of all income"
    :monthly(0) => "Edit to set an amount"
    :monthly(amount) => "{show.money(amount)} a month"
    :yearly(bill, due) => "{show.money(bill)} due in {locale.month_name(due)}"
    :spare => "What's left of your pay"
  }
}

fn is_short_of_tax(pot: Pot) -> Bool { pot.envelope.goal is :tax and state.missing_tax > 0 }

// The one thing about this month that she most needs to know.
fn news(pot: Pot) -> Text {
  if is_short_of_tax(pot) { return "{show.money(state.missing_tax)} isn't there" }
  if pot.net_raids > 0 { return "Overspent by {show.money(pot.net_raids)}" }
  if pot.net_raids < 0 { return "Gave {show.money(-pot.net_raids)} to others" }
  if pot.added < pot.wanted { return "Got {show.money(pot.wanted - pot.added)} too little" }
  if pot.spent > 0 { return "Spent {show.money(pot.spent)}" }
  if pot.spent < 0 { return "Got {show.money(-pot.spent)} back" }
  if pot.opening > 0 { return "{show.money(pot.opening)} rolled forward" }
  "Nothing spent yet"
}
