// What an entry or a move would do to today's balances.
import ../rules/preview { Preview }
import ../show
import ./alerts { describe_shortfall }

pub view Effects(found: Preview?, is_warned: Bool) {
  <ul class="list effects" aria-label="Today's balances" aria-live="polite">
    for effect in found?.effects else [] key effect.id {
      <li>
        <div>{effect.name}</div>
        <span class="number">
          "{show.money(effect.before)} → " <strong>{show.money(effect.after)}</strong>
        </span>
      </li>
    }
  </ul>
  if is_warned and found?.shortfall is some(short) {
    <p class="alert danger" role="alert">{describe_shortfall(short)}</p>
  }
}
