// Steady Pay, an envelope budget for someone whose earnings are uneven.
import icons { Icon }
import ./views/pay_answer { PayAnswer }
import ./views/today_strip { TodayStrip }

view Page() {
  <div class="page">
    <header class="top">
      <h1><Icon name={icons.mail_open}/>"Steady Pay"</h1>
    </header>
    <main>
      <TodayStrip/>
      <section class="sheet pay"><PayAnswer/></section>
    </main>
  </div>
}
