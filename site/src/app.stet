// Steady Pay, an envelope budget for someone whose earnings are uneven.
import icons { Icon }
import widgets/toasts
import widgets/tooltips
import ./views/income { Income }
import ./views/pay_planner { PayPlanner }
import ./views/today_strip { TodayStrip }

view Page() {
  <div class="page">
    <header class="top">
      <h1><Icon name={icons.mail_open}/>"Steady Pay"</h1>
    </header>
    <main>
      <TodayStrip/>
      <PayPlanner/>
      <Income/>
    </main>
    <toasts.ToastList/>
    <tooltips.Tooltips/>
  </div>
}
