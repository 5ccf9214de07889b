import clock { FakeClock }
import test_tabs { css, open_tab }
import time
import ./helpers { todays_figures, type_in_cell }

with test_tabs

test "a budget that's started while the device's date says 1970 is still there after a reload"
    with Clock = FakeClock { ms: 86_400_000 } {
  tab = open_tab("/")
  tab.click("Start your own")
  tab.type("Starting reserve", "9,000")
  tab.click("Start")
  tab.reload()
  expect todays_figures(tab) == "$0.00 $0.00 $0.00 $0.00 $9,000.00 $9,000.00"
}

test "whatever the device's date, what's saved can be loaded again" {
  date = each("1970-01-02", "2000-01-15", "2000-03-15", "2999-12-15", "3000-01-15", "9999-12-15")
  is_her_own = each(false, true)
  noon = time.parse("{date}T12:00:00Z") else panic("it's a date")
  with Clock = FakeClock { ms: noon.ms() } {
    tab = open_tab("/")
    if is_her_own {
      for button in ["Start your own", "Start"] { tab.click(button) }
    }

    type_in_cell(tab, 2, 1, "75")
    before = todays_figures(tab)
    tab.reload()
    expect todays_figures(tab) == before
  }
}
