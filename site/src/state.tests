import clock { FakeClock }
import test_tabs { css, open_tab }
import ./helpers { todays_figures }

with test_tabs

test "a budget that's started while the device's date says 1970 is still there after a reload"
    with Clock = FakeClock { ms: 86_400_000 } {
  tab = open_tab("/")
  tab.click("Start your own")
  tab.type("Starting reserve", "9,000")
  tab.click("Start")
  tab.reload()
  expect todays_figures(tab) == "$0.00 $0.00 $0.00 $0.00 $9,000.00 $9,000.00"
}
