import test_tabs { css }
import ../helpers { open_with, small_budget }

with test_tabs

test "How it works has seven points, and reading it leaves nothing to undo" {
  tab = open_with(small_budget())
  for button in ["More", "How it works"] { tab.click(button) }
  expect tab.count(css("dialog li")) == 7
  tab.click("Got it")
  expect tab.count(css("dialog")) == 0 and tab.is_disabled("Undo")
}
