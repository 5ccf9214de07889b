import test_tabs { css }
import ../helpers { open_envelopes, small_budget }

with test_tabs

const refusal = "That's a row or a column, so it wasn't pasted. This takes one amount."

test "Spend refuses a pasted column, says why, and keeps its amount" {
  tab = open_envelopes(small_budget())
  tab.click("Spend from Food")
  tab.type("Amount", "5")
  tab.press("ctrl+a")
  tab.paste("Amount", "120\r\n150\r\n")
  expect tab.value("Amount") == "5" and tab.texts(css(".field-error")) == [refusal]
}

test "so does a bank balance" {
  tab = open_envelopes(small_budget())
  tab.click("Check February 2027")
  tab.paste("Bank balance", "7\r\n229.75\r\n")
  expect tab.value("Bank balance") == "" and tab.texts(css(".field-error")) == [refusal]
}
