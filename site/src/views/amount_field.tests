import test_tabs { css }
import ../helpers { open_envelopes, several_cells, small_budget }

with test_tabs

const refusal = "That's a row or a column, so it wasn't pasted. This takes one amount."

test "Spend refuses a pasted column, says why, and keeps its amount" {
  tab = open_envelopes(small_budget())
  tab.click("Spend from Food")
  tab.type("Amount", "5")
  tab.press("ctrl+a")
  tab.paste("Amount", "120\r\n150\r\n")
  expect tab.value("Amount") == "5" and tab.texts(css(".field-error")) == [refusal]
}

test "a bank balance refuses a pasted column, says why, and stays blank" {
  tab = open_envelopes(small_budget())
  tab.click("Check February 2027")
  tab.paste("Bank balance", "7\r\n229.75\r\n")
  expect tab.value("Bank balance") == "" and tab.texts(css(".field-error")) == [refusal]
}

test "no form's field for an amount takes several cells, and each takes one" {
  set_time_limit(120s)
  (button, label) = each(
    ("Spend from Food", "Amount"),
    ("Move money", "Amount"),
    ("Check February 2027", "Bank balance"),
    ("Edit Food", "Each month"),
    ("Edit Insurance", "The whole bill"),
    ("Settings", "Starting reserve"),
    ("Settings", "Starting tax money"),
    ("Settings", "Monthly pay"),
    ("Settings", "Cushion"),
  )
  tab = open_envelopes(small_budget())
  tab.click(button)
  for text in several_cells {
    tab.type(label, "5")
    expect tab.count(css(".field-error")) == 0
    tab.paste(label, text)
    expect tab.value(label) == "5" and tab.texts(css(".field-error")) == [refusal]
  }

  for text in ["1 200", "1 200\n", "1 200\r\n"] {
    tab.press("ctrl+a")
    tab.paste(label, text)
    expect tab.value(label) == "1 200" and tab.count(css(".field-error")) == 0
  }
}
