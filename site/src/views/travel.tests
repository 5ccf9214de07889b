// She changes something early on the first of March, and flies to where it's still February.
import test_tabs { BrowserTab, css, open_blank_tab }
import ../helpers { cards, having_spent, insurance, name_button, open_envelopes, small_budget }

with test_tabs

fn open_in_february() -> BrowserTab {
  tab = open_blank_tab()
  tab.set_time_zone("Pacific/Honolulu")
  tab.visit("/")
  tab.click("Envelopes")
  tab
}

test "a seal in February doesn't give it March's tax rate" {
  march = open_envelopes(small_budget())
  march.click("Settings")
  march.type("Tax rate", "10")
  march.click("Save")

  february = open_in_february()
  february.click("Protect Treats")
  expect cards(february).starts_with("Tax $1,000.00")
  expect february.texts(css(".purpose"))[0] == "25% of all income"
  expect march.texts(css(".purpose"))[0] == "10% of all income"
}

test "an envelope that's sealed from March can be sealed in February, and keeps each one's amount" {
  march = open_envelopes(small_budget())
  for button in ["Protect Treats", "Edit Treats"] { march.click(button) }
  march.type("Each month", "120")
  march.click("Save")

  february = open_in_february()
  february.click("Protect Treats")
  expect february.attribute("Protect Treats", "aria-pressed") == "true"
  expect february.texts(css(".purpose"))[4] == "$100.00 a month"
  expect march.texts(css(".purpose"))[4] == "$120.00 a month"
}

test "a new pay in February doesn't take away an envelope that was removed from March" {
  march = open_envelopes(small_budget())
  for button in ["Edit Treats", "Remove"] { march.click(button) }

  february = open_in_february()
  february.click("Settings")
  february.type("Monthly pay", "2100")
  february.click("Save")
  expect cards(february).ends_with("Treats $0.00 Spending money $150.00")

  february.click(name_button(february, "Treats"))
  expect february.value("Each month") == "100"
}

test "an envelope that has spending in March isn't removed in February" {
  march = open_envelopes(having_spent(insurance, 30_00))
  february = open_in_february()
  for button in ["Edit Insurance", "Remove"] { february.click(button) }
  expect cards(march).ends_with("Insurance $270.00 Treats $100.00 Spending money $400.00")
  expect february.is_visible("It has spending in a later month. Is this device's date right?")
}
