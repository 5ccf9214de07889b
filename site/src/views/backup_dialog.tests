import test_tabs { css, open_tab }
import ../helpers {
  download_backup, open_with, restore_backup, small_budget, steady_pay, todays_figures,
}

with test_tabs

test "a backup moves the budget to another browser, where restoring it can be undone" {
  desk = open_with(small_budget())
  contents = download_backup(desk)
  expect desk.downloads().map(file => file.name) == ["steady-pay-2027-03.json"]

  phone = open_tab("/", browser: "phone")
  restore_backup(phone, contents)
  expect todays_figures(phone) == "$1,929.75 $1,929.75 $300.00 $1,200.00 $4,600.00 $8,029.75"
  phone.click("Undo")
  expect steady_pay(phone) == "$3,756.07"
}

test "a file that isn't a backup changes nothing" {
  tab = open_with(small_budget())
  restore_backup(tab, `{"books": 3}`.bytes)
  expect tab.is_visible("That isn't a Steady Pay backup, so nothing was changed.")
  tab.click("Close")
  expect steady_pay(tab) == "$2,500.00"
}

test "if what's saved can't be read, the page says so" {
  tab = open_tab("/")
  expect tab.count(css(".unreadable")) == 0
  tab.store(:local, "budget", "rubbish")
  tab.reload()
  expect tab.has_text(css(".unreadable"), "Your saved budget couldn't be read")
}
