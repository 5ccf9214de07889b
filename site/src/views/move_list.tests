import test_tabs { BrowserTab, css, open_tab, wait }
import ../rules/moving { Request }
import ../helpers {
  cards, clock_at, download_backup, food, move_money, now, open_envelopes, open_on_touch_screen,
  propose_move, restore_backup, small_budget, small_phone, treats,
}

with test_tabs

const delete_sixty = "Delete the move of $60.00 from Treats to Food"

fn moves(tab: BrowserTab) -> List<Text> { tab.texts(css(".moves li")) }

fn open_with_sixty_moved() -> BrowserTab {
  var small = small_budget()
  moving.make(edit small, now, Request { from: treats, to: food, amount: 60_00 })
  open_envelopes(small)
}

test "a move is still listed after a reload, and deleting it is one Undo" {
  tab = open_envelopes(small_budget())
  expect moves(tab) == [] and not tab.is_visible("Moved in March")
  move_money(tab, "60", "Treats", "Food")
  move_money(tab, "5", "Reserve", "Tax")
  tab.reload()
  tab.click("Envelopes")
  expect moves(tab) == ["$5.00 from the reserve to Tax", "$60.00 from Treats to Food"]
    and tab.is_visible("Moved in March")

  tab.click(delete_sixty)
  expect cards(tab).contains("Treats $100.00") and moves(tab) == ["$5.00 from the reserve to Tax"]
  tab.click("Undo")
  expect cards(tab).contains("Treats $40.00") and moves(tab).size == 2 and tab.is_disabled("Undo")
}

test "an envelope that a move has emptied can't be removed until that's deleted" {
  tab = open_envelopes(small_budget())
  move_money(tab, "100", "Treats", "Food")
  for button in ["Edit Treats", "Remove"] { tab.click(button) }
  expect tab.is_visible("It has a move this month. Delete that first, or remove it next month.")
  tab.click("Cancel")
  expect cards(tab).contains("Treats $0.00")
  for button in ["Delete the move of $100.00 from Treats to Food", "Edit Treats", "Remove"] {
    tab.click(button)
  }

  expect not cards(tab).contains("Treats")
}

test "a move is in the backup" {
  tab = open_with_sixty_moved()
  other = open_tab("/", browser: "another")
  other.click("Envelopes")
  restore_backup(other, download_backup(tab))
  expect moves(other) == ["$60.00 from Treats to Food"] and cards(other) == cards(tab)
}

test "next month a move isn't listed, its money has rolled forward, and the bank agrees"
    with Clock = clock_at("2027-03-31T23:59:59Z") {
  tab = open_envelopes(small_budget())
  move_money(tab, "60", "Treats", "Food")
  expect moves(tab).size == 1
  wait(1m)
  expect moves(tab) == [] and cards(tab).contains("Food $889.75 Insurance $450.00 Treats $140.00")
  tab.click("Check March 2027")
  tab.type("Bank balance", "8,029.75")
  tab.click("Save")
  expect tab.is_visible("Agrees")
}

test "a move stays if its month ends before the page has seen that"
    with Clock = clock_at("2027-03-31T23:59:59Z") {
  tab = open_with_sixty_moved()
  wait(2s)
  tab.click(delete_sixty)
  expect tab.is_visible("That move's month is over, or it has been deleted in another tab.")
  expect cards(tab).contains("Food $889.75")
}

test "a move that was previewed in March isn't made in April until it's previewed again"
    with Clock = clock_at("2027-03-31T23:59:59Z") {
  tab = open_envelopes(small_budget())
  propose_move(tab, "60", "Treats", "Food")
  wait(2s)
  tab.click("Move it")
  expect moves(tab) == []
    and tab.texts(css(".effects li")) == ["Food $829.75 → $889.75", "Treats $200.00 → $140.00"]
  tab.click("Move it")
  expect tab.is_visible("Moved in April") and cards(tab).contains("Treats $140.00")
}

test "a move can be made and deleted on a phone" {
  set_time_limit(120s)
  tab = open_on_touch_screen(size: small_phone)
  for button in ["Envelopes", "Move money"] { tab.tap(button) }
  for (field, text) in [("Amount", "1,234.56"), ("To", "Studio insurance")] {
    tab.type(field, text)
  }

  expect not tab.overflows_horizontally(css("dialog"))
  tab.tap("Move it")
  expect moves(tab) == ["$1,234.56 from the reserve to Studio insurance"]
    and not tab.overflows_horizontally(css("html"))
  tab.tap("Delete the move of $1,234.56 from the reserve to Studio insurance")
  expect moves(tab) == []
}
