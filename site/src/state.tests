import json
import test_tabs { BrowserTab, css, in_row, open_tab, wait }
import ./rules/accounts
import ./rules/backup
import ./helpers {
  cards, clock_at, food, having_spent, now, nth_cell, open_and_type, open_envelopes, open_with,
  record, rent, small_budget, stored, todays_figures, type_in_cell,
}
import ./rules/money

with test_tabs

test "a budget that's started while the device's date says 1970 is still there after a reload"
    with Clock = clock_at("1970-01-02T12:00:00Z") {
  tab = open_tab("/")
  tab.click("Start your own")
  tab.type("Starting reserve", "9,000")
  tab.click("Start")
  tab.reload()
  expect todays_figures(tab) == "$0.00 $0.00 $0.00 $0.00 $9,000.00 $9,000.00"
}

test "whatever the device's date, what's saved can be loaded again" {
  set_time_limit(120s)
  date = each("1970-01-02", "2000-01-15", "2000-03-15", "2999-12-15", "3000-01-15", "9999-12-15")
  is_her_own = each(false, true)
  with Clock = clock_at("{date}T12:00:00Z") {
    tab = open_tab("/")
    if is_her_own {
      for button in ["Start your own", "Start"] { tab.click(button) }
    }

    // The first client and the first month differ with the budget and the date.
    open_and_type(tab, nth_cell(2, 1), "75")
    tab.press("enter")
    before = todays_figures(tab)
    tab.reload()
    expect todays_figures(tab) == before
  }
}

// The page looks at the clock once a minute, and not while the device sleeps. So as a laptop wakes
// it can be in the wrong month, just as it is for 59 seconds after it's opened at this time.
test "rent that's paid before the page has seen the month turn comes out of the new month"
    with Clock = clock_at("2027-03-31T23:59:59Z") {
  tab = open_envelopes(having_spent(rent, 1000_00))
  wait(2s)
  tab.click("Spend from Rent")
  tab.type("Amount", "1000")
  tab.click("Record it")
  wait(1m)
  expect cards(tab)
    == "Tax $1,200.00 Rent $0.00 Food $829.75 Insurance $450.00 Treats $200.00 Spending money $750.00"
}

// What's saved after these clicks, on a page that was opened two seconds before them.
fn saved_after(clicks: [Text]) -> Text? {
  tab = open_with(small_budget())
  wait(2s)
  for target in clicks { tab.click(target) }
  text = tab.stored(:local, "budget")
  tab.close()
  text
}

test "a change is the same whether or not the page has seen the month turn"
    with Clock = clock_at("2027-03-31T23:59:59Z") {
  set_time_limit(120s)
  clicks: List<Text> = each(
    [in_row("$400.00 from Harbor", "It arrived")],
    [in_row("$400.00 from Harbor", css(".ghost"))],
    ["Envelopes", "Protect Treats"],
    ["Envelopes", "Edit Treats", "Remove"],
    ["More", "Start a new budget…", "Start"],
  )
  unaware = saved_after(clicks)
  expect unaware == saved_after(clicks)
}

const unsaved = css(".unsaved")

fn dismiss_all(tab: BrowserTab) {
  while tab.count("Dismiss") > 0 { tab.click("Dismiss") }
}

test "both screens warn for as long as a change isn't saved, and a backup has it" {
  tab = open_envelopes(small_budget())
  tab.set_storage_full(true)
  record(tab, "Food", "10")
  dismiss_all(tab)
  record(tab, "Food", "20")
  for screen in ["Income and pay", "Envelopes"] {
    tab.click(screen)
    expect tab.texts(unsaved) == [
      "Your changes aren't saved on this device, and will be lost if you close or reload the page. Download a backup",
    ]
  }

  tab.click("Download a backup")
  copy_of = backup.read(tab.downloads()[0].text()) else panic("it's a backup")
  expect accounts.holdings(copy_of.books, now).held_in(food) == 399_75

  tab.set_storage_full(false)
  record(tab, "Food", "5")
  expect tab.count(unsaved) == 0
  tab.reload()
  tab.click("Envelopes")
  expect cards(tab).contains("Food $394.75")
}

// The last three change nothing, and each of the others changes what Food holds.
type Doing = spend | type_in_grid | move | edit_envelope | undo | redo | refused | untouched | wait

fn carry_out(tab: BrowserTab, doing: Doing, amount: Int) {
  match doing {
    :spend => record(tab, "Food", "{amount}")
    :type_in_grid => type_in_cell(tab, "Food", "Mar", "{400 + amount}")
    :move => helpers.move_money(tab, "{amount}", "Food", "Rent")
    :edit_envelope => {
      tab.click("Edit Food")
      tab.type("Each month", "{400 + amount}")
      tab.click("Save")
    }
    :undo => tab.click("Undo")
    :redo => tab.click("Redo")
    :refused => for button in ["Edit Food", "Remove", "Cancel"] { tab.click(button) }
    :untouched => for button in ["Settings", "Save"] { tab.click(button) }
    :wait => wait(2m)
  }
}

fn shows_what_is_stored(tab: BrowserTab) -> Bool {
  kept = stored(tab)
  cards(tab)
    .contains("Food ${money.write(accounts.holdings(kept.books, now).held_in(food) else 0)}")
}

test "whatever she does, the page has a warning just when it shows something that isn't stored" {
  set_time_limit(120s)
  doing = each(Doing.all)
  tab = open_envelopes(small_budget())
  for (is_full, amount) in [(true, 10), (false, 20)] {
    tab.set_storage_full(is_full)
    carry_out(tab, :spend, 1)
    if doing is :redo { tab.click("Undo") }
    dismiss_all(tab)
    carry_out(tab, doing, amount)
    dismiss_all(tab)
    expect tab.is_visible(unsaved) == not shows_what_is_stored(tab)
  }
}

test "a tab whose change wasn't saved goes on warning, and never erases what another has saved since" {
  set_time_limit(120s)
  doing = each(Doing.spend, Doing.undo, Doing.untouched)
  tab = open_envelopes(small_budget())
  tab.set_storage_full(true)
  for amount in ["10", "20"] { record(tab, "Food", amount) }
  tab.set_storage_full(false)

  others = json.encode(having_spent(rent, 7_00))
  tab.store(:local, "budget", others)
  carry_out(tab, doing, 5)
  expect tab.stored(:local, "budget") == others and tab.is_visible(unsaved)
}
