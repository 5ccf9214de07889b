import test_tabs { css, open_tab }
import ./helpers { open_with, small_budget, steady_pay, todays_figures }

with test_tabs

test "a first visit shows the sample" {
  tab = open_tab("/")
  expect steady_pay(tab) == "$3,756.07"
}

test "today's money adds up, and leaves out what's only expected" {
  // She began with 5,000, has received 4,800 and has spent 1,770.25.
  expect todays_figures(open_with(small_budget()))
    == "$1,929.75 $1,929.75 $300.00 $1,200.00 $4,600.00 $8,029.75"
}

test "the steady pay is shown with the month that limits it" {
  // The reserve should end this month with 5,500, of which 5,000 has to last two months.
  tab = open_with(small_budget())
  expect steady_pay(tab) == "$2,500.00"
  expect tab.texts(css(".span")) == ["April 2027 to July 2027, after tax"]
  expect tab.texts(css(".limit mark")) == ["May 2027"]
  expect tab.texts(css(".what-ifs dd")) == ["$1,666.66", "$1,025.00"]
}
