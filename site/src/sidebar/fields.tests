import test_tabs { css, open_tab }
import ../driver { enter, select_pass, totals }
import ../labels

with test_tabs

test "each field takes the numbers at its limits" {
  set_time_limit(120s)
  (label, number, all_open) = each(
    (labels.delivery, 50, "5:36 AM next day"),
    (labels.delivery, 400, "2:26 PM"),
    (labels.cooling, 10, "4:39 PM"),
    (labels.cooling, 120, "3:20 AM next day"),
    (labels.wait, 240, "10:03 PM"),
  )
  tab = open_tab("/")
  select_pass(tab, 0)
  enter(tab, label, number)
  expect totals(tab)[3] == all_open
}

test "a number that's just past a limit is refused, and the limit is given" {
  set_time_limit(120s)
  (label, number, limit) = each(
    (labels.delivery, 49, 50),
    (labels.cooling, 9, 10),
    (labels.cooling, 121, 120),
    (labels.wait, 241, 240),
  )
  tab = open_tab("/")
  select_pass(tab, 0)
  enter(tab, label, number)
  expect tab.has_text(css("#notices"), " {limit}.")
  expect totals(tab)[3] == "6:03 PM" and tab.is_disabled("Undo")
}
