import test_tabs { css, role }
import ../driver { enter, open_plan, open_two_passes, pass_times, totals, two_pass_times }
import ../labels
import ../rules/plan { Plan }

with test_tabs

test "the start, the delivery rate and the cooling rule retime the day, even past midnight" {
  tab = open_two_passes()
  expect totals(tab) == ["108.0 tons", "1 h 22 min", "7:42 AM", "9:02 AM"]

  tab.type(labels.start, "8:00 PM")
  tab.type(labels.delivery, "72")
  enter(tab, labels.cooling, 100)
  expect totals(tab) == ["108.0 tons", "3 h 23 min", "9:36 PM", "12:56 AM next day"]
  expect tab.attribute(labels.clock, "max") == "{25 * 60}"
  expect tab.texts(css(".readout .time")) == ["7:00 PM"]

  for _ in 0..3 { tab.click("Undo") }
  expect pass_times(tab) == two_pass_times and tab.value(labels.delivery) == "180"
}

test "a rate that makes no sense changes nothing, and the limit is given" {
  tab = open_two_passes()
  for entry in ["0", "", "fast", "401"] {
    tab.type(labels.delivery, entry)
    tab.focus(labels.cooling)
    expect tab.value(labels.delivery) == "180" and tab.is_disabled("Undo")
  }

  expect tab.has_text(role(:alert), "400")
}

test "an empty plan has no finishing times" {
  expect totals(open_plan(Plan {})) == ["0.0 tons", "0 min", "—", "—"]
}
