import test_tabs { BrowserTab, css, open_tab }
import ../driver {
  clear_plan, enter_wait, go_to, lunch_hours, move_and_holds, open_plan, pass_times, paver_bars,
  save_plan,
}
import ../labels
import ../rules/day { Day }
import ../rules/helpers {
  busy_plan, busy_plan_with_lunch, down_and_back, pass_on, plan_of, trucks_shut_out,
  walled_off_court,
}
import ../rules/pass { Pass }
import ../rules/plan { Plan }

with test_tabs

fn lines(tab: BrowserTab) -> List<Text> {
  go_to(tab, :crew)
  tab.texts(css(".crew-sheet tbody tr"))
}

fn figures(tab: BrowserTab) -> List<Text> { tab.texts(css(".crew-sheet dd")) }
fn warnings(tab: BrowserTab) -> List<Text> { tab.texts(css(".crew-sheet .broken")) }

test "the example's sheet has its passes, its hold, its totals and its broken protections" {
  tab = open_tab("/")
  listed = lines(tab)
  expect listed.size == 11
    and listed[6..8] == [
      "Hold before pass 7, 6 min: no way for the paver. The paver stands on Mill Road at 11+50. "
        + "12:18 PM 12:24 PM",
      "7 Schoolhouse Loop, outer lane 11+50 to 0+00 12 ft 2 in 165.6 720.0 12:39 PM 2:01 PM 3:21 PM",
    ]

  expect listed[10].ends_with("59.4 1,004.4 4:13 PM 4:43 PM 6:03 PM")
  expect figures(tab) == ["120 tons an hour", "40 minutes an inch", "1,004.4 tons", "6 min"]
  school = "Protection broken: 45 Schoolhouse Loop (school) is cut off 2:53 PM – 3:15 PM"
  expect warnings(tab)
    == ["Protection broken: 39 Mill Road (fire station) is cut off 8:52 AM – 9:13 AM", school]
  tab.click("Protect the fire station all day")
  expect warnings(tab) == [school]
}

test "a hold in mid-pass comes below its pass, and the sheet follows edits and Undo" {
  tab = open_plan(plan_of(down_and_back))
  held = lines(tab)
  expect held == [
    "1 Heron Way, north lane 4+50 to 0+00 11 ft 2 in 59.4 59.4 7:00 AM 7:20 AM 8:40 AM",
    "2 Heron Way, south lane 0+00 to 4+50 11 ft 2 in 59.4 118.8 7:25 AM 8:59 AM 10:19 AM",
    "Hold during pass 2, 74 min: no way for the trucks. The paver stands on Heron Way at 0+25. "
      + "7:26 AM 8:40 AM",
  ]

  expect figures(tab)[3] == "1 h 14 min" and warnings(tab) == []
  tab.click("Reverse pass 2")
  expect lines(tab).size == 2 and figures(tab)[3] == "0 min"
  tab.click("Undo")
  expect lines(tab) == held
  clear_plan(tab)
  expect tab.is_visible("This plan has no passes, so there's no crew sheet to print.")
}

test "each wait has its own line, and isn't counted as time held" {
  tab = open_plan(plan_of(walled_off_court.map(pass => Pass { ..pass, wait: 30 })))
  listed = lines(tab)
  expect listed.size == 5 and listed[0] == "Wait before pass 1, 30 min 7:00 AM 7:30 AM"
  expect listed[2..4] == [
    "Wait before pass 2, 30 min 7:52 AM 8:22 AM",
    "Hold before pass 2, 37 min: no way for the paver. The paver stands on Depot Street at 4+50. "
      + "8:22 AM 8:59 AM",
  ]

  expect figures(tab)[3] == "37 min"
}

test "a hold for trucks at a pass's first panel comes above it" {
  expect lines(open_plan(plan_of(trucks_shut_out)))[1]
    == "Hold before pass 2, 74 min: no way for the trucks. The paver stands on Wren Court at 0+00. "
      + "7:15 AM 8:29 AM"
}

// Each of these plans has holds of both kinds.
test "the sheet, the list, the editor and the timeline give the same times" {
  set_time_limit(180s)
  tab = open_plan(busy_plan(each(1, 4, 19)))

  // No bar is drawn less than two pixels wide, so a minute needs that much room.
  tab.resize(6000, 800)
  (listed, bars) = (pass_times(tab), paver_bars(tab, ".hold"))
  go_to(tab, :crew)
  passes = tab.texts(css(".pass-line > :nth-last-child(-n + 3)"))
  expect passes.chunks(3).map(it => "{it[0]} – {it[1]} · open {it[2]}") == listed
  holds = tab.texts(css(".hold-line > :is(:nth-child(3), :nth-child(4))"))
    .chunks(2)
    .map(it => "{it[0]} – {it[1]}")
  expect holds.size >= 3 and holds == bars

  in_editor = List
    .filled_by(listed.size, at => at)
    .filter(at => tab.count(css("#pass-{at} .time-held")) > 0)
    .flat_map(at => move_and_holds(tab, at)[1..].map(line => "{line.cut_text(": ").0}"))
  expect in_editor == holds.map(hours => "Held {hours}")
}

// A Letter page with margins of three quarters of an inch has 672 by 912 pixels.
fn expect_one_letter_page(tab: BrowserTab) {
  tab.resize(672, 912)
  tab.set_printing(true)
  table = tab.bounding_box(css(".crew-sheet table"))
  expect table.x + table.width <= 672.0 and tab.bounding_box(css(".planner")).height <= 912.0
}

test "the sheet prints by itself, and the example's fits one Letter page" {
  set_time_limit(120s)
  tab = open_tab("/")
  on_screen = lines(tab)
  expect_one_letter_page(tab)
  expect tab.texts(css(".crew-sheet tbody tr")) == on_screen
  expect not tab.is_visible(css(".top, .sidebar, .print-bar, .door-notice"))

  tab.set_printing(false)
  go_to(tab, :notices)
  tab.set_printing(true)
  expect tab.is_visible(css(".door-notice")) and not tab.is_visible(css(".crew-sheet"))
}

test "lunch has a line above the next pass's wait, and the sheet still fits one Letter page" {
  set_time_limit(120s)
  tab = open_tab("/")
  tab.type(labels.lunch, "After 5 hours")
  enter_wait(tab, 6, 20)
  listed = lines(tab)
  expect listed.size == 12 and figures(tab)[3] == "0 min"
  expect listed[6..9] == [
    "Lunch before pass 7, 30 min 12:18 PM 12:48 PM",
    "Wait before pass 7, 20 min 12:48 PM 1:08 PM",
    "7 Schoolhouse Loop, outer lane 11+50 to 0+00 12 ft 2 in 165.6 720.0 1:23 PM 2:45 PM 4:05 PM",
  ]

  expect_one_letter_page(tab)
}

test "the sheet, the setting and the timeline give the same lunch" {
  set_time_limit(120s)
  tab = open_plan(busy_plan_with_lunch(each(1, 4, 19)))
  bars = paver_bars(tab, ".lunch")
  go_to(tab, :crew)
  hours = tab.texts(css(".lunch-line .clock")).join(" – ")
  expect bars == [hours] and lunch_hours(tab) == hours
}

const no_lunch = css(".crew-sheet p", text: "No lunch in this plan")

test "the sheet says when the crew gets no lunch, above its lines, on screen and on paper" {
  set_time_limit(120s)
  passes = [pass_on(:mill, :left, 64, 0), pass_on(:mill, :right, 0, 64)]
  var plan = Plan { ..plan_of(passes), delivery: 60, lunch_after: 5 }
  plan.sequence.split(1, 32)
  tab = open_plan(plan)
  go_to(tab, :crew)
  expect tab.texts(css(".pass-line > :nth-last-child(2)"))[1..] == ["1:20 PM", "3:25 PM"]
  for is_printing in [true, false] {
    tab.set_printing(is_printing)
    expect tab.is_visible(no_lunch)
    expect tab.bounding_box(no_lunch).y < tab.bounding_box(css(".crew-sheet table")).y
  }

  enter_wait(tab, 2, 1)
  expect not tab.is_visible(no_lunch)
  expect lines(tab)[2] == "Lunch before pass 3, 30 min 1:20 PM 1:50 PM"
  expect pass_times(tab)[2].starts_with("1:51 PM – 3:56 PM")
  tab.type(labels.lunch, "None")
  expect not tab.has_text(css(".crew-sheet"), "unch")
}

// Each day is tried as it grows, from too short for lunch to long enough.
test "with Lunch set the sheet has either its line or says that there's none, and with None neither" {
  set_time_limit(180s)
  full = busy_plan_with_lunch(each(1, 4, 19))
  tab = open_plan(full)
  go_to(tab, :crew)
  var outcomes = Set<Bool>()
  for count in 1..=full.sequence.passes.size {
    plan = Plan { ..full, sequence: plan_of(full.sequence.passes[..count]).sequence }
    has_lunch = Day(plan).lunch() is not none
    outcomes.add(has_lunch)
    save_plan(tab, plan)
    expect tab.is_visible(css(".lunch-line")) == has_lunch and tab.is_visible(no_lunch) != has_lunch
    save_plan(tab, Plan { ..plan, lunch_after: none })
    expect not tab.has_text(css(".crew-sheet"), "unch")
    expect not tab.name_of(css(".crew-sheet .lines")).contains("unch")
  }

  expect outcomes.size == 2
}

test "no column runs off the paper when the work runs for days" {
  set_time_limit(120s)
  tab = open_plan(Plan { ..busy_plan(1), delivery: 50, cooling: 120, start: 20 * 60 })
  expect lines(tab).any(line => line.contains("2 days later"))
  tab.resize(672, 912)
  tab.set_printing(true)
  table = tab.bounding_box(css(".crew-sheet table"))
  expect table.x + table.width <= 672.0
}

test "the tons so far stand clear of the start, on the screen and on paper" {
  tab = open_tab("/")
  go_to(tab, :crew)
  if each(false, true) {
    tab.resize(672, 912)
    tab.set_printing(true)
  }

  tons = tab.bounding_box(css("thead span", text: "Tons so far"))
  expect tab.bounding_box(css("thead span", text: "Start")).x - (tons.x + tons.width) >= 24.0
}
