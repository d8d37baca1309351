import test_tabs { BrowserTab, css, open_tab, role, wait }
import ../driver {
  click_map, open_plan, open_two_passes, pass_lanes, point_at, set_clock, tap_map, totals,
}
import ../rules/helpers { depot_west_lane, plan_of }
import ../rules/streets { Lane }
import ../wording
import ./geometry { lane_center }

with test_tabs

// Alder Avenue begins at x = 375, and its inner lane is free from x = 625 on.
const inner_lane = 187.0

fn begin_stroke(tab: BrowserTab, from: F64, to: F64) {
  point_at(tab, from, inner_lane)
  tab.pointer_down()
  point_at(tab, to, inner_lane + 40.0)
}

fn selected_facts(tab: BrowserTab) -> Text { tab.texts(css(".facts")).join("") }

test "the sheet names every street" {
  tab = open_tab("/")
  expect tab.count(css(".street-name")) == 8
}

test "a drag lays a pass in its own direction, even if it strays from the lane" {
  tab = open_two_passes()
  begin_stroke(tab, 860, 760)
  expect tab.texts(css(".hint")) == ["Alder Avenue, inner lane: 5+00 to 3+75 · 125 ft · 18.0 tons"]
  expect pass_lanes(tab).size == 2
  tab.pointer_up()
  expect selected_facts(tab).starts_with("5+00 to 3+75") and totals(tab)[0] == "126.0 tons"

  // This one runs into the pass that ends at 2+50.
  begin_stroke(tab, 710, 400)
  tab.pointer_up()
  expect selected_facts(tab).starts_with("3+50 to 2+50")
}

test "a drag that stays inside one panel has a direction too" {
  tab = open_two_passes()
  begin_stroke(tab, 872, 853)
  tab.pointer_up()
  expect selected_facts(tab).starts_with("5+00 to 4+75")
}

test "a drag of any length, either way, paves the panels that it touches in its own direction" {
  set_time_limit(180s)
  tab = open_plan(plan_of([]))
  by_finger = each(false, true)

  // Schoolhouse Loop runs south at the first of these, round a bend, east, and then north.
  lane = Lane { street: :schoolhouse, side: :right }
  for (low, high) in [(2, 3), (9, 10), (20, 21), (43, 44), (15, 17), (25, 36)] {
    for (from, to) in [(low, high), (high, low)] {
      inward = if from < to { 0.1 } else { -0.1 }
      (start, end) = (lane_center(lane, F64(from) + inward), lane_center(lane, F64(to) - inward))
      if by_finger {
        tab.finger_down(css(".sheet"), start.x, start.y)
        tab.finger_move(css(".sheet"), end.x, end.y)
        tab.finger_up()
      } else {
        point_at(tab, start.x, start.y)
        tab.pointer_down()
        point_at(tab, end.x, end.y)
        tab.pointer_up()
      }

      expect selected_facts(tab).starts_with("{wording.station(from)} to {wording.station(to)} ")
      tab.click("Undo")
    }
  }
}

test "a click paves all that's free, and a second click only selects it" {
  tab = open_two_passes()
  for _ in 0..2 { click_map(tab, 860, inner_lane) }
  expect selected_facts(tab).starts_with("2+50 to 9+00") and pass_lanes(tab).size == 3
  click_map(tab, 500, 162)
  expect tab.texts(css(".arrow.selected text")) == ["1"]
}

test "a click on a driveway's flag picks its address, and paves nothing" {
  tab = open_plan(plan_of([depot_west_lane]))
  set_clock(tab, 7, 30)
  expect tab.count(css(`.flag[transform="translate(187.5 136.0)"]`)) == 1
  click_map(tab, 187.5, 136)
  expect pass_lanes(tab) == ["Depot Street, west lane"]
  expect tab.is_visible("12 Wren Court") and tab.is_visible("No way out until 8:29 AM")
}

test "Escape, an interrupted touch and a second finger each drop the stroke" {
  tab = open_two_passes()
  begin_stroke(tab, 860, 760)
  tab.press("escape")
  tab.pointer_up()

  tab.finger_down(css(".sheet"), 860, inner_lane)
  tab.finger_move(css(".sheet"), 760, inner_lane)
  expect tab.count(css(".draft.stroking")) == 1
  tab.cancel_touch()

  tab.finger_down(css(".sheet"), 860, inner_lane)
  tab.finger_down(css(".sheet"), 700, 487, finger: 2)
  tab.finger_up(finger: 2)
  tab.finger_up()
  expect pass_lanes(tab).size == 2 and tab.is_disabled("Undo")
}

test "a stroke lands in the same place when the sheet is zoomed in" {
  tab = open_two_passes()
  tab.click("Zoom in")
  wait(1s)
  point_at(tab, 610, 487)
  tab.pointer_down()
  point_at(tab, 990, 487)
  tab.pointer_up()
  expect pass_lanes(tab)[2] == "Mill Road, south lane"
    and selected_facts(tab).starts_with("6+00 to 10+00")
}

test "the split tool cuts once where it says it will, and lays nothing" {
  tab = open_two_passes()
  before = totals(tab)
  tab.click("Split")
  point_at(tab, 570, 162)
  expect tab.texts(css(".hint")) == ["Split pass 1 at station 2+00."]
  for _ in 0..2 { click_map(tab, 570, 162) }
  expect selected_facts(tab).starts_with("0+00 to 2+00")
  click_map(tab, 860, inner_lane)
  expect pass_lanes(tab).size == 3 and totals(tab) == before
}

test "a pinch that begins on a pass doesn't split it" {
  tab = open_two_passes()
  tab.click("Split")
  tab.finger_down(css(".sheet"), 570, 162)
  tab.finger_down(css(".sheet"), 770, 162, finger: 2)
  tab.finger_up()
  tab.finger_up(finger: 2)
  expect pass_lanes(tab).size == 2
}

test "a pinch whose second finger lands on a free lane doesn't pave it" {
  tab = open_two_passes()
  tab.finger_down(css(".sheet"), 1300, 100)
  tab.finger_down(css(".sheet"), 900, 487, finger: 2)
  tab.finger_move(css(".sheet"), 700, 600, finger: 2)
  tab.finger_up(finger: 2)
  tab.finger_up()
  expect pass_lanes(tab).size == 2
}

// Open ground, a house, the second pass and a free lane.
const kinds_of_place: List<(F64, F64)> = [(1300, 100), (587, 103), (550, 187), (900, 487)]

test "several fingers never change the plan, whatever they land on" {
  set_time_limit(300s)
  tab = open_two_passes()
  tab.click(each("Lay", "Split"))
  for first in kinds_of_place {
    for other in kinds_of_place {
      for fingers in 2..=3 {
        for finger in 1..=fingers {
          (x, y) = if finger == 1 { first } else { other }
          tab.finger_down(css(".sheet"), x + 5.0 * F64(finger), y, finger: finger)
        }

        for finger in reverse 1..=fingers { tab.finger_up(finger: finger) }
        expect tab.is_disabled("Undo")
        wait(1s)
      }
    }
  }

  // One finger still does.
  for (x, y) in kinds_of_place { tap_map(tab, x, y) }
  expect pass_lanes(tab).size == 3
}

test "a hand that touches the screen during a mouse's or a pen's stroke paves nothing" {
  tab = open_two_passes()
  begin_stroke(tab, 860, 760)
  tap_map(tab, 900, 487)
  tab.pointer_up()
  expect pass_lanes(tab).size == 2
}

test "leaving the sheet drops a stroke" {
  tab = open_two_passes()
  begin_stroke(tab, 860, 760)
  tab.press_in(role(:tab, "Plan sheet"), "left")
  tab.pointer_up()
  tab.press("right")
  expect tab.count(css(".sheet")) == 1
    and tab.count(css(".draft.stroking")) == 0
    and pass_lanes(tab).size == 2
}

test "a double click on a free lane lays one pass, and doesn't zoom" {
  tab = open_two_passes()
  before = tab.bounding_box(css(".sheet"))
  point_at(tab, 860, inner_lane)
  tab.double_click(css(".sheet"))
  wait(1s)
  expect pass_lanes(tab).size == 3 and tab.bounding_box(css(".sheet")) == before
}

test "a pass can be added from a menu, without the map" {
  set_time_limit(120s)
  tab = open_two_passes()
  tab.click("Add")
  tab.click("Birch Street, east lane")
  expect selected_facts(tab).starts_with("2+50 to 0+00")
  tab.click("Add")
  expect tab.count(role(:menuitem)) == 15
}
