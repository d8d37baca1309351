// The proofs stop at the Snapshot, so these measure what Chromium draws of one.
import test_tabs { BrowserTab, css, open_tab }
import ../driver { click_map, move_and_holds, open_plan, select_pass, set_clock }
import ../rules/addresses { addresses }
import ../rules/day { Day, Snapshot }
import ../rules/example { example_plan }
import ../rules/helpers {
  at, depot_west_lane, down_and_back, pass_on, plan_of, trucks_shut_out, walled_off_court,
}
import ../rules/surface { Surface }
import ./buildings { mouth_of }
import ./geometry { Point, sheet_width }

with test_tabs

// The example has every kind of surface then, and pavement that's walled in.
fn open_late_morning() -> (BrowserTab, Snapshot) {
  tab = open_tab("/")
  set_clock(tab, 11, 15)
  (tab, Day(example_plan()).at(at(11, 15)))
}

fn places_where(is_wanted: fn(Int) -> Bool) -> List<Int> {
  List.filled_by(panels.size, place => place).filter(is_wanted)
}

// Expects one element for each place, in order, with its middle within `feet` of the panel's.
fn expect_drawn_at(tab: BrowserTab, selector: Str, places: [Int], feet: F64) {
  sheet = tab.bounding_box(css(".sheet"))
  boxes = tab.bounding_boxes(css(selector))
  expect boxes.size == places.size and places.size > 0
  for i, box in boxes {
    middle = Point {
      x: (box.x + box.width / 2.0 - sheet.x) * sheet_width / sheet.width,
      y: (box.y + box.height / 2.0 - sheet.y) * sheet_width / sheet.width,
    }

    expect middle.distance_to(panel_center(panels[places[i]]).point()) <= feet
  }
}

test "each surface, dot, driveway and flag is drawn at its own panel" {
  set_time_limit(120s)
  (tab, snapshot) = open_late_morning()

  // Panels are 25 feet apart, and a turnaround's bulge moves a middle by less than 10.
  for name in ["untouched", "milled", "hot", "open"] {
    places = places_where(place => snapshot.surfaces[place].name == name)
    expect_drawn_at(tab, ".pavement .surface-{name}", places, 10.0)
  }

  expect_drawn_at(
    tab,
    ".sheet > .stranded",
    places_where(place => snapshot.is_stranded(place)),
    1.0,
  )

  // These stand back from the curb, which is at most 30 feet from the middle of the lane.
  driveways = addresses.flat_map(address => address.driveways)
  expect_drawn_at(tab, ".driveway", driveways, 55.0)
  blocked = driveways.filter(place => not snapshot.search.is_reached[place])
  expect_drawn_at(tab, ".address .flag", blocked, 44.0)
}

const styles: [u8] = embed "../../styles/sheet.css"

// A test can't read an SVG's pixels, so this only notices a style that's lost or renamed.
test "each surface has a style of its own" {
  for surface in Surface.all { expect styles.contains("\n.surface-{surface.name} \{") }
}

test "a way out over several streets is drawn through every one of its panels" {
  set_time_limit(120s)
  (tab, snapshot) = open_late_morning()
  home = addresses.first_where(it => it.title() == "19 Quarry Court") else panic("no such address")
  door = mouth_of(home.driveways[0]).ahead(40.0)
  click_map(tab, door.x, door.y)

  way = snapshot.way_out(home).map(place => panels[place])
  expect Set.of(way.map(panel => panel.lane.street)).size >= 3

  // The first point is at the house.
  drawn = tab.attribute(css(".route"), "points") else ""
  expect drawn.cut(' ').1 == svg_points(way.map(panel => panel_center(panel).point()))
}

test "the legend explains every surface and mark on the streets, and the dots on Wren Court" {
  tab = open_tab("/")
  set_clock(tab, 11, 30)
  keys = [
    (".surface-untouched", "No work"),
    (".surface-milled", "Milled"),
    (".surface-hot", "Hot, closed"),
    (".surface-open", "Cool, open"),
    (".flag", "No way out"),
    (".stranded", "Pavement that's walled in"),
  ]

  for (symbol, meaning) in keys {
    expect tab.count(css(".sheet {symbol}")) > 1
    expect tab.texts(css(".legend {symbol} + text")) == [meaning]
  }
}

test "the legend explains the held paver and its route" {
  tab = open_tab("/")
  set_clock(tab, 12, 20)
  select_pass(tab, 6)
  for (symbol, meaning) in [
    (".held-tag", "Crew forced to stand"),
    (".paver-route", "Paver's route"),
  ] {
    expect tab.count(css(".sheet > {symbol}")) == 1
    expect tab.texts(css(".legend {symbol} + text")) == [meaning]
  }
}

// Where the paver is drawn as held at this time, or "" if it isn't.
fn held_at(tab: BrowserTab, hour: Int, minute: Int) -> Text {
  set_clock(tab, hour, minute)
  is_held = tab.count(css(".paver.held")) == 1
  expect tab.count(css(".sheet > .held-tag")) == if is_held { 1 } else { 0 }
  if is_held { tab.attribute(css(".paver"), "transform") else "" } else { "" }
}

// Heron Way begins at x = 925.
test "a paver that's held in mid-pass stands at the end of its mat, and all ahead stays milled" {
  tab = open_plan(plan_of(down_and_back))
  for (hour, minute) in [(7, 26), (8, 0), (8, 39)] {
    expect held_at(tab, hour, minute) == "translate(950.0 637.5) rotate(0)"
    expect tab.count(css(".pavement .surface-milled")) == 17
  }

  for (hour, minute) in [(7, 25), (8, 40)] {
    expect held_at(tab, hour, minute) == "" and tab.count(css(".paver")) == 1
  }
}

test "a held paver stands where it stopped, or at the next pass once it has moved" {
  tab = open_plan(plan_of(walled_off_court))
  expect held_at(tab, 7, 22) == "translate(337.5 450.0) rotate(90)" and held_at(tab, 8, 29) == ""
  other = open_plan(plan_of(trucks_shut_out))
  expect held_at(other, 7, 14) == ""
    and held_at(other, 7, 15) == "translate(325.0 187.5) rotate(180)"
}

test "a paver that's held on the sheet's top edge has its tag below it, wholly on the sheet" {
  set_time_limit(120s)
  passes = [pass_on(:depot, :left, 18, 0), depot_west_lane.reversed(), pass_on(:wren, :left, 10, 0)]
  tab = open_plan(plan_of(passes))
  expect move_and_holds(tab, 2)[1..] == ["Held 7:51 AM – 9:02 AM: no way for the paver"]
  expect held_at(tab, 7, 51) == "translate(337.5 0.0) rotate(270)"
  sheet = tab.bounding_box(css(".sheet"))
  (paver, tag) = (tab.bounding_box(css(".paver")), tab.bounding_box(css(".sheet > .held-tag")))
  expect tag.y > paver.y + paver.height / 2.0
  expect sheet.y <= tag.y and tag.y + tag.height <= sheet.y + sheet.height
  expect sheet.x <= tag.x and tag.x + tag.width <= sheet.x + sheet.width
}
