// The proofs stop at the Snapshot, so these measure what Chromium draws of one.
import test_tabs { BrowserTab, css, open_tab, wait }
import ../driver { click_map, flagged, open_plan, set_clock }
import ../labels
import ../rules/addresses { addresses }
import ../rules/day { Day, Snapshot }
import ../rules/example { example_plan }
import ../rules/helpers { at, depot_west_lane, plan_of }
import ../rules/surface { Surface }
import ./buildings { mouth_of }
import ./geometry { Point, sheet_width }

with test_tabs

// The example has every kind of surface then, and pavement that's walled in.
fn open_late_morning() -> (BrowserTab, Snapshot) {
  tab = open_tab("/")
  set_clock(tab, 11, 15)
  (tab, Day(example_plan()).at(at(11, 15)))
}

fn places_where(is_wanted: fn(Int) -> Bool) -> List<Int> {
  List.filled_by(panels.size, place => place).filter(is_wanted)
}

// Expects one element for each place, in order, with its middle within `feet` of the panel's.
fn expect_drawn_at(tab: BrowserTab, selector: Str, places: [Int], feet: F64) {
  sheet = tab.bounding_box(css(".sheet"))
  boxes = tab.bounding_boxes(css(selector))
  expect boxes.size == places.size and places.size > 0
  for i, box in boxes {
    middle = Point {
      x: (box.x + box.width / 2.0 - sheet.x) * sheet_width / sheet.width,
      y: (box.y + box.height / 2.0 - sheet.y) * sheet_width / sheet.width,
    }

    expect middle.distance_to(panel_center(panels[places[i]]).point()) <= feet
  }
}

test "each surface, dot, driveway and flag is drawn at its own panel" {
  set_time_limit(120s)
  (tab, snapshot) = open_late_morning()

  // Panels are 25 feet apart, and a turnaround's bulge moves a middle by less than 10.
  for name in ["untouched", "milled", "hot", "open"] {
    places = places_where(place => snapshot.surfaces[place].name == name)
    expect_drawn_at(tab, ".pavement .surface-{name}", places, 10.0)
  }

  expect_drawn_at(
    tab,
    ".sheet > .stranded",
    places_where(place => snapshot.is_stranded(place)),
    1.0,
  )

  // These stand back from the curb, which is at most 30 feet from the middle of the lane.
  driveways = addresses.flat_map(address => address.driveways)
  expect_drawn_at(tab, ".driveway", driveways, 55.0)
  blocked = driveways.filter(place => not snapshot.search.is_reached[place])
  expect_drawn_at(tab, ".address .flag", blocked, 44.0)
}

const styles: [u8] = embed "../../styles/sheet.css"

// A test can't read an SVG's pixels, so this only notices a style that's lost or renamed.
test "each surface has a style of its own" {
  for surface in Surface.all { expect styles.contains("\n.surface-{surface.name} \{") }
}

test "a way out over several streets is drawn through every one of its panels" {
  set_time_limit(120s)
  (tab, snapshot) = open_late_morning()
  home = addresses.first_where(it => it.title() == "19 Quarry Court") else panic("no such address")
  door = mouth_of(home.driveways[0]).ahead(40.0)
  click_map(tab, door.x, door.y)

  way = snapshot.way_out(home).map(place => panels[place])
  expect Set.of(way.map(panel => panel.lane.street)).size >= 3

  // The first point is at the house.
  drawn = tab.attribute(css(".route"), "points") else ""
  expect drawn.cut(' ').1 == svg_points(way.map(panel => panel_center(panel).point()))
}

test "the example's 276 panels all begin milled, and all end open" {
  tab = open_tab("/")
  tab.type(labels.clock, "419")
  expect tab.count(css(".pavement .surface-milled")) == 276
  tab.type(labels.clock, "1020")
  tab.click("Play the day")
  wait(5s)
  expect tab.count(css(".pavement .surface-open")) == 276
  expect tab.is_visible("Play the day") and tab.is_visible("Everyone can get out")
}

test "the surfaces, the paver and the flags all follow the clock" {
  tab = open_plan(plan_of([depot_west_lane]))
  set_clock(tab, 7, 9)
  expect ["milled", "hot", "open"].map(name => tab.count(css(".pavement .surface-{name}")))
    == [10, 8, 0]
  expect tab.attribute(css(".paver"), "transform") == "translate(337.5 200.0) rotate(90)"
  expect flagged(tab) == ["4", "6", "12", "17", "18"] and tab.is_visible("5 addresses cut off")
  expect tab.count(css(".sheet > .stranded")) == 20

  set_clock(tab, 8, 29)
  expect ["milled", "hot", "open"].map(name => tab.count(css(".pavement .surface-{name}")))
    == [0, 11, 7]
  expect flagged(tab) == ["26"] and tab.count(css(".paver, .sheet > .stranded")) == 0
}

test "the hot panels are drawn behind the paver, and the newest is the hottest" {
  tab = open_plan(plan_of([depot_west_lane]))
  set_clock(tab, 7, 0)
  hot = css(".pavement .surface-hot")
  points = tab.attribute(hot, "points") else ""
  expect points.starts_with("325.0,0.0") and points.ends_with("325.0,25.0 350.0,25.0 350.0,0.0")
  expect tab.attribute(hot, "style") == "--heat: 1;"
}
