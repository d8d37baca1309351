import test_tabs { BrowserTab, css, open_tab }
import ../driver { click_map, open_plan, select_pass }
import ../rules/helpers { detour, pass_on, plan_of }

with test_tabs

const dots = css(".sheet > .paver-route .dots")

// The street of each panel that the route is drawn through, in order.
fn traced(tab: BrowserTab) -> List<Text> {
  (tab.attribute(dots, "points") else "").words().list().map(point => {
    panel = panels.first_where(it => svg_points([panel_center(it).point()]) == point)
      else panic("that's not the middle of a panel")
    "{panel.lane.street.title}"
  })
}

test "a selected pass shows the paver's way round the hot asphalt" {
  tab = open_plan(plan_of(detour))
  expect tab.count(dots) == 0
  select_pass(tab, 2)
  streets = traced(tab)
  expect (streets.size - 1) * 25 == 925
  expect Set.of(streets).keys() == ["Birch Street", "Alder Avenue", "Depot Street", "Mill Road"]
  points = tab.attribute(dots, "points") else ""
  expect points.starts_with("687.5,212.5 ") and points.ends_with(" 662.5,462.5")
}

test "the first pass has no route, nor has one that carries straight on" {
  tab = open_plan(plan_of([pass_on(:alder, :left, 0, 5), pass_on(:alder, :left, 5, 9)]))
  select_pass(tab, each(0, 1))
  expect tab.count(dots) == 0
}

test "the route runs under a way out and every number, and Help tells them apart" {
  tab = open_tab("/")
  select_pass(tab, 1)
  click_map(tab, 587, 103)
  expect tab.count(dots) == 1 and tab.count(css(".paver-route ~ .way-out .route")) == 1
  expect tab.count(css(".sheet > .paver-route ~ .arrow .order")) == 10
  tab.click("Help")
  for words in ["yellow dots", "green dashes", "purple"] {
    expect tab.has_text(css("dialog"), words)
  }
}
