// Every kind of edit, made through the page's controls, for the tests of Undo and of saving.
import test_tabs { BrowserTab, css, role, wait }
import ../driver { clear_plan, click_map, enter, point_at, search, select_pass }
import ../labels
import ../map/geometry { lane_center, panel_center }
import ../rules/plan { Plan }
import ../wording

// Every control that changes the plan.
pub type Edit =
  | stroke
  | click_lane
  | add_from_menu
  | split_on_map
  | split_in_editor
  | move
  | reverse
  | reverse_by_key
  | delete
  | delete_by_key
  | width
  | thickness
  | wait
  | start
  | lunch
  | delivery
  | cooling
  | protect_fire_station
  | protect_school
  | dismissal
  | dismissal_minutes
  | search
  | clear
  | load_example

// Makes the edit with a value that differs from the plan's. One that needs a pass takes that at
// `at`.
pub fn make(tab: BrowserTab, kind: Edit, plan: Plan, at: Size) {
  passes = plan.sequence.passes
  gap = plan.sequence.first_gaps().max_by(it => it.panel_count()) else panic("the map is full")
  if kind is :split_in_editor | :reverse_by_key | :delete_by_key | :width | :thickness | :wait {
    select_pass(tab, at)
  }

  match kind {
    :stroke => {
      (from, to) = (panel_center(gap.panel_after(5)), panel_center(gap.panel_after(1)))
      point_at(tab, from.x, from.y)
      tab.pointer_down()
      point_at(tab, to.x, to.y)
      tab.pointer_up()
    }
    :click_lane => {
      middle = panel_center(gap.panel_after(3))
      click_map(tab, middle.x, middle.y)
    }
    :add_from_menu => {
      tab.click("Add")
      tab.click(role(:menuitem, gap.lane.title()))
    }
    :split_on_map => {
      cut = lane_center(passes[at].lane, F64(passes[at].low() + 1))
      tab.click("Split")
      click_map(tab, cut.x, cut.y)
      tab.click("Lay")
    }
    :split_in_editor => tab.click("Split pass")
    :move => tab.drag(css("#pass-1 b"), css("#pass-0 b"))
    :reverse => tab.click("Reverse pass {at + 1}")
    :reverse_by_key => tab.press_in("Close pass", "r")
    :delete => tab.click("Delete pass {at + 1}")
    :delete_by_key => tab.press_in("Close pass", "delete")
    :width => enter(tab, labels.width, 8 + (passes[at].width + 1) % 8)
    :thickness => tab.type(labels.thickness, wording.inches(passes[at].thickness + 3))
    :wait => enter(tab, labels.wait_first, passes[at].wait + 25)
    :start => tab.type(labels.start, wording.time(plan.start + 45))
    :lunch => tab.type(labels.lunch, "After 3 hours")
    :delivery => enter(tab, labels.delivery, plan.delivery + 35)
    :cooling => enter(tab, labels.cooling, plan.cooling + 15)
    :protect_fire_station => tab.click("Protect the fire station all day")
    :protect_school => tab.click("Protect the school")
    :dismissal => tab.type(labels.dismissal_begins, wording.time(plan.dismissal - 90))
    :dismissal_minutes => tab.type(labels.dismissal_lasts, "{plan.dismissal_minutes - 15} min")
    :search => {
      search(tab)

      // Its report covers part of the map until it fades.
      wait(13s)
    }
    :clear => clear_plan(tab)
    :load_example => tab.click("Load the example day")
  }
}
