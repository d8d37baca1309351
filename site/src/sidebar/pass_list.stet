import icons { Icon }
import extra/sortable { Sortable }
import widgets/menus { Menu, MenuItem }
import ../rules/example { example_plan }
import ../rules/hold { holds_of, minutes_held }
import ../rules/run { Run }
import ../rules/span { minutes_per_day }
import ../state/desk
import ../state/drawing
import ../state/selection
import ./clear_button { ClearButton }
import ./time { Time }
import ./width_warning { WidthWarning }

data Row { at: Size, run: Run }

pub view PassList() {
  live rows = List.filled_by(desk.day.runs.size, at => Row { at, run: desk.day.runs[at] })
  live is_overnight = desk.day.runs.any(run => run.opens() >= minutes_per_day)

  task reveal_selection {
    restart on selection.pass

    // Where the list is below the map, scrolling to it would take the map out of sight.
    if Window.matches_media("(max-width: 980px)") { return }
    at = selection.pass else return
    Window.scroll_into_view("pass-{at}")

    // This is the line below the editor's fields.
    Window.scroll_into_view("widths")
  }

  <section class="passes" class.overnight={@is_overnight} tabindex="-1">
    <header>
      <h2>"Passes, in order"</h2>
      <AddMenu/>
      <ClearButton/>
    </header>
    if desk.is_unreadable {
      <p class="verdict broken" role="alert">
        "Your saved plan couldn't be read, so this isn't it."
      </p>
    }
    if @rows.is_empty() {
      <div class="empty">
        <p>"No passes yet. Drag along a lane on the map to lay the first one."</p>
        <button on.click={desk.change(plan => plan = example_plan())}>
          "Load the example day"
        </button>
      </div>
    } else {
      <Sortable
        items={@rows}
        id={row => row.run.pass.id()}
        name={row => row.run.pass.lane.title()}
        label="Passes"
        class="pass-list"
        on.move={desk.change(plan => plan.sequence.move(value.from.index, value.to.index))}
      >
        view row(item) { <PassRow at={item.at} run={item.run}/> }
      </Sortable>
    }
  </section>
}

view AddMenu() {
  live gaps = desk.plan.sequence.first_gaps()

  <Menu class="ghost small" disabled={@gaps.is_empty()}>
    view label() { <Icon name={icons.plus}/>"Add" }
    for gap in @gaps key gap.lane {
      <MenuItem on.click={drawing.lay(gap)}>{gap.lane.title()}</MenuItem>
    }
  </Menu>
}

view PassRow(at: Size, run: Run) {
  live is_selected = selection.pass == at
  live held = minutes_held(holds_of(run))

  <div id="pass-{at}" class="pass" class.selected={@is_selected}>
    <button
      class="plain pass-summary"
      aria-expanded={@is_selected}
      on.click={selection.select_pass(if @is_selected { none } else { run.pass.id() })}
    >
      <span class="pass-number">"{at + 1}"</span>
      <b>{run.pass.lane.title()}</b>
      <small>
        <Time minute={run.start()}/> " – " <Time minute={run.end()}/>
        " · open " <Time minute={run.opens()}/>
      </small>
      <WidthWarning pass={run.pass}/>
    </button>
    <button
      class="ghost icon small"
      aria-label="Reverse pass {at + 1}"
      data-tip="Reverse direction"
      on.click={desk.change(plan => plan.sequence.reverse(at))}
    >
      <Icon name={icons.arrow_left_right}/>
    </button>
    <button
      class="ghost icon small"
      aria-label="Delete pass {at + 1}"
      data-tip="Delete"
      on.click={desk.change(plan => plan.sequence.remove(at))}
    >
      <Icon name={icons.trash_2}/>
    </button>
    if @held > 0 { <span class="time-held">"Held {@held} min"</span> }
  </div>
}
