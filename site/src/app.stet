import icons { Icon }
import widgets/dialog { ConfirmDialog }
import widgets/shortcuts { Listener }
import widgets/tabs
import widgets/toasts { ToastList }
import widgets/tooltips { Tooltips }
import ./help { Help }
import ./map/sheet { Sheet }
import ./map/tools { Toolbar }
import ./reports/address_table { AddressTable }
import ./reports/crew_sheet { CrewSheet }
import ./reports/notices { Notices }
import ./sidebar/conditions { Conditions }
import ./sidebar/pass_editor { PassEditor }
import ./sidebar/pass_list { PassList }
import ./sidebar/protections { Protections }
import ./state/desk
import ./state/navigation { Screen }
import ./timeline/timeline { Timeline }

view Page() {
  var listener = Listener()

  <div
    class="planner light"
    on.keydown={
      if @listener.press(event, help.commands_now()) is some(shortcut) { help.run(shortcut) }
    }
    on.beforeinput={if is_browser_undo(event.input_type) { event.prevent_default() }}
  >
    <TopBar/>
    <main><Workspace/></main>
    <aside class="sidebar" aria-label="The plan">
      <Protections/>
      <PassList/>
      <PassEditor/>
      <Conditions/>
    </aside>
    <ConfirmDialog/>
    <Tooltips/>
    <ToastList/>
  </div>
}

// The browser has one Undo list for all of the page's fields. Whichever key or menu asks for it, it
// could change a field that's far from the cursor, and leave it at odds with the plan.
fn is_browser_undo(input_type: Str) -> Bool { input_type is "historyUndo" | "historyRedo" }

view TopBar() {
  var shows_help = false

  <header class="top">
    <h1>"Paving Day Access Planner"</h1>
    <tabs.Tabs
      id="screens"
      aria-label="Views"
      items={Screen.all}
      selected={navigation.screen}
      on.select={navigation.go_to(value)}
    >
      view label(choice) { {choice.title} }
    </tabs.Tabs>
    <UndoButtons/>
    <button class="ghost small" on.click={@shows_help = true}>
      <Icon name={icons.info}/>"Help"
    </button>
  </header>
  if @shows_help { <Help on.close={@shows_help = false}/> }
}

view Workspace() {
  <tabs.Panel id="screens" class="workspace">
    match navigation.screen {
      :sheet => {
        <Toolbar/>
        <Sheet/>
        <Timeline/>
      }
      :addresses => <AddressTable/>
      :notices => <Notices/>
      :crew => <CrewSheet/>
    }
  </tabs.Panel>
}

view UndoButtons() {
  <div class="undo-buttons">
    <button class="ghost small" disabled={not desk.can_undo} on.click={desk.undo()}>
      <Icon name={icons.undo_2}/>"Undo"
    </button>
    <button class="ghost small" disabled={not desk.can_redo} on.click={desk.redo()}>
      <Icon name={icons.redo_2}/>"Redo"
    </button>
  </div>
}
