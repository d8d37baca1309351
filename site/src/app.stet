import icons { Icon }
import widgets/dialog { ConfirmDialog }
import widgets/tabs
import widgets/toasts { ToastList }
import widgets/tooltips { Tooltips }
import ./help { Help }
import ./keys
import ./map/sheet { Sheet }
import ./map/tools { Toolbar }
import ./reports/address_table { AddressTable }
import ./reports/crew_sheet { CrewSheet }
import ./reports/notices { Notices }
import ./sidebar/conditions { Conditions }
import ./sidebar/pass_editor { PassEditor }
import ./sidebar/pass_list { PassList }
import ./sidebar/protections { Protections }
import ./state/desk
import ./state/navigation { Screen }
import ./timeline/timeline { Timeline }

view Page() {
  <div
    class="planner light"
    on.keydown={keys.press(event)}
    on.beforeinput={keys.block_browser_undo(event)}
  >
    <TopBar/>
    <main><Workspace/></main>
    <aside class="sidebar" aria-label="The plan">
      <Protections/>
      <PassList/>
      <PassEditor/>
      <Conditions/>
    </aside>
    <ConfirmDialog/>
    <Tooltips/>
    <ToastList/>
  </div>
}

view TopBar() {
  var shows_help = false

  <header class="top">
    <h1>"Paving Day Access Planner"</h1>
    <tabs.Tabs
      id="screens"
      aria-label="Views"
      items={Screen.all}
      selected={navigation.screen}
      on.select={navigation.go_to(value)}
    >
      view label(choice) { {choice.title} }
    </tabs.Tabs>
    <UndoButtons/>
    <button class="ghost small" on.click={@shows_help = true}>
      <Icon name={icons.info}/>"Help"
    </button>
  </header>
  if @shows_help { <Help on.close={@shows_help = false}/> }
}

view Workspace() {
  <tabs.Panel id="screens" class="workspace">
    match navigation.screen {
      :sheet => {
        <Toolbar/>
        <Sheet/>
        <Timeline/>
      }
      :addresses => <AddressTable/>
      :notices => <Notices/>
      :crew => <CrewSheet/>
    }
  </tabs.Panel>
}

view UndoButtons() {
  <div class="undo-buttons">
    <button class="ghost small" disabled={not desk.can_undo} on.click={desk.undo()}>
      <Icon name={icons.undo_2}/>"Undo"
    </button>
    <button class="ghost small" disabled={not desk.can_redo} on.click={desk.redo()}>
      <Icon name={icons.redo_2}/>"Redo"
    </button>
  </div>
}
