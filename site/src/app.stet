import icons { Icon }
import widgets/shortcuts { Command, Listener }
import widgets/tabs
import widgets/toasts { ToastList }
import widgets/tooltips { Tooltips }
import ./map/sheet { Sheet }
import ./map/tools { Toolbar }
import ./reports/address_table { AddressTable }
import ./reports/notices { Notices }
import ./sidebar/conditions { Conditions }
import ./sidebar/pass_editor { PassEditor }
import ./sidebar/pass_list { PassList }
import ./sidebar/protections { Protections }
import ./state/desk
import ./state/drawing
import ./timeline/timeline { Timeline }
import ./state/navigation { Screen }
import ./state/selection

type Shortcut = undo | redo | cancel

const commands: List<Command<Shortcut>> = [
  Command { id: :undo, label: "Undo", keys: "mod+z" },
  Command { id: :redo, label: "Redo", keys: "mod+shift+z" },
  Command { id: :cancel, label: "Drop the stroke or the selection", keys: "escape" },
]

fn run(shortcut: Shortcut) {
  match shortcut {
    :undo => desk.undo()
    :redo => desk.redo()
    :cancel => if drawing.is_stroking { drawing.cancel() } else { selection.clear() }
  }
}

view Page() {
  var listener = Listener()

  <div
    class="planner light"
    on.keydown={if @listener.press(event, commands) is some(shortcut) { run(shortcut) }}
  >
    <header class="top">
      <h1>"Paving Day Access Planner"</h1>
      <tabs.Tabs
        id="screens"
        aria-label="Views"
        items={Screen.all}
        selected={navigation.screen}
        on.select={navigation.go_to(value)}
      >
        view label(choice) { {choice.title} }
      </tabs.Tabs>
      <UndoButtons/>
    </header>
    <main><Workspace/></main>
    <aside class="sidebar" aria-label="The plan">
      <Protections/>
      <PassList/>
      <PassEditor/>
      <Conditions/>
    </aside>
    <Tooltips/>
    <ToastList/>
  </div>
}

view Workspace() {
  <tabs.Panel id="screens" class="workspace">
    match navigation.screen {
      :sheet => {
        <Toolbar/>
        <Sheet/>
        <Timeline/>
      }
      :addresses => <AddressTable/>
      :notices => <Notices/>
    }
  </tabs.Panel>
}

view UndoButtons() {
  <div class="undo-buttons">
    <button class="ghost small" disabled={not desk.can_undo} on.click={run(:undo)}>
      <Icon name={icons.undo_2}/>"Undo"
    </button>
    <button class="ghost small" disabled={not desk.can_redo} on.click={run(:redo)}>
      <Icon name={icons.redo_2}/>"Redo"
    </button>
  </div>
}
