// What each key does, wherever the cursor is. The dialogs, menus and tabs have their own keys too,
// and no key that's pressed in a dialog gets this far.
import widgets/shortcuts { Command, Listener }
import ./state/clock
import ./state/desk
import ./state/drawing
import ./state/selection

pub type Shortcut = undo | redo | lay | split | reverse | delete | play | cancel

// Help shows this list.
pub const commands: List<Command<Shortcut>> = [
  Command { id: :undo, label: "Undo", keys: "mod+z" },
  Command { id: :redo, label: "Redo", keys: "mod+shift+z" },
  Command { id: :lay, label: "Lay passes", keys: "l" },
  Command { id: :split, label: "Split passes", keys: "s" },
  Command { id: :reverse, label: "Reverse the selected pass", keys: "r" },
  Command { id: :delete, label: "Delete the selected pass", keys: "delete" },
  Command { id: :play, label: "Play or pause", keys: "p" },
  Command { id: :cancel, label: "Drop the stroke or the selection", keys: "escape" },
]

// This selects the Street filter, the Columns list or the Add menu, while it's open.
const open_list = "[popover=auto]:popover-open, [role=menu]"

var listener = Listener()

// The page sends every key here.
pub fn press(key: KeyEvent) {
  if @listener.press(key, commands_now()) is some(shortcut) { run(shortcut) }
}

fn run(shortcut: Shortcut) {
  match shortcut {
    :undo => desk.undo()
    :redo => desk.redo()
    :lay => drawing.choose(:lay)
    :split => drawing.choose(:split)
    :reverse => if selection.pass is some(at) { desk.change(plan => plan.sequence.reverse(at)) }
    :delete => if selection.pass is some(at) { desk.change(plan => plan.sequence.remove(at)) }
    :play => clock.toggle_play()
    :cancel => if drawing.is_stroking { drawing.cancel() } else { selection.clear() }
  }
}

// An open list or menu has the plain keys to itself, wherever the cursor is, so that typing a name
// there changes nothing and Escape closes it.
fn commands_now() -> List<Command<Shortcut>> {
  if is_on_page(open_list) { commands.filter(it => it.id is :undo | :redo) } else { commands }
}

// The cursor stays on the button that opened one of the table's lists. The space in a street's name
// would press it, and the rest of the name would then be taken for the page's keys.
pub fn press_in_address_table(key: KeyEvent) {
  opener = ".address-table:has({open_list}) [popovertarget]:focus"
  if key.key == " " and is_on_page(opener) { key.prevent_default() }
}

// `find` has to read one attribute of each match. Only the matches count here, so any will do.
fn is_on_page(selector: Str) -> Bool { not Window.find(selector, "id").is_empty() }

// What a key does to an entry: the text in a number field that isn't yet in the plan.
pub type EntryFate = kept | finished | dropped

// `press` leaves Undo and Redo to a field, so the plan's number fields send their keys here first.
pub fn press_in_field(key: KeyEvent, has_entry: Bool) -> EntryFate {
  pressed = shortcuts.keys_of(key) else return :kept
  if pressed == "enter" { return :finished }
  match commands.first_where(it => it.keys == pressed)?.id {
    some(:undo) => {
      key.prevent_default()
      if has_entry { return :dropped }
      desk.undo()
      :kept
    }
    some(:redo) => {
      key.prevent_default()
      drops_entry = has_entry and desk.can_redo
      desk.redo()
      if drops_entry { :dropped } else { :kept }
    }
    else => :kept
  }
}

// The browser has one Undo list for all of the page's fields. Whichever key or menu asks for it, it
// could change a field that's far from the cursor, and leave it at odds with the plan.
pub fn block_browser_undo(input: TextEvent) {
  if input.input_type is "historyUndo" | "historyRedo" { input.prevent_default() }
}
