// An entry is the unfinished or refused text in a number field, which isn't in the plan.
import browser
import notices
import ../keys

// The label round a number field, which follows its entry and drops that when a key says to.
pub view EntryLabel(planned: Int, children: view()) {
  var is_typing = false

  // A field is drawn afresh once its entry is dropped. Otherwise Chromium goes on comparing later
  // entries with the value from before that one, and can miss that they're changes.
  var dropped_count = 0

  fn press(key: KeyEvent) {
    field = browser.event_of(key.handle)?.target?.as<HTMLInputElement>() else return
    fate = keys.press_in_field(key, @is_typing or field.value.to_float() != F64(planned))
    if fate != :kept { @is_typing = false }
    if fate == :dropped {
      @dropped_count += 1
      dismiss_refusals()
    }
  }

  <label
    key={@dropped_count}
    on.mount={if @dropped_count > 0 { element.control?.focus() }}
    on.input={@is_typing = true}
    on.change={@is_typing = false}
    on.focusout={@is_typing = false}
    on.keydown={press(event)}
  >
    children()
  </label>
}

// The reason for a refusal would outlast the old field, and no later entry would end it.
fn dismiss_refusals() {
  for notice in notices.all {
    if notice.kind == :invalid { notice.choose(:dismiss) }
  }
}
