// Fields that change the plan once an entry is finished, so that each entry is one step for Undo.
import browser
import notices
import ../keys
import ../rules/plan { TimeOfDay }
import ../wording

// A field for one of the plan's numbers, with its unit after it. `planned` is the plan's value.
pub view Measure(label: Str, unit: Str, planned: Int, children: view()) {
  var is_typing = false

  // A field is drawn afresh once its entry is dropped. Otherwise Chromium goes on comparing later
  // entries with the value from before that one, and can miss that they're changes.
  var dropped_count = 0

  fn drop_entry() {
    @is_typing = false
    @dropped_count += 1

    // The reason for a refusal would outlast the old field, and no later entry would end it.
    for notice in notices.all {
      if notice.kind == :invalid { notice.choose(:dismiss) }
    }
  }

  fn press(key: KeyEvent) {
    field = browser.event_of(key.handle)?.target?.as<HTMLInputElement>() else return
    match keys.press_in_field(key, @is_typing or field.value.to_float() != F64(planned)) {
      :kept => {}
      :finished => @is_typing = false
      :dropped => drop_entry()
    }
  }

  <label
    on.input={@is_typing = true}
    on.change={@is_typing = false}
    on.focusout={@is_typing = false}
    on.keydown={press(event)}
  >
    {label}
    <span
      class="input"
      key={@dropped_count}
      on.mount={if @dropped_count > 0 { focus_field_in(element) }}
    >
      children() <span class="unit">{unit}</span>
    </span>
  </label>
}

fn focus_field_in(box: HTMLElement) {
  field = box.query_selector("input")?.as<HTMLInputElement>() else panic("a Measure has an input")
  field.focus()
}

// Offers each quarter hour from `earliest` to `latest`.
pub view TimeSelect(time: TimeOfDay, earliest: Int, latest: Int, on.pick: TimeOfDay, ...select) {
  <select value={time} on.change={on.pick(value)} ...>
    for quarter in earliest / 15..=latest / 15 {
      <option value="{quarter * 15}">{wording.time(quarter * 15)}</option>
    }
  </select>
}
