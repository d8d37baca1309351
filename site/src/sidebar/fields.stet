// Fields that change the plan once an entry is finished, so that each entry is one step for Undo.
import ../rules/plan { TimeOfDay }
import ../wording

// A field with its unit after it.
pub view Measure(label: Str, unit: Str, children: view()) {
  <label>{label} <span class="input">children() <span class="unit">{unit}</span></span></label>
}

// Offers each quarter hour from `earliest` to `latest`.
pub view TimeSelect(time: TimeOfDay, earliest: Int, latest: Int, on.pick: TimeOfDay, ...select) {
  <select value={time} on.change={on.pick(value)} ...>
    for quarter in earliest / 15..=latest / 15 {
      <option value="{quarter * 15}">{wording.time(quarter * 15)}</option>
    }
  </select>
}
