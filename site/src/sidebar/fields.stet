// Fields that change the plan once an entry is finished, so that each entry is one step for Undo.
import ../rules/plan { TimeOfDay }
import ../wording
import ./entry { EntryLabel }

// A field for one of the plan's numbers, with its unit after it. The caller draws the input, and
// gives its value a type, since the page refuses any entry that isn't of that type.
pub view Measure(label: Str, unit: Str, planned: Int, field: view(Int)) {
  <EntryLabel planned={planned}>
    {label}
    <span class="input">field(planned) <span class="unit">{unit}</span></span>
  </EntryLabel>
}

// Offers each quarter hour from `earliest` to `latest`.
pub view TimeSelect(time: TimeOfDay, earliest: Int, latest: Int, on.pick: TimeOfDay, ...select) {
  <select value={time} on.change={on.pick(value)} ...>
    for quarter in earliest / 15..=latest / 15 {
      <option value="{quarter * 15}">{wording.time(quarter * 15)}</option>
    }
  </select>
}
