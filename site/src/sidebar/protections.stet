import icons { Icon }
import ../rules/protection { Protection, all_day_for_fire, dismissal }
import ../state/desk
import ../state/navigation
import ../wording
import ./better_order { BetterOrder }
import ./fields { TimeSelect }

pub view Protections() {
  <section class="protections">
    <label class="protect">
      <input
        type="checkbox"
        role="switch"
        checked={desk.plan.protects_fire_station}
        on.change={desk.change(plan => plan.protects_fire_station = checked)}
      />
      "Protect the fire station all day"
    </label>
    if desk.plan.protects_fire_station { <Verdict protected={all_day_for_fire}/> }
    <div class="school">
      <label class="protect">
        <input
          type="checkbox"
          role="switch"
          checked={desk.plan.protects_school}
          on.change={desk.change(plan => plan.protects_school = checked)}
        />
        "Protect the school"
      </label>
      <DismissalFields/>
    </div>
    if desk.plan.protects_school { <Verdict protected={dismissal(desk.plan)}/> }
    <BetterOrder/>
  </section>
}

view DismissalFields() {
  <TimeSelect
    aria-label="Dismissal begins"
    time={desk.plan.dismissal}
    earliest={11 * 60}
    latest={16 * 60}
    on.pick={desk.change(plan => plan.dismissal = value)}
  />
  <select
    aria-label="Dismissal lasts"
    value={desk.plan.dismissal_minutes}
    on.change={desk.change(plan => plan.dismissal_minutes = value)}
  >
    for minutes in 15..=60 by 15 { <option value="{minutes}">"{minutes} min"</option> }
  </select>
}

view Verdict(protected: Protection) {
  live breaches = protected.breaches(desk.day)

  <div class="verdict" class.broken={not @breaches.is_empty()} role="status">
    if @breaches.first() is some(first) {
      <Icon name={icons.triangle_alert}/>
      <p>"Cut off {wording.spans(@breaches)}"</p>
      <button class="link" on.click={navigation.show_on_map(protected.address, first.from)}>
        "Show me"
      </button>
    } else {
      <Icon name={icons.shield_check}/>
      <p>
        if protected == all_day_for_fire {
          "Open all day"
        } else {
          "Open for dismissal, {wording.span(protected.span)}"
        }
      </p>
    }
  </div>
}
