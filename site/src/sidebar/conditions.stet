import ../rules/plan { MinutesPerInch, TonsPerHour }
import ../state/desk
import ../wording
import ./fields { Measure, TimeSelect }
import ./time { Time }

pub view Conditions() {
  <section>
    <h2>"Plant and weather"</h2>
    <div class="fields">
      <label>
        "Start"
        <TimeSelect
          time={desk.plan.start}
          earliest={5 * 60}
          latest={20 * 60}
          on.pick={desk.change(plan => plan.start = value)}
        />
      </label>
      <Lunch/>
      <Measure label="Delivery" unit="tons/h" planned={desk.plan.delivery}>
        view field(planned) {
          <input
            type="number"
            min="50"
            max="400"
            aria-label="Delivery, in tons an hour"
            value={TonsPerHour(planned)}
            on.change={desk.change(plan => plan.delivery = value)}
          />
        }
      </Measure>
      <Measure label="Cooling" unit="min/inch" planned={desk.plan.cooling}>
        view field(planned) {
          <input
            type="number"
            min="10"
            max="120"
            aria-label="Cooling, in minutes for each inch"
            value={MinutesPerInch(planned)}
            on.change={desk.change(plan => plan.cooling = value)}
          />
        }
      </Measure>
    </div>
  </section>
}

view Lunch() {
  <label class="lunch">
    "Lunch"
    <select
      aria-describedby="lunch-hours"
      value={desk.plan.lunch_after}
      on.change={desk.change(plan => plan.lunch_after = value)}
    >
      <option value="">"None"</option>
      for hours in 3..=6 { <option value="{hours}">"After {hours} hours"</option> }
    </select>
  </label>
  <p id="lunch-hours" role="status">
    if desk.day.lunch() is some(lunch) {
      <Time minute={lunch.from}/> " – " <Time minute={lunch.to}/>
    } else if desk.lacks_lunch {
      {wording.no_lunch}
    }
  </p>
}
