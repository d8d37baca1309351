// The dialog that explains the page's rules and its keys.
import widgets/dialog { Dialog }
import widgets/shortcuts
import ./keys
import ./rules/lunch { lunch_minutes }
import ./rules/schedule { setup_minutes, travel_feet_per_minute }
import ./rules/streets { panel_feet, traffic_feet }
import ./state/desk

pub view Help(on.close) {
  <Dialog class="help" aria-label="How it works" on.close={on.close()}>
    <div class="columns">
      <Rules/>
      <div class="stack"><h2>"Keys"</h2><shortcuts.Sheet commands={keys.commands}/></div>
    </div>
    <footer><button on.click={on.close()}>"Close"</button></footer>
  </Dialog>
}

view Rules() {
  <div class="stack wide">
    <h2>"How it works"</h2>
    <p>
      <b>"Timing. "</b>
      "The paver lays mix as fast as the plant delivers it. Between passes it travels at "
      "{travel_feet_per_minute} feet a minute and takes {setup_minutes} minutes to set up, "
      "unless it's carrying straight on. Drag a pass in the list to change the order."
    </p>
    <p>
      <b>"Holds. "</b>
      "Neither the paver nor its trucks can cross hot asphalt. After any wait of yours, the paver "
      "takes the shortest open route to its pass. Select a pass to see that route in yellow dots. "
      "With no way for the paver, or none for the trucks before any panel, the crew is held until "
      "there is one. A hold is a striped purple bar on the timeline, and a purple ring and tag "
      "mark the paver on the map."
    </p>
    <p>
      <b>"Lunch. "</b>
      "It's due a set number of hours after the day's start, and lasts {lunch_minutes} minutes. "
      "Stopping in mid-pass leaves a cold joint, so it begins at the end of the first pass that "
      "ends at or after that time, if another follows. The next pass's wait and move come after "
      "it. Lunch isn't a hold, but can shorten one. It's a teal bar with a knife and fork on the "
      "timeline. Splitting a pass doesn't move lunch, unless you give the later part a wait or a "
      "different mat."
    </p>
    <p>
      <b>"Cooling. "</b>
      "Each {panel_feet} feet of a lane closes as the paver enters it. Once it's laid, it needs "
      "{desk.plan.cooling} minutes for each inch of thickness. Cars can use a milled street."
    </p>
    <p>
      <b>"Getting out. "</b>
      "An address is reachable while open pavement joins one of its driveways to the edge of the "
      "map. One open lane is enough, since a mat must leave {traffic_feet} feet of its street for "
      "traffic. Click a house to see its way out in green dashes. Red dots mark pavement that's "
      "walled in."
    </p>
    <p>
      <b>"Protection. "</b>
      "You're warned while a plan cuts off a protected place, and “Find a better order” tries to "
      "mend that before anything else. Next it cuts holds, and then everyone's time cut off. "
      "It never takes lunch away, unless all is laid by lunchtime."
    </p>
  </div>
}
