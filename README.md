# Paving Day Access Planner

Fresh asphalt is a wall until it cools, so a superintendent who resurfaces a neighborhood has to know who
is trapped behind it. This page lets you lay out a day's paver passes on a map of Millbrook, a made-up
neighborhood. It times the passes, shows whose driveway is cut off and for how long, and prints notices
for their doors.

## Running it

You need Stet, and node 22.15 or later. Run these commands from this folder.

    stet run --watch    # serves the page, and prints its address
    stet test           # runs the tests, which need Chromium
    stet prove          # proves the claims

The page runs in the browser with no server of its own, and saves the plan there. Stet's pages are
experimental, and this one has only been tried in Chromium.

## An example

1. Run `stet run --watch`, and open the address that it prints. A first visit shows the example day, which
   has 10 passes and is all open at 6:03 PM. If you've been here before, clear the plan and click "Load the
   example day".
2. Look under "Protect the school". It warns "Cut off 2:53 PM – 3:15 PM", which is during dismissal.
3. Under "Plant and weather", set Lunch to "After 5 hours". Lunch is 12:18 PM – 12:48 PM, and all is open
   at 6:27 PM. The school now says "Open for dismissal, 2:30 PM – 3:15 PM".
4. Open the Door notices tab. Schoolhouse Loop's notice says that number 11 has no access from 11:58 AM to
   12:24 PM, and from 2:39 PM to 4:01 PM.
5. Click "Print 5 notices". A warning stays beside that button, because the fire station is still cut off
   from 8:52 AM to 9:13 AM. "Find a better order" is the way to mend that.

## Using it

- **Drag the clock** along the timeline, or play the day. Lanes turn from milled to hot to open, and
  driveways with no way out are flagged. Click a house or its driveway to trace its way out.
- **Lay a pass** by dragging along a free lane, in the direction that the paver will go. A click paves all
  that's free. Click a pass to set its width, its thickness or a wait, or cut it with Split. Selecting a
  pass also traces the paver's route to it in yellow dots.
- **Watch for holds.** A pass's row gives its minutes held, and its editor gives its move and each hold.
  The day's total is beside both counts of addresses cut off. A hold is a purple bar on the timeline, and
  the map shows where the paver stands.
- **Set Lunch** beside the day's start. Its hours show there, on the timeline and on the crew sheet.
- **Protect** the fire station all day, and the school at dismissal.
- **Try another order** by dragging passes in the list, by reversing them, or with "Find a better order".
- **Read and print the results.** Addresses lists everyone, with the worst off first. Door notices prints a
  page for each street where anyone is cut off. Crew sheet prints the passes, lunch, waits and holds, for
  the crew and the plant.
- **Open Help** for a list of the keys.

## The rules it keeps

SPEC.md is the owner's brief. These rules settle what it leaves open.

### Streets and ways out

- A lane is a row of 25-foot panels, and none is paved twice.
- A panel closes as the paver enters it, across the lane's whole width. Once it's laid, it cools for an
  adjustable number of minutes for each inch. Milled pavement can be driven on.
- One open lane is enough for traffic both ways. An intersection belongs to the through street, so paving
  one of its lanes can wall off a side street.
- The fire station and the school each have two driveways, and either will do. Nobody else can cut through
  their lots.

### Mats

A mat is the strip of asphalt that a pass lays.

- The mix weighs 144 pounds a cubic foot.
- A mat is at least 8 feet wide. It may be wider than its lane, but must leave 10 feet of the street for
  traffic, and closes only its own lane. So the widest is 16 feet on Mill Road, 14 on Depot Street, Alder
  Avenue and Schoolhouse Loop, and 12 on the rest. Any other entry is refused with the reason, and is no
  step for Undo.
- Mats that don't fit together only get a warning, for which each panel of a pass is judged. If any pass
  paves the panel across the street, two widths that add up to more than the street overlap, and less
  leaves a bare strip. If none does, a mat that's narrower than its lane leaves a bare strip. The pass's
  row and its editor give the widest of each. Warnings change no tons, times or closures, and stay off the
  notices.

### Timing and holds

- The paver lays mix as fast as the plant delivers it. Times are rounded up to the minute, and may run past
  midnight.
- The crew uses the residents' routes, and the paver never leaves the map. To the crew, a panel is hot if
  it's already laid, and isn't yet open at the minute that the clock shows. A **hold** is time when the
  crew is forced to stand, because hot asphalt leaves no way for the paver or its trucks.
- Each pass goes in this order:
  1. The crew has lunch, if it falls here, and then stands for the pass's "Wait first". Neither is a hold,
     but either can shorten or replace one.
  2. The paver moves from the panel that it last laid to the pass's first. It may step off that hot panel,
     but onto nothing hot. It holds until the first minute when there's a route, and takes the shortest
     that's open then. It travels at 200 feet a minute and takes 4 minutes to set up. The day's first pass
     has no move, nor has one that carries straight on.
  3. Before each panel, the paver holds until the first minute when trucks have an open route to that panel
     from an edge of the map. The pass starts when the paver enters its first panel.
- A hold lasts whole minutes, and the panel ahead stays milled. The crew blocks nobody, and a hold never
  refuses an edit.
- During a hold or lunch, what's laid goes on cooling, and the plant stores up no mix.
- A paver that's yet to move stands at the end of the pass before, but the hold belongs to the pass that
  it's bound for.
- Splitting a pass changes no panel's times, and no hold's or lunch's hours. A hold at the cut goes to the
  later part.
- The crew sheet's lines are in the order that they begin, so a hold in mid-pass comes below its pass.
  "Tons so far" includes the line's own pass.

### Lunch

- Lunch is set to None, or is due 3, 4, 5 or 6 hours after the day's start. The example has None, and so
  does a saved plan that lacks the setting.
- It lasts 30 minutes, and begins at the end of the first pass that ends, as the list shows it, at or after
  the time that it's due. The crew takes one at most, never before it's due, and never in mid-pass.
- If no pass follows that one, or none ends so late, there's no lunch. Both the setting and the crew sheet
  then say "No lunch in this plan".
- Two passes count as one if a split could have made them: the second carries straight on, at the same
  width and thickness, with no wait. So lunch never begins at a split. To have it there, give the later
  part a wait of a minute.

### Protection

- Protection warns, and never refuses an edit, since the way to a good plan often goes through a bad one.
  The warning is repeated beside the Print button. The example day breaks both protections.
- If the work runs past midnight, both places are protected on each day. Every day is a school day.

### The search for a better order

- "Find a better order" tries 300 variations and keeps the best, which needn't be the best there is. It
  never changes a setting, such as Lunch.
- It ranks orders by protected minutes cut off, then minutes held, then everyone's time cut off, and then
  when all is open.
- It never cuts off a protected place that the plan kept open, even where that would free the other one for
  longer. Nor does it keep a protected fire station cut off for longer. It may cost the school minutes to
  save the fire station more.
- If the plan has a lunch, so does the search's order, however much better another would rank. Lunch may
  move. The one exception is an order that has all laid at or before the minute when lunch is due, and the
  search's message then says so.

### Undo, Clear and saving

- The last 1,000 changes to the plan can be undone, until the page is reloaded or another tab changes the
  plan.
- Clear asks first, and is then one step for Undo. If another tab changes the plan, the question goes.
- A tab that has missed another tab's change drops the edit that finds this out, and says so.
- A saved plan's mat of up to 16 feet that's too wide for its street is narrowed to the limit as the plan
  opens. The page says how many were narrowed, and that printed notices may be out of date. It says so at
  each visit, until an edit saves the narrowed plan.

### Fields, keys and touch

- **Apart from an unfinished or refused entry, every field shows the plan** that the times and notices come
  from.
- In Delivery, Cooling, Width and Wait first, Ctrl+Z drops such an entry, and otherwise is Undo. A refused
  width that has already gone back to the plan's is no longer an entry. Ctrl+Shift+Z is Redo, and drops an
  entry only if there's something to redo.
- The browser's own Undo and Redo are turned off, since they reach from one field into another. So Ctrl+Y
  and the browser's Undo menu do nothing, and nor does Ctrl+Z in the phone number, the paving date or the
  address search.
- While the Street filter, the Columns list or the Add menu is open, L, S, R, P and Delete do nothing to the
  plan, the tool or the clock. Esc closes the list, and keeps the selected pass. A space doesn't close the
  filter or Columns, since it may be part of a street's name.
- On a touch screen one finger draws, and two never do. A pinch doesn't zoom if its first finger lands where
  it would draw or split.

## What's proved

Stet's prover has shown that these hold for every plan. The claims are in site/src/rules, in the files
named in parentheses. They share three gaps:

- They're about the answers that the rules work out. What the page then draws and prints is only tested,
  and no claim rules out a panic or a hang.
- They take the map as given. That its streets and driveways join up as they're drawn is only tested.
- They time each panel. It's only tested that a pass's start, end and opening time are taken from its
  first and last panels, and that the paver sets off from the last.

### Getting out

- **An address is reachable exactly when an unbroken open route joins it to the map's edge,** at any
  minute. Hot panels stop a route, and no others do (routes, access, day).
- A panel closes only if a pass paves it. It's hot from when the paver enters it until it has been laid
  and has cooled, by the plan's rule and its pass's thickness (schedule, day).
- A way out is traced exactly when there is one. It leads from one of the address's driveways to the
  edge, with no break and over nothing hot (day). That it's the shortest is only tested.
- **The notices agree with the map.** A street gets one notice if anyone on it is cut off, and otherwise
  none. It lists all of that street's addresses, each with exactly the minutes when it's cut off. The
  street's hours are exactly the minutes when any of them is (notice).
- A protection's warning covers exactly the minutes when that place is cut off: at any time for the fire
  station, and during any day's dismissal for the school (protection).

### Passes and mats

- **Splitting, reordering or reversing passes never changes the total tonnage,** and a pass weighs
  144 pounds for each cubic foot (sequence, pass).
- No panel is paved twice. Editing, splitting or deleting a pass changes no other pass's stations, mat or
  wait, though it can move their times. A split's two parts keep the pass's place in the order, its
  direction and its mat, and only the first has its wait (sequence, pass).
- **A lane that shows as open has at least 10 feet of its street clear of hot asphalt,** however the
  plan was made or loaded (day, sequence).
- Opening a saved plan narrows each mat that's too wide to its street's limit, counts those, and changes
  nothing else (saved_plan, pass). Reading the saved text is only tested.
- **A pass has a width warning exactly when it overlaps another or leaves a bare strip,** and the
  figures are its widest of each (fit).

### The crew's day

- The first pass starts at the plan's start, after its wait. Each later one follows the one before, in
  this order: any lunch, its wait, its move, and its panels. Each panel takes as long as the plant needs
  for its mix, and none is stored up while the crew stands (schedule).
- The paver moves before every pass but the first, unless it carries straight on. A move takes 4 minutes,
  plus its route at 200 feet a minute (schedule). That the route is the shortest is only tested.
- **The paver never drives onto hot asphalt, and never enters a panel that trucks can't reach.** Its route
  is unbroken, and stays open for the whole move. Trucks have an open route from the map's edge at the
  minute when it enters each panel. Their trips aren't timed (schedule, crew_proofs).
- **The crew is never held for a minute when it could go on.** A pass's holds are exactly the minutes when
  it's ready but there's no way for the paver, or none for the trucks, and each says which (schedule,
  crew_proofs, hold). Where the paver stands, and the totals of time held, are only tested.
- **The crew takes one lunch at most, never before it's due, and never in mid-pass.** With None it takes
  none. Otherwise it takes 30 minutes at the first break between passes once lunch is due, so a day with
  no such break has no lunch. It's no break if the next pass carries straight on with the same mat and no
  wait, as after a split (lunch, schedule, crew_proofs, pass).

### The search

- "Find a better order" changes only the passes' order and direction. It keeps every setting and every
  pass, and so the tonnage (improve).
- It never breaks a protection that was kept, or adds to a protected fire station's total time cut off.
  Its order never ranks below the one that it began with (safeguards, improve). The ranking itself, the
  adding up of minutes, and that it ever finds a better order are only tested.
- **It never takes lunch away from a crew that's still paving after it's due.** If the plan had a lunch and
  the new order has none, every pass ends by the minute when it's due (safeguards, improve). That the
  search does choose such an order, that it says so, and that a plan with no lunch isn't held to this
  are only tested.

## What's only tested

A test tries some plans, and not all of them. Besides the gaps that are named above, these rest on tests
alone.

### The map and the times

- The proofs start from which panels adjoin, that each link runs both ways, which panels touch the edge,
  and which a driveway opens onto. Tests compare those facts with the drawing.
- On generated plans, every panel's times, each move's length, each minute held and lunch match a paver
  that's driven a panel at a time. On those plans, **splitting a pass changes no panel's times, no hold and
  no lunch,** and a traced way out is as short as any.
- **The crew sheet, list, timeline and map give the same times,** since all read them from one place. Tests
  compare the sheet with the list, the editor and the timeline on three generated plans. They check the
  map, where the held paver stands, the tons so far and Undo on days worked out by hand. Lunch's hours are
  compared between the setting, the timeline and the sheet in the same ways. That the sheet says when
  there's no lunch is checked on three generated plans, as each grows a pass at a time.
- The hours as they're printed are when the map flags those addresses. A test reads both from the page,
  around a sample of the printed times, for the example and six generated plans.
- The search mends the example day's protections and its hold. It's random, and did so from each of 1,000
  seeds that were tried once by hand.

### Editing and saving

- **Undo restores the plan and all its later timings.** Timings are never stored, but are worked out from
  the plan. A test makes every kind of edit through the page's controls, in two shuffled orders, and then
  undoes and redoes them all. At each step it compares the saved plan, the times, the flags and the fields
  with what was there before (state/desk.tests).
- **Every field shows the plan.** In Chromium, three drawn runs of typing, refused entries and the Undo and
  Redo keys are compared with a model at each step (sidebar/fields.tests). No test opens the browser's Undo
  menu. The commands that it sends were tried by hand, in Chromium alone.
- The editor takes the allowed widths and refuses others. Each row's width warning, as it's written,
  matches a count of the mats on each foot of the street.
- No plain key acts behind an open list, a menu, Help or Clear's question. No one press on a control of the
  plan sheet's screen loses more than one pass.
- No edit, Undo or Redo overwrites another tab's plan unseen. Two tabs that save within a few milliseconds
  of each other still can.

### On screen and on paper

- A window of 1280 by 640 shows five rows and the selected pass's fields. A way out is drawn under the
  passes' numbers and arrowheads. The legend explains the surfaces, flags, dots, held paver and route.
- A row never breaks a time before its AM or PM. A test's browser draws no scroll bars, so a narrow window
  stands in for them, and real ones were tried by hand.
- All else that the page draws, writes and saves is only tested too, as are its other totals, its gestures,
  its fields and its print styles. Touch has been emulated, but not tried on a real screen.
- No test sees the breaks between sheets of paper, the colors on the map, or a real crash of the browser.
  Those were tried by hand in Chromium. An edit outlasts a crash, and a notice fits one Letter or A4 sheet,
  though one ran over when every panel was its own pass. The example's crew sheet fits one Letter sheet,
  even with lunch and a wait. With every panel its own pass, an edit showed in under half a second.

## What's checked as it runs

A saved plan is checked as it's read. If it has a number out of range, or paves a panel twice, the page says
so, and shows the example instead, or the plan that an earlier version of the page saved. A field refuses a
number that's out of range.

## The code

The program is in site/src.

- rules/ has the rules, with no vars or views. Begin with schedule.stet, which times the passes, and whose
  opening comment tells a panel, a place and a slab apart. Its spec is in schedule_spec.stet, and what
  follows from that for the crew is in crew_proofs.stet.
- state/ has what the page remembers. Every edit goes through desk.stet, and is saved by saving.stet.
- map/, timeline/, sidebar/ and reports/ have the views, and keys.stet decides what each key does.
- A file's tests are beside it, under the same name. The page tests share their steps in driver.tests and
  their fields' labels in labels.tests. The plans that tests share are in rules/helpers.tests.

The page uses Stet's look, icons, sortable, zoomable, data_table, undo, tabs, menus, dialog, toasts,
tooltips and shortcuts. It leaves out panes, since the sidebar's contents have one useful width and
go below the map on a phone, and combobox, since the table already searches the addresses. A door
notice's list isn't a data_table, since it's for paper, where it runs in two columns. Nor is the
crew sheet, which has to print every line in one fixed order, with lunch, waits and holds that span its
columns. A data_table draws only a page of rows, or those in view. The page is always light, as a plan
sheet is.
