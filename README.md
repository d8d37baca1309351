# Paving Day Access Planner

Fresh asphalt is a wall until it cools. This page lays out a day's paver passes on a plan sheet of
Millbrook, a made-up neighborhood, and shows whose driveway is cut off, and for how long. It runs in
the browser with no server, and saves the plan there. It's written in Stet, whose pages are
experimental, and it has only been tried in Chromium.

    stet run --watch    # serves the page, and prints its address
    stet test           # runs the tests
    stet prove          # proves the claims

## Using it

- **Drag the clock** along the timeline, or play the day. Lanes turn from milled to hot to open, and
  driveways with no way out are flagged. Click a house to trace its way out.
- **Lay a pass** by dragging along a free lane, in the direction that the paver will go. A click
  paves all that's free. Click a pass to set its width, its thickness or a wait, or cut it with Split.
- **Try another order** by dragging passes in the list, or reversing them. "Find a better order"
  tries 300 variations and keeps the best, which needn't be the best there is.
- **Protect** the fire station all day and the school at dismissal. The example day breaks both.
- **Addresses** lists everyone, worst off first. **Door notices** prints a page for each street where
  anyone is cut off.
- Every change to the plan can be undone, until the page is reloaded or another tab changes the plan.
  Help lists the keys.

## The rules it keeps

The brief leaves these open, so they're this page's own choices.

- A lane is a row of 25-foot panels, and none is paved twice. Mix weighs 144 pounds a cubic foot.
- The paver lays mix as fast as the plant delivers it. Between passes it travels the streets at 200
  feet a minute and takes 4 minutes to set up, unless it's carrying straight on. Hot asphalt doesn't
  hold up the paver or its trucks. Times are rounded up to the minute, and may run past midnight.
- A panel closes as the paver enters it, across the lane's whole width. Once laid, it cools for an
  adjustable number of minutes for each inch. Milled pavement can be driven on.
- One open lane is enough for traffic both ways. An intersection belongs to the through street, so
  paving one of its lanes can wall off a side street.
- The fire station and the school each have two driveways, and either will do. Nobody else can cut
  through their lots.
- Protection warns, and never refuses an edit, since the way to a good plan often goes through a bad
  one. The warning is repeated beside the Print button.
- The search never cuts off a protected place that the plan kept open, even where that would free the
  other one for longer.

## What's proved

These hold for every plan. The claims are in site/src/rules, and are about calls that return.

- **An address is reachable exactly when an unbroken open route joins it to the map's edge,** at any
  minute (routes, access, day).
- **The notices agree with the map.** A street's notice has all of its addresses and no others. Each
  one's hours are exactly the minutes when it has no such route, and the street's hours are exactly
  the minutes when any of them has none (notice).
- **Splitting, reordering or reversing passes never changes the total tonnage,** and nor does a step
  of the search for a better order (sequence, improve).
- No two passes overlap, and a panel closes only if a pass paves it (sequence, day).
- A protection's breaches are exactly the protected minutes with no way out (protection).
- Each pass after the first starts when the one before has ended and its move and its wait are over.
  None ends before the plant could have delivered all the mix so far (schedule).

## What's only tested

- **Undo restores the plan and all its later timings.** Timings are never stored, but are worked out
  from the plan, and page tests read them back after edits are undone.
- The facts that those proofs start from: which panels adjoin and which touch the edge, which a test
  compares with the drawing; which panel a driveway opens onto; and a pass's weight, the paver's
  moves and the minutes when each panel closes and opens, which tests compare with sums done by hand.
- That splitting a pass changes no panel's times, on generated plans.
- Which streets get a notice, which protections are switched on, and the route that's traced.
- That the search mends the example day.
- All that the page draws, writes and saves, and its gestures and fields. Print styles are tested,
  but not the breaks between sheets of paper.

## The code

In site/src, rules/ has the rules, with no vars or views, and state/ has what the page remembers.
The views are in map/, timeline/, sidebar/ and reports/.

It uses Stet's look, icons, sortable, zoomable, data_table, undo, tabs, menus, dialog, toasts,
tooltips and shortcuts. It leaves out panes, since the sidebar's contents have one useful width and
go below the map on a phone, and combobox, since the table already searches the addresses. A door
notice's list isn't a data_table, since it's for paper, where it runs in two columns. The page is
always light, as a plan sheet is.
