# Reviews

## 2027-01-08, after lunch was added (7631e27)

**No bug was found.** All of this was tried on the built page, in Chromium.

- 120 random plans, with waits, mixed mats, night work and each Lunch setting. Every pass's times, lunch,
  the time held and 8,246 addresses' hours on the notices matched a model that was written for this review.
- Lunch due on the very minute and a minute later, and 434 passes with the longest waits and cooling.
- 32 mixed edits, all undone and redone. Undo and Delete in the middle of dragging a row. Blank, fractional
  and out-of-range entries, and entries left unfinished by a click on another pass or on the map.
- Two tabs, full storage, a saved plan cut short, and an older plan with mats that are too wide.
- Nine searches, of 2 to 434 passes, which took 3 to 14 seconds. Stopping one, and editing during one.
- Printing the notices of 29 plans, each of which took one sheet a street, and the crew sheets of four.
  The paving date in two far-apart time zones.

Touch screens and other browsers weren't tried.

### For the owner to decide

README.md gives both of these as rules, but either can leave the crew without lunch.

1. **Should lunch begin where a pass was split?** Start at 7:00 AM, with 60 tons an hour and Lunch after
   5 hours. Lay Mill Road's north lane from 16+00 to 0+00, and its south lane from 0+00 to 16+00, and split
   that at 8+00. The list shows pass 2 ending at 1:20 PM, with pass 3 after it, so by the lunch ticket's
   words lunch is 1:20 PM – 1:50 PM. The page says "No lunch in this plan", and the crew works from 7:00 AM
   to 3:25 PM. It keeps the holds ticket's rule that a split changes no times. A wait of 1 minute on pass 3
   brings the lunch.
2. **Should "Find a better order" be able to take lunch away, and without saying so?** On the example, set
   170 tons an hour and Lunch after 6 hours, which gives lunch at 1:00 PM – 1:30 PM. Two searches out of
   three left no lunch, on a day that ran from 7:00 AM to about 1:50 PM. The search's message told only of
   the gains. "No lunch in this plan" shows beside the setting, which a short window scrolls out of sight,
   and the crew sheet just has no lunch line.

## 2027-01-08, a second look, where the first didn't (74fbbe7)

**One bug was found,** in the Undo key. All of this was tried on the built page, in Chromium.

- 60 random plans, at 2,392 minutes when someone loses or regains a way out. Flags, red dots and the count
  cut off matched routes that were worked out from the drawn pavement alone. The Addresses tab, its totals,
  the timeline's peak and both protections' warnings agreed with them.
- Emulated touch, at a phone's size and a tablet's: drawing, drawing off the map's edge, splitting, pinching,
  dragging rows and the clock, and entries left unfinished. A pen, and drawing while zoomed in.
- The keys in Help, menus, selects and fields. Reordering by keyboard, and Undo in the middle of that.
- Searching and sorting the addresses. A search that ends during a drag or an entry, and typing during play.
- Half-typed and impossible dates, markup in the phone number, and printing from a phone or with an error
  showing. Coming Back to the page after another tab's edit, and 1,003 edits, of which 1,000 were undone.

Real touch screens and other browsers weren't tried.

### Bug: with the cursor in a field, Ctrl+Z takes back an older setting in another field

- **Input.** On the example, enter 60 for Cooling and press Enter. Delete pass 1. Click in Delivery, type
  nothing, and press Ctrl+Z. Then click the page's title.
- **Right answer.** Help gives Ctrl+Z as Undo, and SPEC.md says that Undo restores the plan and its timings.
  So pass 1 comes back, Cooling stays at 60, and all is open at 8:01 PM. Doing nothing would be fair too,
  since the field has no typing to take back.
- **What it did.** Pass 1 stays deleted. The cursor jumps to Cooling, which reads 40 while the times are
  still those for 60. The click then saves 40 as a new edit, with no message, and all is open at 4:17 PM.
  That plan never existed before. The Undo button takes it back, until a reload.
- **It reaches the notices.** On the example, enter 60 for Cooling. On Door notices, type 555 as the phone
  number, press Ctrl+Z twice, and click Print. Until that click, 3 Mill Road's hours read 8:26 AM – 10:28 AM.
  They go to the printer as 8:26 AM – 9:48 AM, which is 40 minutes before that driveway has cooled.
- **In the same field,** enter 60 for Cooling, press Enter, and press Ctrl+Z. It reads 40, but all is still
  open at 8:01 PM, and not at 6:03 PM. Clicking Undo then leaves Cooling at 60.

### For the owner to decide

1. **Should a cleared plan be recoverable after a reload?** Click Clear, and reload. Every pass is gone for
   good, since Clear doesn't ask, Undo ends at a reload, as README.md says, and there's no other copy.
2. **Should R reverse a pass while the Addresses tab's Street filter is open?** On the example, select
   pass 2, open that filter, and type "wren" to find Wren Court. Pass 2 is reversed with no message, and the
   time cut off goes from 94 h 3 min to 93 h 45 min. Undo takes it back.
