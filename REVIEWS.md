# Reviews

## 2027-01-08, after lunch was added (7631e27)

**No bug was found.** All of this was tried on the built page, in Chromium.

- 120 random plans, with waits, mixed mats, night work and each Lunch setting. Every pass's times, lunch,
  the time held and 8,246 addresses' hours on the notices matched a model that was written for this review.
- Lunch due on the very minute and a minute later, and 434 passes with the longest waits and cooling.
- 32 mixed edits, all undone and redone. Undo and Delete in the middle of dragging a row. Blank, fractional
  and out-of-range entries, and entries left unfinished by a click on another pass or on the map.
- Two tabs, full storage, a saved plan cut short, and an older plan with mats that are too wide.
- Nine searches, of 2 to 434 passes, which took 3 to 14 seconds. Stopping one, and editing during one.
- Printing the notices of 29 plans, each of which took one sheet a street, and the crew sheets of four.
  The paving date in two far-apart time zones.

Touch screens and other browsers weren't tried.

### For the owner to decide

README.md gives both of these as rules, but either can leave the crew without lunch.

1. **Should lunch begin where a pass was split?** Start at 7:00 AM, with 60 tons an hour and Lunch after
   5 hours. Lay Mill Road's north lane from 16+00 to 0+00, and its south lane from 0+00 to 16+00, and split
   that at 8+00. The list shows pass 2 ending at 1:20 PM, with pass 3 after it, so by the lunch ticket's
   words lunch is 1:20 PM – 1:50 PM. The page says "No lunch in this plan", and the crew works from 7:00 AM
   to 3:25 PM. It keeps the holds ticket's rule that a split changes no times. A wait of 1 minute on pass 3
   brings the lunch.
2. **Should "Find a better order" be able to take lunch away, and without saying so?** On the example, set
   170 tons an hour and Lunch after 6 hours, which gives lunch at 1:00 PM – 1:30 PM. Two searches out of
   three left no lunch, on a day that ran from 7:00 AM to about 1:50 PM. The search's message told only of
   the gains. "No lunch in this plan" shows beside the setting, which a short window scrolls out of sight,
   and the crew sheet just has no lunch line.
