# Reviews

## 2027-01-09, after moves were added

**No wrong plan, wrong figure, lost data or panic was found.** There's one flaw in the map's drawing, and some gaps for the owner to decide.

### What was tried

All of it was on the built page, in Chromium.

- 760 generated mines, for three shifts each, with bends, stops, closures, moves and *Plan the rest*. A checker that shares no code with the page played the run sheets a minute at a time, for the cycle, meetings, journeys, stops, tons and what's handed on. It also compared 4,560 moves with its own search, for whether each is accepted and when it arrives. Nothing differed.
- Reordering moves by mouse and by keys, the same move twice, double clicks, Undo, editing an earlier entry, leaving a field half typed by mouse and by touch, odd numbers and names, two tabs, and full storage.
- Files that were empty, cut short, in an older form or opened twice, and getting a replaced plan back.
- Printing to PDF, with run sheets longer than a page and in dark mode. Mines of up to 40 headings.

### A flaw in the drawing

**Machines at one junction cover each other on the map.** In the example, clear the plan, move Miner 2 and Bolter 1 to Belt tip, and slide the time past 06:43. All three machines there should be readable, since the map is how a planner sees where moves have left them. Bolter 1 covers half of Miner 1, which reads "M". With nine at North bay, three can't be read at all. The run sheets are right.

### For the owner to decide

Each follows README.md as it stands, and each starts from the example. The worst is first.

1. **A move doesn't keep a service in the Workshop, and nothing warns when it ends up elsewhere.** That was the ticket's reason for moves.
   - Move Miner 1 to Workshop, stop it at 08:30 for 120 minutes for "Service", and press *Plan the rest*. It arrives at 08:00 and leaves at once. The run sheet has "08:30–10:30 Stop at South split: Service".
   - Set up the ticket's case 2, and change North 1's cut from 70 minutes to 71. The run sheet has "08:00–10:00 Stop at Belt tip: Service". Miner 1 then drives to Workshop and straight back, for nothing.
2. **A machine often can't be left for the next shift once the shift is full.** The README says to give the move last. After *Plan the rest*, a move to Workshop is refused as too late for Miner 1, Miner 2 and Rig 1, so the planner has to work out which jobs to cancel. A move that's given first is driven away from.
3. ***Minutes done* gets round the question that *Needs first* asks.** Enter 64 for North 2, which needs 65 minutes of securing. Nothing is asked, its roof is secured 06:23–06:24, and it can then be extended and cut.
4. **The end that's printed for a running job leaves out the next shift's known stops.** Keep only the cut at North 1, make the shift 60 minutes, and stop all machines at 06:00 for 15 minutes, every shift. The run sheet has the cut ending at 07:45. Start the next shift, and it ends at 08:00.
5. ***Plan the rest* takes minutes in a large mine.** For a 12-hour shift, it took 12 seconds with 16 headings and 9 machines, 56 with 24 and 9, and 212 with 40 and 12.
6. **Two machines that start in one stretch can't be freed by a move,** even when each has its own end to leave by. Put two bends between North bay and South bay, with a machine at each. A move of either to the nearer bay is refused, and names the other.
7. **An old browser save can be changed with no notice.** In one from before names had to differ, a second "North 1" opened as "North 1 (2)". The README says that a second passage between two places is dropped as quietly.
8. **Changing a part-done cut changes its total.** With a 60-minute shift, North 1 gives 240 of its 420 t. Start the next shift and set its cut to 100 minutes, and it gives 252 t more.

### What's called proved

README rules 6 and 15 said more about moves than the claims do. No claim ties a listed move to the plan that the run sheets and the next shift come from, or covers the times that are listed for it. In a scratch copy, `Worksheet.replay` was made to list each move and leave its drives out of the plan, and `Move.arrives_at` to give the end of the first drive. All 166 claims were still proved. The committed code does both rightly, and has tests for them. The README now says so.

## 2027-01-09, a second review, of what the first didn't try

**No wrong plan, wrong figure, lost data or panic was found.** One message is false, and there are more gaps for the owner to decide.

### What was tried

All of it was on the built page, in Chromium.

- 516 generated mines, with bends, stops, closures and moves, for what the README calls only tested. A checker that shares no code with the page compared the run sheets with the cause given for each of 3,773 waits, the place of each stop, all three timelines and 14,028 positions on the map. It sent 1,413 choices from *What next?*, for their times, tons and forecasts, and checked that *Plan the rest* yields at least the best. It flagged one wait, which was right when read by hand.
- About 5,400 random clicks, keys and drags in two tabs, with Undo and the other tab's changes arriving in the middle of a drag.
- Times typed key by key, numbers such as "1,200" and "12,5", Undo's key inside a field, blocked storage, and a browser save that can't be read.
- Files with a byte order mark, a repeated id, a newer version, or a passage between two headings.
- Printing up to 120 headings and 120 stops from three sizes of window, and 60-letter names on A4. The shortest and longest jobs, and the longest passage.

### A false message

**The page blames another tab when only one is open.** In a mine where *Plan the rest* takes a while, such as 16 headings and 9 machines, press it, go to *Handover* and press *Start the next shift*. Wait for the planning to end, and press *Start the shift*. It's right to refuse, and it should say that the planning changed the plan. It says "That wasn't done, because the plan was changed in another tab."

### For the owner to decide

README.md rules out none of these. The worst is first.

1. **Forecasts can fall far short when headings differ in tons.** Take eight junctions in a row, joined by 60 m of double width, each with two headings 80 m off by single width. Jobs take 80, 40 and 30 minutes, and the headings need cutting, securing and extending in turn. The farthest four yield 900 t, and the rest 450. A miner, a bolter and a rig, twice over, start at the first six junctions, and go 20 m a minute. For 8 hours, *What next?* marks 5,669 t as "best", and *Plan the rest* gives 7,171 t. Working only the farthest four gives 9,472 t, though it leaves less ready to cut. The example is much closer: a search found 4,397 t, against 4,256.
2. **The handover calls a heading ready when it can't be reached.** In the example, set the width of South split – South 1 to closed. The sheet still counts South 1's 380 t as ready to cut. It never mentions the closed passage, and under *Stops and closures* it says "This shift has none."
3. **A service can vanish at the handover.** In the example, stop Miner 1 at 13:00 for "Service", and shorten the shift to 360 minutes. The stop is flagged only under *Mine*. Start the next shift, 12:00–18:00, and it's gone, though 13:00 is in that shift. Neither the sheet nor the question mentions it.
4. **With the arrow keys, declining a change of *Needs first* still changes it.** Make the example's shift 60 minutes, and start the next, so that North 1 has 40 minutes of its cut done. Press Down twice in its *Needs first*, to reach Extending, and decline. The first press has already saved Securing and wiped the 40 minutes. The cut is flagged, and the shift falls from 588 t to 408. Undo brings it back.
5. **A part-done job outlasts a whole shift's stop, but not a whole shift's *Minutes out at the start*.** In that same second shift, put Miner 1 out for 90 minutes. Its cut is flagged, and the next handover drops the order. The 40 minutes done are kept.
6. **A long *Plan the rest* is easy to lose or to miss.** *Stop planning (28)* throws away all 28 jobs without a word. Meanwhile, *Handover* shows the old plan, with no sign that planning is under way. Short jobs make the wait longer: with jobs of 30, 20 and 15 minutes, 16 headings, 9 machines and 12 hours took 101 seconds, where the README gives about 11 for that size.
