# Reviews

## 2027-01-09, after moves were added

**No wrong plan, wrong figure, lost data or panic was found.** There's one flaw in the map's drawing, and some gaps for the owner to decide.

### What was tried

All of it was on the built page, in Chromium.

- 760 generated mines, for three shifts each, with bends, stops, closures, moves and *Plan the rest*. A checker that shares no code with the page played the run sheets a minute at a time, for the cycle, meetings, journeys, stops, tons and what's handed on. It also compared 4,560 moves with its own search, for whether each is accepted and when it arrives. Nothing differed.
- Reordering moves by mouse and by keys, the same move twice, double clicks, Undo, editing an earlier entry, leaving a field half typed by mouse and by touch, odd numbers and names, two tabs, and full storage.
- Files that were empty, cut short, in an older form or opened twice, and getting a replaced plan back.
- Printing to PDF, with run sheets longer than a page and in dark mode. Mines of up to 40 headings.

### A flaw in the drawing

**Machines at one junction cover each other on the map.** In the example, clear the plan, move Miner 2 and Bolter 1 to Belt tip, and slide the time past 06:43. All three machines there should be readable, since the map is how a planner sees where moves have left them. Bolter 1 covers half of Miner 1, which reads "M". With nine at North bay, three can't be read at all. The run sheets are right.

### For the owner to decide

Each follows README.md as it stands, and each starts from the example. The worst is first.

1. **A move doesn't keep a service in the Workshop, and nothing warns when it ends up elsewhere.** That was the ticket's reason for moves.
   - Move Miner 1 to Workshop, stop it at 08:30 for 120 minutes for "Service", and press *Plan the rest*. It arrives at 08:00 and leaves at once. The run sheet has "08:30–10:30 Stop at South split: Service".
   - Set up the ticket's case 2, and change North 1's cut from 70 minutes to 71. The run sheet has "08:00–10:00 Stop at Belt tip: Service". Miner 1 then drives to Workshop and straight back, for nothing.
2. **A machine often can't be left for the next shift once the shift is full.** The README says to give the move last. After *Plan the rest*, a move to Workshop is refused as too late for Miner 1, Miner 2 and Rig 1, so the planner has to work out which jobs to cancel. A move that's given first is driven away from.
3. ***Minutes done* gets round the question that *Needs first* asks.** Enter 64 for North 2, which needs 65 minutes of securing. Nothing is asked, its roof is secured 06:23–06:24, and it can then be extended and cut.
4. **The end that's printed for a running job leaves out the next shift's known stops.** Keep only the cut at North 1, make the shift 60 minutes, and stop all machines at 06:00 for 15 minutes, every shift. The run sheet has the cut ending at 07:45. Start the next shift, and it ends at 08:00.
5. ***Plan the rest* takes minutes in a large mine.** For a 12-hour shift, it took 12 seconds with 16 headings and 9 machines, 56 with 24 and 9, and 212 with 40 and 12.
6. **Two machines that start in one stretch can't be freed by a move,** even when each has its own end to leave by. Put two bends between North bay and South bay, with a machine at each. A move of either to the nearer bay is refused, and names the other.
7. **An old browser save can be changed with no notice.** In one from before names had to differ, a second "North 1" opened as "North 1 (2)". The README says that a second passage between two places is dropped as quietly.
8. **Changing a part-done cut changes its total.** With a 60-minute shift, North 1 gives 240 of its 420 t. Start the next shift and set its cut to 100 minutes, and it gives 252 t more.

### What's called proved

README rules 6 and 15 said more about moves than the claims do. No claim ties a listed move to the plan that the run sheets and the next shift come from, or covers the times that are listed for it. In a scratch copy, `Worksheet.replay` was made to list each move and leave its drives out of the plan, and `Move.arrives_at` to give the end of the first drive. All 166 claims were still proved. The committed code does both rightly, and has tests for them. The README now says so.
