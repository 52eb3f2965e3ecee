# Reviews

## 2027-01-09, at 723a634

One bug, in reading the match list. None was found in hand-overs, planning, scores or saving.

### Bug: a six-robot list can be taken for a four-robot one, with no warning

In a new tournament, paste this into Setup:

    Q1 254 1678 971/118 148 33
    Q2 971 118 254/33 1678 148

- **Right answer:** three robots on each side, or else a refusal of each line. Every line has a
  match number and six robots, which is what README.md asks for.
- **What it did:** it accepted the list as `Q1 254 1678 vs 148 33` and `Q2 971 118 vs 1678 148`. The
  two robots beside the `/` were gone from each match, with no error, warning or skipped line. The
  summary counted all 6 robots, and the only clue was "Match 1 is 254 1678 against 148 33."
- **The harm:** a third of each robot's chances go, and the stations are wrong. With 971 as our
  team, Setup said "We play in 1 match", and not 2. With no queueing time, Fill the gaps booked our
  driver for Q1, where she has to drive. Her card said "33 Blue 2", though 33 is at Blue 3.
- `971-118` and `971vs118` are read the same way, though README.md says that digits beside "vs"
  don't matter. Lists of 40 matches in all three forms got no warning either.

### For the owner to decide

Each of these was seen. README.md gives or implies the first six, but they could hurt a user.

1. **A partial hand-over and then Remove leaves robots unwatched.** On the hand-over ticket's day,
   Ana to Ben moves 1 booking and leaves 2. Removing Ana drops those, with a notice but no question.
   In the sample, Diego can take none of Amara's 10. The rule for what stays is still unconfirmed.
2. **Matches that were ended by mistake and then reopened can't be handed over.** Mark Q2 to Q4 as
   played, and reopen from Q2. Nothing moves, and the page says "Ana has already watched Q2, Q3,
   Q4", though nobody has. Undo avoids this, but not after a reload.
3. **Planning afresh replaces hand-overs and bookings made by hand, without asking,** so cards that
   are already printed go out of date. Undo takes it back.
4. **One correction can drop two unrated observations, without asking.** Giving Ben robot 10 in a
   played match dropped Ana's look at 10 and his own at 20. The menu only hints "Leaves 20".
5. **Other numbers in a line can be taken for robots.** `Q1 10 20 30 40 88 102`, with scores, has six
   robots. `Q1 2 11 12 13 14 15 16 85`, with a field and one score, is 2 11 12 against 13 14 15.
6. **A stray color can swap the sides.** Under a heading with Blue first, a line that names its
   winner or "Red Field" is read with red first, and its neighbors with blue first. A title such as
   "Blue Ridge Invitational, Red Gym" swaps every line below it.
7. A target that's typed in a robot's sheet is lost without a word on Escape or Back, though a note
   is kept. A half-typed note is lost on a reload.
8. On touch screens 769 to 844 wide, such as a phone on its side, the page is some 880 wide, and
   Redo is off the edge. The next pick still stays in view.

### What was tried

All of it was in the built site, in Chromium.

- About 1,400 random steps, some 250 of them hand-overs, mixed with misses, reopening, duties,
  ratings, Undo and reloads. After each, the totals, warnings, cards, scores and pick list matched a
  separate model, and no observation, miss or rating had gone against the rules.
- The planner on 28 days of up to 300 matches, with 1 to 30 scouts and targets up to 99. The
  slowest took 0.4 s.
- Some 35 odd match lists, and backups that were cut short, doubled or edited to break a rule.
- Two tabs with a hand-over form open, double clicks, declined questions, 205 changes and then Undo,
  replacing the day twice and getting it back, and opening with the server gone.
- The next pick at 16 screen sizes, with and without touch, dragging in a long shortlist, notes of
  200 emoji, and printing in dark mode.

Not tried: other browsers, a real phone, a screen reader, or killing the browser.

## 2027-01-09, second review, at 71facbb

It looked where the first didn't, and found two bugs. Both need a question to be left open in one
tab while another tab changes the day. Both start from the hand-over ticket's day: five matches,
Ana, Ben and Cal, and match 1 over. The first review's bug hasn't been mended.

### Bug 1: "Reopen anyway" can end matches, and count observations that nobody made

1. In tab A, mark as played up to Q4, remove Ana, and press Reopen 4. Leave "Lose 1 observation?"
   open.
2. In tab B, reopen from Q2, agree, and Fill the gaps. It has 1 of 5 matches played, and 2 made.
3. In tab A, press Reopen anyway.

- **Right answer:** nothing changes, since match 4 is open already, or else the question goes.
  Reopening never ends a match. README.md says that it "leaves the earlier matches alone".
- **What it did:** it ended Q2 and Q3, with no notice. The Board had 3 of 5 played and 6 made,
  which included the bookings that tab B had just added.
- It reaches into another event too. In step 2, start a new tournament, paste the list and Fill the
  gaps. Step 3 then took that unplayed day from 0 of 5 played and 0 made to 3 of 5 and 6 made, and
  said "6 observations need a rating."

### Bug 2: agreeing to remove one scout can remove another, or panic

1. In tab A, end match 2, remove Ana, end match 3 and reopen it. Press Remove Ben, and leave
   "Lose 1 observation?" open.
2. In tab B, start a new tournament, which keeps Ben and Cal. Paste the list, and Fill the gaps.
3. In tab A, press Change it anyway.

- **Right answer:** Ben is removed, or nothing changes. Nobody asked to remove Cal.
- **What it did:** it removed Cal and dropped Cal's 4 bookings, and Ben stayed. The notice said
  only "4 assignments no longer fit, and were dropped."
- If Cal is removed along with Ana in step 1, step 3 panics, and the page says "Something went
  wrong." It does the same if tab B opens a backup without the scout who's being removed. The page
  went on working afterwards.

### For the owner to decide

Each of these was seen.

1. **Only the first sheet of a printed card has its scout's name.** With 80 matches, three cards
   took 11 sheets, and the later ones have no name or number. Ratings are circled on those sheets,
   and a score depends on whose they are.
2. **A score after each side is taken for a robot.** `Q1 254 1678 971 0 118 148 33 0` is read with
   0, 118 and 148 as blue, and 33 is gone. Forty such lines, under a heading with "Red Score" and
   "Blue Score" in those places, got no warning. README.md allows scores only after all six robots,
   but the line isn't refused.
3. **Two more layouts give wrong stations, with no warning.** `Q1 254 1678 971 (blue) vs 118 148 33
   (red)` has 254 as red. Under the heading `Match Red 1 Blue 1 Red 2 Blue 2`, `Q1 10 20 30 40` has
   20 as red and 30 as blue. Both follow README.md's rule.
4. **Queueing goes by match numbers, and not by the matches in the list.** With Q4 taken out and
   our match at Q5, the driver was booked in Q2, which is now one of the two before it.
5. **Copies of the site in two folders of one host share one saved day,** so two teams that use the
   same browser would overwrite each other. Opened as a file, the page says only that it needs a web
   server, though README.md says that it "works in any folder".
6. On the Everyone tab of Cards, a time such as 10:01:00 AM beside a robot such as 78860W cuts off
   the station's color word. The printed pick list has headings for groups that are empty.

### What was tried

All of it was in the built site, in Chromium. Nothing else was found.

- Killing the browser 0.05 to 3 s after a change, again after it was restarted, and just after its
  first save. Nothing was lost. With the storage full, the page warned and kept the change on view.
- Fill the gaps on 70 days of up to 130 matches and 75 robots, with duties, misses, bookings and
  targets of their own. Each plan booked as much as a separate maximum flow, served the least seen
  first, and repeated no scout while a new one was free. A second press added nothing.
- Sorting and searching Robots, moving shortlisted robots by taps and by keys, double clicks and
  taps on Picks, holding Enter down, and Undo and Back while a question was open.
- Fields after a declined question, odd names and notes, 24 scouts on a phone, and some 15 more
  match lists.
- Saving a backup and opening it, backups with odd values that break no rule, saved days with a
  repeated name or robot, plain HTTP, and opening offline from a folder.

Not tried: other browsers, a real phone or a screen reader.
