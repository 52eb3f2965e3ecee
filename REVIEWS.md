# Reviews

## 2027-01-09, at 723a634

One bug, in reading the match list. None was found in hand-overs, planning, scores or saving.

### Bug: a six-robot list can be taken for a four-robot one, with no warning

In a new tournament, paste this into Setup:

    Q1 254 1678 971/118 148 33
    Q2 971 118 254/33 1678 148

- **Right answer:** three robots on each side, or else a refusal of each line. Every line has a
  match number and six robots, which is what README.md asks for.
- **What it did:** it accepted the list as `Q1 254 1678 vs 148 33` and `Q2 971 118 vs 1678 148`. The
  two robots beside the `/` were gone from each match, with no error, warning or skipped line. The
  summary counted all 6 robots, and the only clue was "Match 1 is 254 1678 against 148 33."
- **The harm:** a third of each robot's chances go, and the stations are wrong. With 971 as our
  team, Setup said "We play in 1 match", and not 2. With no queueing time, Fill the gaps booked our
  driver for Q1, where she has to drive. Her card said "33 Blue 2", though 33 is at Blue 3.
- `971-118` and `971vs118` are read the same way, though README.md says that digits beside "vs"
  don't matter. Lists of 40 matches in all three forms got no warning either.

### For the owner to decide

Each of these was seen. README.md gives or implies the first six, but they could hurt a user.

1. **A partial hand-over and then Remove leaves robots unwatched.** On the hand-over ticket's day,
   Ana to Ben moves 1 booking and leaves 2. Removing Ana drops those, with a notice but no question.
   In the sample, Diego can take none of Amara's 10. The rule for what stays is still unconfirmed.
2. **Matches that were ended by mistake and then reopened can't be handed over.** Mark Q2 to Q4 as
   played, and reopen from Q2. Nothing moves, and the page says "Ana has already watched Q2, Q3,
   Q4", though nobody has. Undo avoids this, but not after a reload.
3. **Planning afresh replaces hand-overs and bookings made by hand, without asking,** so cards that
   are already printed go out of date. Undo takes it back.
4. **One correction can drop two unrated observations, without asking.** Giving Ben robot 10 in a
   played match dropped Ana's look at 10 and his own at 20. The menu only hints "Leaves 20".
5. **Other numbers in a line can be taken for robots.** `Q1 10 20 30 40 88 102`, with scores, has six
   robots. `Q1 2 11 12 13 14 15 16 85`, with a field and one score, is 2 11 12 against 13 14 15.
6. **A stray color can swap the sides.** Under a heading with Blue first, a line that names its
   winner or "Red Field" is read with red first, and its neighbors with blue first. A title such as
   "Blue Ridge Invitational, Red Gym" swaps every line below it.
7. A target that's typed in a robot's sheet is lost without a word on Escape or Back, though a note
   is kept. A half-typed note is lost on a reload.
8. On touch screens 769 to 844 wide, such as a phone on its side, the page is some 880 wide, and
   Redo is off the edge. The next pick still stays in view.

### What was tried

All of it was in the built site, in Chromium.

- About 1,400 random steps, some 250 of them hand-overs, mixed with misses, reopening, duties,
  ratings, Undo and reloads. After each, the totals, warnings, cards, scores and pick list matched a
  separate model, and no observation, miss or rating had gone against the rules.
- The planner on 28 days of up to 300 matches, with 1 to 30 scouts and targets up to 99. The
  slowest took 0.4 s.
- Some 35 odd match lists, and backups that were cut short, doubled or edited to break a rule.
- Two tabs with a hand-over form open, double clicks, declined questions, 205 changes and then Undo,
  replacing the day twice and getting it back, and opening with the server gone.
- The next pick at 16 screen sizes, with and without touch, dragging in a long shortlist, notes of
  200 emoji, and printing in dark mode.

Not tried: other browsers, a real phone, a screen reader, or killing the browser.
