# Robot Match Scouting Roster

At a robotics tournament, a school team watches the other robots so that it can choose partners for
the finals. This page is for the team's scouting lead. It assigns her few scouts to the robots in
each match, around the team's own driving and repairs, so that every rival is seen often enough and
by different eyes. It keeps the scouts' ratings, and ranks a pick list from them.

## Starting it

    stet run --watch    # serves the page at http://127.0.0.1:8080
    stet release        # writes the site to site/dist

The site is plain files, but it needs a web server, which may serve it from any folder. Once it has
been loaded, it opens offline. It saves in the browser, so **copies on one host share one saved
day.** A backup from Setup carries a day to another device.

## An example

1. A first visit shows a sample day. Choose **Start your own**.
2. In **Setup**, paste these lines as the match list, and press **Use this list**.

       Q1 10 20 vs 30 40
       Q2 10 30 vs 20 40
       Q3 10 40 vs 20 30
       Q4 1 20 vs 30 40

3. Set **Our team's number** to `1`, and **Observations of each rival** to `2`.
4. In **Scouts**, add `Ana, Ben, Cal`, and tick **Drives** for Cal.
5. On the **Board**, press **Fill the gaps**. The page says "Booked 8 observations. Every target
   that's in reach is covered."
6. Press **Match 1 is over**.

The Board now says "3 of 8 observations", with 3 made and 5 booked. It lists 10 and 40 as running
out of chances, and 10, 20 and 30 as having only one opinion so far. In **Cards**, Cal is queueing
in Q2 and Q3 and driving in Q4, and Ben's card is copied as this message:

    Ben's scouting card
    Q2: Watch 10 (Red 1)
    Q3: Watch 40 (Red 2)
    Q4: Free

As the day goes on, choose any robot on the Board to pick its scout by hand or to mark a miss, and
press **Rate** to enter what the scouts thought. In Scouts, **Call away** gives a scout another
duty, and **Hand over** gives their bookings to a teammate. **Robots** has each rival's day, where
you can edit its reports or give it its own target. **Picks** ranks the rivals and keeps the next
pick in view, while you shortlist some, drag those into order and mark robots as taken. Cards and
the pick list can both be copied or printed, and a printed card has ratings to circle and room for
notes.

## Words

A *rival* is any robot in the list but our own, and its *target* is how often it should be seen. An
*assignment* gives a scout a robot in a match. It's a *booking* while that match is to come, and an
*observation made* once the match is over, unless it's marked as a *miss*. If the match is reopened,
an observation counts as booked until the match is ended again, but it's still an observation. A
*report* is an observation's rating or note.

## Rules that must always hold

Each rule names the files in site/src/rules whose claims prove it, and any part that's only tested.

1. **A scout watches at most one robot in a match, and only one that's playing in it.** A robot has
   at most one scout in a match, or it could be seen more often than it plays. Nobody is booked
   while on duty, or for our own robot. Any other assignment is accepted, and a rival's menu lists
   every scout who hasn't left and allows just those who fit. (roster, crew, candidates)
2. **A miss stops counting at once,** as an observation, a booking and an opinion. (coverage)
3. **A target is unreachable exactly when the observations made plus the robot's remaining matches
   fall short of it.** (coverage)
4. **A miss stays until the lead changes it or its robot is ruled out.** She can withdraw it, take
   the scout off, or give that robot another scout or that scout another robot. A list rules a robot
   out by taking it out of the match, and our number rules our own out of any match that's to come
   or is reopened. (roster, planner)
5. **No observation or report is lost unless the lead agrees.** Until then nothing changes, and
   she's asked about exactly what would go. Her own corrections are the exception: choosing a
   robot's scout or taking one off asks only about reports, and marking a miss or clearing a report
   asks nothing. That the page shows the question and waits for her answer is only tested.
   (revision, roster)
6. **A report never passes to another scout, robot or match,** and a mere booking never has one.
   (roster)
7. **Agreeing to a question changes only the scout, match and tournament that it was about.** It's
   proved that the saved day can tell a tournament or a scout from one that has taken its place.
   That the page records each replacement, and checks before it acts, is only tested. (succession)
8. **No change that the lead can be asked about ends a match,** and ending one reopens none.
   (roster, revision)
9. **Fill the gaps only adds bookings, to matches still to come.** If it rearranges its plan to get
   more second opinions, this is checked on every call. (planner, allotment)
10. **A hand-over changes who watches, and never which robots are watched in which matches.** It
    changes no miss, observation or report, and nothing in another match or of a third scout's.
    (roster)
11. **A card names a robot exactly when the roster has that scout on it,** with the station where it
    stands. Otherwise it gives their duty, or says Free if they have none. In a match to come, it
    gives their duty even beside a miss. (card, crew)
12. **Every printed sheet names its scout, and no other,** and each card starts a new sheet. This is
    only tested.
13. **A score rests on exactly the ratings of the observations made.** (score)
14. **The next pick is the pick list's first rival that's neither taken nor "Do not pick".** There's
    none only if no rival is left to pick. (pick_list)

Undo, a backup, the sample and a new tournament replace the whole roster, so the rules about what a
change keeps don't cover them.

## The other rules

### Match lists

- A line has a match number and then four or six robots. It may have a time, and after six robots,
  two scores. Six numbers after the match's are always six robots, so a four-robot list must be
  pasted without its scores. A date such as 1/8 is skipped, and a line with one such as Jan 8 is
  refused.
- The first robots are blue if a line has "Blue" before its robots and "Red" at their middle.
  They're also blue if it has neither word, and the last heading above it that names both has Blue
  first. Otherwise they're red, even in a line that names just one color, such as the winner's.
  Setup always shows the list in use with red first.
- A line is refused if "vs", or the change from one color to the other, falls among its robots
  anywhere but at their middle. Capitals don't matter, and nor do marks or digits beside those
  words, as in "vs." or "Blue1".
- A word that joins two numbers by a mark or by "vs", such as `971/118`, `971vs118`, `88-102` or
  `9:05`, gives no robot. A line that would have four robots is refused if it has one between its
  first robot and its last. Anywhere else, or among six robots, it's skipped. A comma, a semicolon
  or a bar separates robots as a space does, and so does a colon unless it looks like a time's.
- No team is numbered 0, so a line that would have 0 as a robot is refused. The two scores may be 0.
- What the lead has typed stays in that tab until she uses it, discards it or replaces the
  tournament.

The page guesses no further, so **these lists are misread,** and the preview is the only check:

- A joined word at either end of the robots is skipped. `Q1 254/1678 971 118 148 33` is read as 971
  118 against 148 33.
- A score after each side is taken for a robot, unless the first is 0 or a "vs" or a color gives it
  away. `Q1 254 1678 971 85 118 148 33 72` has 85, 118 and 148 as blue.
- Columns that alternate red and blue aren't noticed. Under `Match Red 1 Blue 1 Red 2 Blue 2`,
  `Q1 10 20 30 40` is read as 10 20 against 30 40.

### Targets and warnings

- Each rival's target is four unless it's changed. A robot that's put back to the usual target
  follows that from then on. The totals count each rival's observations only up to its target.
- The match on the field counts as remaining even after a miss, since another scout could take over.
- A rival is running out of chances if its target is unmet and in reach, with at most one match to
  spare. It has only one opinion if just one scout has seen it, and the Board names that scout and
  the first booking of another. The page also says when a change puts a rival out of reach.

### Scouts and duties

- Drivers are busy for our match and the two before it, and the pit crew for the two after it. Both
  lengths can be changed, and are counted by match number.
- No two scouts share a name, whatever its capitals, even if one has left. What a scout saw still
  counts after they leave, and they come back as the same pair of eyes.
- Changing the scouts, their duties, our number or the list drops just the assignments that no
  longer fit, and so does reopening a match. The page says how many.
- Duties don't bind a played match, so it can be corrected whatever they were, though a scout who
  has left has to be brought back first.
- Choosing the scout who already has a robot changes nothing, even if they missed it.
- Withdrawing a miss in a match to come books its scout again. If they have a duty then or have
  left, the assignment is dropped instead, and the page says so.
- In an open "Call away" or "Hand over" form, a match that has been played gives way to the one on
  the field. One that has left the list gives way to the next, or to the last if none follows it.

### Plans

- A plan books as many observations towards the targets as fit, and serves the robots seen least
  first. It keeps a robot's last match in reserve where it can, and doesn't repeat a scout while a
  new one is free. In a match with a miss, it books neither that robot nor that scout.
- It goes beyond a target of two or more to get a second opinion, though that look doesn't count as
  serving the robot.
- It's then rearranged until no change to one or two of its own bookings would leave fewer rivals
  with just one scout, seen or booked, without booking less or serving the least seen worse. A
  larger change might do better. Only watched rivals with a target of two or more count here, so if
  two unseen rivals compete for a single look, one with a target of one gets it.
- Planning afresh first clears all the bookings, including those made by hand or handed over. It
  counts a reopened match's observation as lost even if it would book the same scout again.

### Hand-overs

- A hand-over moves one scout's bookings, in a span of the matches to come, to another scout who
  hasn't left. If that scout leaves while the form is open, the lead has to choose again.
- A booking stays with the first scout if the second has a duty or a robot in that match, even one
  that they missed.
- The page says how many bookings moved, and how many stayed and why, with the first few matches for
  each reason. A reopened match's observations count as having stayed, and misses aren't counted.
- The first scout isn't called away, so filling the gaps may book them again.

### Ending and reopening matches

- Matches are played in the order of their numbers. Ending one drops nothing.
- Reopening a match also reopens those after it, and leaves the earlier ones alone. If it's already
  open or has left the list, nothing changes.
- A booking made since reopening isn't an observation. Any miss that's withdrawn there is one, even
  if it was marked on such a booking.

### Reports

- A report has a whole rating from 1 to 5, a note of up to 200 characters, or both. Each part can be
  changed or cleared alone. A miss can't be given one.
- Under a miss or in a reopened match, a report is kept and can still be changed, but doesn't count.
  It goes when its scout no longer has that robot in that match.
- A note is one line, without the spaces at its ends. Its characters are Unicode code points, so
  some emoji count as several. One that's too long is refused, and never cut short. It's saved by
  Enter, by leaving its field or by closing its sheet.
- The Board counts the observations made of rivals that have no rating, and lists them newest match
  first. One that gets its rating stays in that list until it's closed, so that a note can follow.

### Scores and picks

A score is the average of each scout's own average. It's shown to one decimal, with halves rounded
up, and compared exactly. Beside a score, "One opinion" means that just one scout's ratings count,
and "Scouts disagree" that two scouts' averages differ by 2 or more. The pick list has every rival
once, in this order:

1. The shortlist comes first, in the lead's own order. A robot joins at its end.
2. The others follow, highest score first. Ties go to more scouts, then more ratings, then the lower
   team number, where 99A comes after 99 and before 100. Unrated robots come after them, by number.
3. Those marked "Do not pick" come last, ordered as in 2. That mark takes a robot off the shortlist,
   and shortlisting it lifts the mark.

A robot that's "Taken" keeps its place, and marking or moving one robot leaves the others as they
were. A robot that stops being a rival leaves the list, and has its shortlisting and marks again if
it returns.

### Questions

- One question gives the number of observations and the number of reports that would go. Replacing
  the tournament asks too, except for a sample in which no scout has been added or renamed.
- If the tournament has been replaced while a question was open, the answer changes nothing, and the
  page says why. A new tournament, the sample and any backup replace it, even a backup of the same
  day. So does an Undo or Redo of one of those, even if it brings the question's own day back.
- The same goes for a question about a scout whose adding has been undone, and for one about taking
  a scout off a robot or withdrawing their miss, once they no longer have that robot.
- After any other change, such as a new name or the Undo of an ordinary step, agreeing acts on the
  day as it now is, and asks again if more would be lost. So agreeing to reopen a match also reopens
  any later ones that have been ended meanwhile.

### Undo, saved days and backups

- Undo takes back the last 200 changes, until the page is reloaded or another tab changes the
  roster. A whole hand-over is one change, and something that changes nothing isn't one.
- A new tournament keeps our number, the usual target, the lengths of the duties and the scouts who
  haven't left, but not their times away. It keeps nothing else, and nothing from the sample.
- A saved day or a backup is refused if it has an assignment that rule 1 forbids, a bad rating, an
  overlong note, or a report on a mere booking or under a miss in a match that was never ended. So
  is one with a robot that's shortlisted twice or is also "Do not pick".
- A backup is also refused if it has a robot twice in a match, or two scouts of one name. A day
  that's already saved with such a repeat opens, so that the lead can correct it, and so does any
  day or backup with a robot 0.
- Older saves and backups open. One from before there were reports has none, and one that doesn't
  say which matches were reopened has only bookings and misses in its unplayed matches.

## What's proved, and what's only tested

`stet prove` proves the claims in site/src/rules for every roster, and the claims have the detail.
Besides the numbered rules, they cover these:

| What's proved | Where |
|-|-|
| The totals, and which rivals and scouts each warning names | coverage, targets, outlook |
| When a scout is on duty, and what each change to the roster keeps and drops | crew, roster |
| Which bookings a hand-over moves, and its counts | roster |
| A score's value, rounding and marks, and which notes count | score, pick_list |
| The pick list, but for its last two tie-breaks and where a moved robot lands | pick_list, picks |
| That a backup which would open as a saved day is refused just for a repeat | backup |
| That a pasted list never has 0 as a robot | match_list |

The claims in app.stet add that no screen can skip the check behind rule 5 when it assigns or takes
off a scout, clears the bookings, reopens a match, or changes the scouts or the list. That it uses
the check to withdraw a miss is only tested.

Everything else is only tested, by `stet test --scripts`:

- **Reading a match list** is tested with examples and generated lists. The proofs take the list and
  the duties as they're stored, so a misread list makes the duties, warnings and cards wrong too.
- **How good a plan is** is compared with a full search, on small generated days.
- **Some details of proved answers** have no claim. They are the order of the warnings, the count of
  what needs a rating, a hand-over's reasons and the wording of a copied card or pick list. The
  proofs also don't promise that a step finishes, or that it never stops with an error.
- **All that the page shows and does** is left to page tests, which read it back from small days
  that were worked out by hand. That includes saving, Undo, several tabs and opening offline.
- **Printing, speed and a killed browser** are tried on the built site by the scripts in test/,
  which are skipped without Chromium. At 130 matches, planning, rating, picking and a hand-over each
  take under half a second. The scripts allow 3 s for planning, and 5 s for the others.

The Print buttons, and the speed of the other steps, were tried by hand and have no tests.

## Limits

- Stet's pages are experimental, and this one has only been tried in Chromium. A printed card
  repeats its scout's name as a table repeats its head, which another browser may not do.
- A tab that's still running an older version of the page doesn't record that it has replaced the
  tournament, so reload every tab after an update. Going back to a version from before there were
  reports loses the reports and picks at its next save.

## The code

**In the code, an assignment is a `Watch`,** and `Roster.status_of` says whether it's `booked`,
`made` or `missed`. The page's word for made is "Seen".

- **site/src/rules** has the rules and their claims, with no vars or views. Start at roster.stet,
  the only file that can change a `Roster`. revision.stet has the changes that can lose something,
  and question.stet has the words that ask about them. planner.stet makes a plan, with
  allotment.stet and rearrangement.stet. match_list.stet reads a list, with pasted_line.stet.
- **site/src** has the page, which starts in app.stet. state.stet saves the day and keeps its Undo,
  with the counts of rules/succession.stet, which a backup leaves out. actions.stet has the changes
  that several screens make, and asking.stet puts every question to the lead. screens/ and parts/
  draw the page, and site/styles has the styles.
- **The tests** are in .tests files beside the code. The page tests share their tournaments in
  days.tests and their steps in pages.tests, and the rules' tests share rules/fixtures.tests.
  readme.tests follows the example above. The scripts in test/ share browser.py, long_days.py and
  pdf.py.
- **saved/** records the saved types, and `stet accept` adds to it when they change.

The page uses Stet's own parts, apart from two that might have fitted. The board and the cards are
ordered lists and not data tables, since their order is fixed and a match has to keep its red and
blue sides on a phone. So is the pick list, which mustn't be sorted another way, and whose shortlist
is a sortable list, which can't be a table. A scout is picked from a menu and not a combobox, since
there are few.
