# Robot Match Scouting Roster

A page for the scouting lead of a school robotics team. It assigns her few scouts to the robots in
each match, around the team's own driving and repairs, so that every rival is seen often enough and
by different eyes. It keeps their ratings, and ranks a pick list from them. It has no server, saves
in the browser, and opens offline once it has been loaded. It's written in Stet, whose pages are
experimental, and has only been tried in Chromium.

    stet run --watch    # serves it at http://127.0.0.1:8080
    stet release        # writes the site to site/dist, which works in any folder

## Using it

A first visit shows a sample day. Choose **Start your own**, and then:

1. In **Setup**, paste the match list and give your team's number. A line is a match number and
   then four or six robots. What you've typed stays in that tab until you use it, discard it or
   replace the tournament.
2. In **Scouts**, add names and tick who drives or repairs. **Call away** covers anything else, and
   **Hand over** gives a scout's bookings to a teammate.
3. On the **Board**, press **Fill the gaps**, or choose any robot to pick its scout by hand. As the
   day goes on, mark any misses and end each match. The side column shows the robots that are
   running out of chances, have only one opinion, or can't reach their target. **Rate** lists the
   observations that still need a rating.
4. **Robots** has every rival's day. Open one to edit its reports or give it a target of its own.
5. **Cards** has each scout's card, to copy as a message, or to print with ratings to circle and
   room for notes. Each card starts a new sheet, and **every sheet names its scout, and no other.**
6. **Picks** ranks the rivals and names the next pick. Shortlist some, drag those into your own
   order, and mark robots as taken while the teams choose. The next pick stays in view as the list
   scrolls. It prints, and copies as a message.

Undo takes back the last 200 changes, until the page is reloaded or another tab changes the roster.

## The rules, and what's proved

A *booking* gives a scout a robot in a match to come. It becomes an *observation* when the match is
over, unless it's marked as a *miss*. An *assignment* is any of the three. A *report* is an
observation's rating or note, and a *rival* is any robot in the list but our own.

These are proved for every roster, by the claims in site/src/rules:

- **A scout watches at most one robot in a match, and only one that's playing in it.** A robot has
  at most one scout in a match. In a match still to come, nobody is booked while on duty, or for
  the team's own robot. An assignment that's allowed is never refused, and choosing the scout who
  already has the robot changes nothing. A rival's menu lists every scout who hasn't left, and lets
  the lead choose exactly those who are allowed. (roster.stet, crew.stet, candidates.stet)
- **A missed observation stops counting at once,** as an observation, as a booking and as that
  scout's opinion. (coverage.stet)
- **A miss stays, in any match,** through planning, clearing the bookings, a change of duties, the
  scout's leaving, and ending or reopening a match, unless the list or the team's number rules its
  robot out. (roster.stet, planner.stet)
- **A target is unreachable exactly when the observations made plus the robot's remaining matches
  fall short of it.** Unless the match list or a played match is corrected, such a target is never
  met, and any other is met if the robot is watched in every match that it has left. (coverage.stet)
- **The board's warnings list exactly the right rivals:** those that are unreachable, those whose
  target is unmet and in reach with at most one match to spare, and those that just one scout has
  seen. That scout is the one who is named, and the second opinion is the first booking of another.
  (outlook.stet)
- The totals count each rival once, and no other robot. Each of made, booked, still to book and out
  of reach is exact. (targets.stet, outlook.stet)
- **Fill the gaps only adds bookings, to matches still to come.** The lead's bookings, her misses,
  the past and the rest of the roster stay as they were. If it rearranges its plan to get more
  second opinions, this is checked on every call. Planning afresh clears all the bookings first,
  including those that she made by hand or handed over. (planner.stet, allotment.stet)
- **A change of duties keeps every observation in a played match.** A revised list keeps each one
  whose robot is still in that match. Ending a match drops nothing, and reopening one leaves the
  earlier matches alone and remembers what was seen in it. Each of these drops just the assignments
  that no longer fit. Taking a scout off a robot and clearing the bookings change nothing else.
  (roster.stet)
- **Reopening never ends a match,** and nor does any other change that the lead can be asked about.
  Reopening one that's already open, or has left the list, changes nothing. (roster.stet,
  revision.stet)
- **These changes drop or replace no observation unless the lead agrees, even in a reopened match:**
  reopening, planning afresh, clearing the bookings, changing the scouts, their duties or our
  number, revising the list and withdrawing a miss. Until she agrees, nothing changes, and she's
  asked about exactly those that would go. Choosing a robot's scout by hand, or taking one off, can
  drop an observation without that question. (revision.stet)
- **The saved day tells a tournament from any that has replaced it,** and a scout from any who has
  their place after an Undo. An ordinary change never counts as a replacement. (succession.stet)
- **A scout's card** names a robot in a match exactly when the roster has them on it, with the
  station where that robot stands. Otherwise it gives a duty that they really have then, or says
  Free if they have none. In a match still to come, it gives their duty even beside a miss. No two
  cards name the same robot in a match. (card.stet, crew.stet)
- **A hand-over moves exactly the bookings that the second scout can take,** from the first scout
  and in the chosen matches. The rest stay with the first, as "Hand-overs" below says. The same
  robots are watched in the same matches, and nothing else changes: no other match, third scout,
  miss, observation or report. Its counts of what moved and what stayed are exact. The reasons that
  it gives, and that one Undo takes it back, are only tested. (roster.stet)
- **A backup is refused if it has a robot twice in a match, or two scouts of one name,** such as
  "Ana" and "ana", even if one has left. Any other that can be read, and passes the checks on saved
  data below, is accepted. (backup.stet)
- **A pasted list is never read with 0 as a robot.** The rest of reading it is only tested.
  (match_list.stet)
- **A report never passes to another scout, robot or match.** Only an observation can be given one,
  and a mere booking never has one. Changing a rating or a note changes nothing else. (roster.stet)
- **No report is dropped unless the lead agrees.** That covers the changes listed above for
  observations, and also choosing a robot's scout or taking one off. Until she agrees, nothing
  changes, and she's asked about exactly those that would go. Marking a miss, ending a match and
  filling the gaps drop none. (revision.stet, roster.stet)
- **A score rests on exactly the ratings of observations that count as made,** and is exactly the
  average of the scouts' averages. Its rounding to tenths, its two marks and the notes that count
  are as given below. (score.stet, pick_list.stet)
- **The pick list has every rival once, in the order given below.** Two of its tie-breaks are only
  tested: which robot has more ratings, and which team number is lower. Shortlisting, marking or
  moving a robot leaves the others as they were, and none is both shortlisted and "Do not pick".
  Where a moved robot lands is only tested. (pick_list.stet, picks.stet)
- **The next pick is the list's first rival that's neither taken nor "Do not pick",** and there's
  none only if no rival is left to pick. (pick_list.stet)

Where the proofs stop:

- They take the match list and the duties as they're stored. That those are what the lead pasted
  and entered is only tested, and a misread list makes the duties, warnings and cards wrong too.
  "Match lists" below has those that are known to be misread.
- They cover the answers that are worked out, and not the screens. That a screen shows the right
  ones is only tested, as are the order of the warnings, the count of what needs a rating and the
  wording of a copied card or pick list.
- It's proved that no screen can skip the check for lost observations and reports when it assigns or
  takes off a scout, clears the bookings, changes the scouts or the list, or uses Reopen (app.stet).
  That the page then puts the question to the lead, and acts only on her answer, is only tested. So
  is that it uses the check to withdraw a miss, and never reopens a match by ending an earlier one.
- That the page records each replacement, knows which scout a question is about, and checks both
  before it acts on an answer is only tested, with two tabs, in open_questions.tests.
- Undo, opening a backup, loading the sample and starting a new tournament replace the whole roster,
  so the rules about what a change keeps don't cover them.
- They don't promise that a step finishes. That planning and making the cards never stop with an
  error is only tested.

Checks on saved data: each time a saved roster or a backup is read, it's refused if it has two
robots for a scout or two scouts for a robot in a match, a robot that isn't playing, or a booking
that isn't allowed. So is one with a bad rating, an overlong note, a report on a mere booking, or a
robot that's shortlisted twice or is also "Do not pick". A day that's already saved in the browser
isn't refused for a repeated name or a robot that's twice in a match, so that the lead can correct
it.

These are only tested:

- **Reading the match list,** with examples and generated lists.
- **How good a plan is.** On generated days with duties, bookings and misses, it's compared with a
  full search: no other plan books more of what's wanted, or does more for the robots seen least.
  On the same days, it doesn't repeat a scout while a new one is free, adds a second opinion
  wherever one fits, and is compared with every change to one or two of its bookings.
- **All that the page draws,** and its handlers, saving, Undo, asking before a loss, double clicks,
  a tab that has slept and opening offline. Page tests read the figures back from a six-match
  tournament that was worked out by hand. test/crash.py kills the browser and looks for a miss.
- **Printing.** Page tests check what the print styles show and the room for notes, and
  test/print.py prints the built site to see that each of the sample's cards gets its own sheet.
  test/long_cards.py reads each sheet's name and lines back, for up to 130 matches on three sizes of
  paper. The name is repeated as a table's head is, which another browser may not do.
- **The planner's speed.** test/big_day.py times five days of 130 matches in the built site. The
  slowest takes 0.2 to 0.5 s, and the test allows 3 s.
- **The speed of rating and picking.** test/many_reports.py times them at 130 matches with 780
  reports. The slowest step takes about 0.4 s, and the test allows 5 s.
- **A hand-over's speed.** test/big_handover.py moves 130 bookings of 780. That takes under 0.1 s,
  and the test allows 5 s.

The scripts are skipped without Chromium. The Print buttons and the speed of the other steps
at 130 matches, where the slowest took about 0.2 s, were tried by hand and have no tests.

## Match lists

- A line may have a time, and after six robots, two scores. Six numbers after the match's are always
  six robots, so a four-robot list must be pasted without its scores. A date such as 1/8 is skipped,
  and a line with one such as Jan 8 is refused.
- The first robots are blue if a line has "Blue" before its robots and "Red" at their middle.
  They're also blue if it has neither word, and the last heading above it that names both has Blue
  first. Otherwise they're red, even in a line that names just one color, such as the winner's.
- A line is refused if "vs", or the change from one color to the other, falls among its robots
  anywhere but at their middle.
- Capitals don't matter, and nor do marks or digits beside those words, as in "vs." or "Blue1".
- A word that joins two numbers by a mark or by "vs", such as `971/118`, `971vs118`, `88-102` or
  `9:05`, gives no robot. A line that would have four robots is refused if it has one between its
  first robot and its last. Anywhere else, or among six robots, it's skipped. A comma, a semicolon
  or a bar separates robots as a space does, and so does a colon unless it looks like a time's.
- No team is numbered 0, so a line that would have 0 as a robot is refused. Two scores after six
  robots may be 0. A saved day or a backup with a robot 0 opens, so that its list can be corrected.
- Setup always shows the list in use with red first.

The page guesses no further, so **these lists are misread,** and the preview is the only check:

- **A joined word at either end of the robots** is skipped. `Q1 254/1678 971 118 148 33` is 971 118
  against 148 33.
- **A score after each side,** unless the first is 0 or a "vs" or a color gives it away.
  `Q1 254 1678 971 85 118 148 33 72` has 85, 118 and 148 as blue.
- **Columns that alternate red and blue.** Under `Match Red 1 Blue 1 Red 2 Blue 2`, `Q1 10 20 30 40`
  is 10 20 against 30 40.

## Plans

A plan books as many observations towards the targets as fit, and serves the robots seen least
first. Then it's rearranged until no change to one or two of the bookings that it added would leave
fewer rivals with just one scout, seen or booked, without doing worse at either of those.

- **That isn't always the best plan of all.** Changing three bookings or more, or any that were
  there already, might leave fewer single opinions.
- Only rivals with a target of two or more count here, and one that nobody watches doesn't. So if
  two unseen rivals compete for a single look, one with a target of one gets it.
- The planner keeps a robot's last match in reserve where it can, and goes beyond a target of two or
  more to get a second opinion. Such a look doesn't count as serving the robot.

## Misses

A miss is a record of what happened, and not a booking. The robot never counts as seen or booked in
that match unless the lead changes that herself.

- The planner books neither that robot nor that scout in that match.
- A miss goes only when she withdraws it, takes the scout off, gives that robot another scout or
  that scout another robot in that match by hand, or undoes it, or when its robot is ruled out.
- A revised list rules a robot out by taking it out of the match. The team's number rules its own
  robot out of the matches still to come, including one that's reopened later. Only then is a miss
  counted among the assignments that a change drops.
- A scout who has both a miss and a duty in a match to come has both on their card.
- If she withdraws a miss in an unplayed match while its scout has a duty then or has left, the
  robot has no scout, and the page says that an assignment was dropped. In a reopened match, it
  asks first.

## Reopened matches

What was seen in a reopened match counts as booked until the match is ended again, but it's still an
observation, even after a reload.

- The page asks before it drops one by planning afresh, clearing the bookings, a change of duties or
  of our number, a scout's leaving or a revised list. If the lead declines, nothing changes.
  Planning afresh asks even if it would book the same scout again.
- A booking made since reopening isn't an observation. Any miss that's withdrawn there is one, even
  if it was marked on such a booking.
- Marking a miss asks nothing. Nor does giving out a robot or taking a scout off by hand, unless a
  report would go.
- A save or a backup from before this rule doesn't say which matches had been reopened, so all that
  it has in unplayed matches is taken for bookings.

## A question that's left open

**Agreeing to a question changes only the scout, match and tournament that it was about.** That goes
for a question about a loss, and for one about replacing the tournament or the sample.

- If the tournament has been replaced since, the answer changes nothing, and the page says why. A
  new tournament, the sample and any backup replace it, even a backup of the same day. So does an
  Undo or Redo of one of those, even if it brings back the day that the question was about.
- The same goes for a question about a scout whose adding has been undone, and for one about taking
  a scout off a robot or withdrawing their miss, once they no longer have that robot.
- After any other change, such as a new name or the Undo of an ordinary step, agreeing acts on the
  day as it now is, and asks again if more would be lost. Reopening a match also reopens any later
  ones that have been ended meanwhile.
- A tab that's still running an older version of the page doesn't record that it has replaced the
  tournament, so reload every tab after an update.

## Hand-overs

A hand-over gives one scout's bookings, in a span of the matches to come, to another who hasn't
left. **It changes who watches, and never which robots are watched in which matches.** It changes
nothing outside that span or of a third scout's, and one Undo takes it all back.

- **A booking that the second scout can't take stays with the first,** and the rest move. They can't
  take one in a match where they have a duty or already have a robot, even one that they missed.
- A miss stays with its scout. So does what was seen in a reopened match, with any report, though it
  counts as booked. A hand-over loses nothing, and never asks.
- The page says how many bookings moved, and how many stayed and why, with the first few matches for
  each reason. Misses aren't counted. If none moved, there's nothing to undo.
- The first scout isn't called away, so filling the gaps may book them again.
- If the scout who's chosen in an open form leaves, the lead has to choose again.

## Reports

An observation, in a played or reopened match, can have a report: a whole rating from 1 to 5, a note
of up to 200 characters, or both. A booking or a miss can't be given one. **A report never passes to
another scout, robot or match, and is never dropped without the lead's say.**

- It counts exactly while its observation counts as made. Under a miss or in a reopened match it's
  kept, and can still be changed or cleared, but doesn't count. A scout's leaving doesn't stop it.
- It goes when its scout no longer has that robot in that match. Any change that would drop one asks
  first and says how many, in one question with any observations. Clearing a rating or a note asks
  nothing, and Undo and replacing the tournament ask no more than they did.
- The Board counts the observations made of rivals that have no rating, and lists them newest match
  first. One that gets its rating stays in that list until it's closed, so that a note can follow.
- A note is one line, without the spaces at its ends. Its characters are Unicode code points, so
  some emoji count as several. One that's too long is refused, and never cut short. It's saved by
  Enter, by leaving its field or by closing its sheet.
- A backup with a bad rating, an overlong note or a report on a mere booking is refused. So is one
  with a report under a miss in a match that has never been ended. An older save or backup
  opens with no reports. Going back to an older page loses the reports and picks at its next save.

## Scores and picks

**A score rests on exactly the ratings of observations that count as made.** It's the average of
each scout's own average. It's shown to one decimal, with halves rounded up, and compared exactly.
"One opinion" means that just one scout's ratings count, and "Scouts disagree" that two scouts'
averages differ by 2 or more. The Board's "Only one opinion" still goes by who has seen a robot.

The pick list has every rival once, in this order:

1. The shortlist, in the lead's own order. A robot joins at its end.
2. The others, highest score first. Ties go to more scouts, then more ratings, then the lower team
   number, where 99A comes after 99 and before 100. Unrated robots follow, by number.
3. Those marked "Do not pick", ordered as in 2. That mark takes a robot off the shortlist, and
   shortlisting it lifts the mark.

A robot that's "Taken" keeps its place. **The next pick is always the list's first rival that's
neither taken nor "Do not pick".** A robot that stops being a rival leaves the list, and has its
shortlisting and marks again if it returns. A new tournament has no reports, shortlist or marks.

## Where the brief was silent

- Matches are played in the order of their numbers. Ending one counts its bookings as observations,
  apart from those marked as missed. The match on the field still counts as remaining, even after a
  miss, since another scout could take over. The planner leaves that choice to the lead.
- Two scouts can't share a robot in a match. If they could, a robot might get more observations
  than it has matches, and "unreachable" would be untrue.
- Drivers are busy for our match and the two before it, and the pit crew for the two after it. Each
  rival's target is four. All three can be changed.
- A new duty or a revised list drops just the assignments that no longer fit, and the page says how
  many. It asks first if that would lose observations, and it names any rival that a change puts out
  of reach.
- A played match can be corrected whatever the duties were, though a scout who has left has to be
  brought back first. Reopening one puts it under the duties again, which drops the booking of any
  scout who has one then or has left since. The page asks first if any of those were observations.
- In an open "Call away" or "Hand over" form, a choice that has been played moves up to the match on
  the field. One that has left the list moves to the next match, or to the last if there's none
  after it.
- The sample is replaced without a question, unless the lead has added or renamed a scout in it.
- What a scout saw still counts after they leave, and they come back as the same pair of eyes.
- The totals count a robot's observations only up to its target.

## The code

site/src/rules has no vars or views. state.stet saves the tournament, with the counts of
rules/succession.stet, which a backup leaves out. actions.stet has the changes that several screens
make, and screens/ and parts/ draw it. The styles are in site/styles.

It uses Stet's look, data table, code field, undo, file button, icons, avatars, dialogs, menus, tabs,
toasts, tooltips, shortcuts and sortable list. It leaves two parts that might have fitted. The board
and the cards are ordered lists and not data tables, since their order is fixed and a match has to
keep its red and blue sides on a phone. So is the pick list, which mustn't be sorted another way,
and whose shortlist is a sortable list, which can't be a table. A scout is picked from a menu and
not a combobox, since there are few.
