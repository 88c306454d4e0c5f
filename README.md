# Race Day Running Order

A page for a race officer who has to reshuffle the afternoon. It holds an outline of races, starts,
fleets and laps, gives each its start and finish, and puts a quiet sentence wherever one fleet is
likely to reach a mark amid another. It has no server, and saves in the browser. It's written in
Stet, whose pages are experimental, and has only been tried in Chromium.

    stet run --watch       # serves the page, and prints its address
    stet prove             # proves the claims
    stet test --scripts    # runs the tests, which need Chromium and Python

## Using it

- **Tap a race, a start or a fleet,** and use the big buttons to move it, swap it or change its
  laps. Each says beforehand how many warnings it would add or clear. One that's not allowed can
  still be pressed, to learn why. **Undo** goes back. **Suggest** lists the best single changes: a
  move within a race, a dropped lap or a longer wait.
- **Choose the wind** as it changes, and **Postpone** the next start or mark it as **Gone**. If
  its gun is overdue, Gone's question has buttons that set the time, a minute a press.
- **Rest** shows how long the fleets rest between races, and offers 5, 10, 15, 20 or 30 minutes.
- **Once a fleet's start has gone,** tap the fleet to record how its race went. **Finished** and
  **Abandon** ask for the time, as Gone does. **Still racing** is for a fleet that's late.
- **The course** shows where the fleets should be at the next meeting. Drag along the timeline, or
  press Play, to see any other time. On a phone it's behind the Course button.
- A first visit opens on a sample afternoon, whose practice clock only moves when you put it on or
  mark a start. **New** begins an afternoon of your own, by the real clock if you like.

## What the brief left open

- The club has five fleets and one triangular course. **Briefing** gives their speeds. Starts are at
  least 5 minutes apart, and a fleet's rest begins when its last boat finishes.
- There's one length of rest for every fleet. The sample has 10 minutes, as do saves from before
  there was a choice, and New keeps the length in use. Every waiting start is timed by it, even for
  a fleet that's already resting. Extra waits come on top, and a postponement stays.
- A choice of rest is never refused. A shorter one never pulls the next gun forward to less than
  five minutes from now, even at midnight, and leaves one that's nearer or overdue where it is.
  Undo takes it back as it does a move, and choosing the length in use leaves nothing to undo.
- **A start that has gone keeps its time, even if its fleets had less than the rest that's now
  chosen.** Earlier lengths aren't remembered, so the timeline and the course show every rest at the
  chosen one.
- A fleet's last boats are a tenth slower than its leaders. Two fleets meet if one's leaders reach
  a mark while the other is going round it, whichever is faster, and even if they shared a start.
  Passing between marks, or at the line, gets no sentence.
- A meeting is *past* once both fleets' starts have gone and the page's clock reads later than its
  minute, or once either fleet is recorded as finished or abandoned. The sentences, the counts of
  warnings and Suggest ignore it, though the timeline and the course still show it, up to any such
  end. A pair of fleets gets one sentence for all the meetings that it has left in those races,
  under the fleet that arrives in the first.
- It's a *near miss* when one fleet's leaders reach a mark 1 to 60 seconds after another's last boat
  has rounded it, and it becomes past as a meeting does. A pair with one left, and no meeting left,
  gets a milder sentence for the first, after any warnings on that row. The counts and Suggest
  ignore it.
- A new wind applies from the time on the page's clock, and doesn't change what was sailed before
  then. If the device's clock is put back, the page's goes back no further than the last gun.
- A gone start's time and fleets are fixed, but its expected finish still follows the wind. Its
  fleets can lose a last lap that their leaders haven't begun, and can't gain one. Undo can take
  back such a cut, but only until the leaders finish the shortened course.
- Only the next start can be marked as gone, at its time or later. That can't be undone, so the
  page asks first, and refuses a yes if another tab has altered the start meanwhile.
  Only New wipes the record.
- An overdue gun can be set anywhere from its planned time to now. The question opens at the time
  that she pressed for, and always shows the time that a yes will record. **A gun that was fired
  before its planned time can't be recorded.**
- A finish can be set from the minute after the gun up to now, and an abandonment from the gun's own
  minute. That time is then the fleet's finish everywhere, and its rest runs from there. It stays
  until she corrects it, undoes it or begins a new afternoon. Waiting starts move to suit, even past
  midnight, but the next gun is never pulled forward to less than five minutes from now.
- A sailing that's finished or abandoned has *ended*. All of its meetings and near misses are past,
  the timeline and the course show none after its end, and its laps show no times. The only change
  that it takes is a corrected finish. If the clock is put back behind a finish, that stays, and its
  question still opens at it. A yes is then refused until "1 min earlier" has brought it to now.
- Still racing makes the expected finish five minutes from now, unless it's that late already. A
  lull may make it later, but no wind or dropped lap brings it earlier. **The fleet's times at the
  marks stay as reckoned, so the sentences don't allow for its being late.** Nor does Drop a lap.
  Its last lap ends at the new finish, and the course keeps its last boat just short of the line.
- An abandoned sailing stays in its start, but isn't the fleet's one in that race. "Abandon and
  resail" also adds a start at the end of that race, with the laps that the fleet had. If that start
  can't be added, nothing is abandoned.
- Finished, Still racing and Abandon are refused, without a question, once that fleet has gone in a
  later start or the afternoon is over. A yes is refused if another tab has altered that sailing.
- An order that's kept by New has none of these records, and has each fleet only at its first place
  in each race.
- On a phone, upright or on its side, the next gun, Postpone and Gone stay in sight. On its side
  and under 640 pixels wide, the title is hidden, so that Rest takes no height from the outline.
- For the next start, Wait 5 more is Postpone. Wait 5 less takes back a postponement first, and cuts
  the start's extra wait only if that's in the way.
- A fleet sails each race once, unless it's abandoned, over 1 to 4 laps. A start closes up when its
  last fleet leaves.
- A fleet that's moved up to the next gun gets five minutes' warning, which may delay that gun. The
  move is refused if midnight leaves less. **Only the next gun is held like this.** A start behind
  an overdue one can still be marked "Went on time", however lately it was put there, since that's
  how she catches up with the record.
- An Undo is *late* once the page's clock reads two minutes or more past the change that it takes
  back. Any other Undo brings back the old times exactly, and doesn't ask.
- A late Undo gives five minutes' warning to a fleet that it brings to the next gun, and never pulls
  that gun forward to less than five minutes from now. The page says when it holds a gun for this,
  and refuses the Undo if midnight leaves less than that.
- A late Undo of a wind asks first, since times are then reckoned as if that wind had never blown.
  Any answer but "Yes, undo" changes nothing, and leaves that Undo on offer. A yes is refused if
  another tab has saved meanwhile.
- An afternoon ends at midnight, and no start can be marked as gone after that. Adding or postponing
  can't put a start after midnight, but a move, a lull, a longer rest, a late fleet or New may.
- A saved afternoon that can't be read, or isn't a sound day, is reported, and the sample takes its
  place. At the next save its text is set aside, under the key `race-day.unread`.

## The rules, and how they're checked

The rules are in site/src/rules, which has no vars or views. Every edit goes through `Day.apply`,
and Undo through `Day.restore`, or `Day.restore_late` if it's late. Most of the words that their
claims use are defined in rules/promises. Distance is defined by `sailed`, which adds up a fleet's
speed a second at a time.

| Rule | Proved | Only tested |
|-|-|-|
| A gone start stays fixed | Gone records just the race, fleets, laps and time that were asked about. That has to be the next start, and due. No change, not even an abandonment, and no Undo, alters its race, time or fleets, and the timetable gives it that race and time. No change gives its fleets a lap, and Undo only does while the leaders have yet to finish (day.stet, logbook.stet). The page records a gun only after Gone's question, for that start and at the time that it answered with (app.stet) | That the buttons ask about the right start and time. That the question answers only on a yes, with the time that it shows, and that its buttons stop at the planned time and at now. That Undo is given the day from before the last change |
| A finish or an abandonment stays at the time that she said yes to | The page records one only after its question, for that sailing, and as the question answered (app.stet). It's recorded at just that minute, if and only if the sailing is unaltered, the fleet hasn't gone again, the time is in range, the afternoon isn't over, and any earlier end is a finish that it corrects. No other change alters that sailing. The next gun isn't pulled to less than five minutes off, even at midnight. A resail also adds one start, last in its race, with the same laps, or else is refused whole, which it is only if a later race has begun or midnight is in the way (promises/ends.stet, day.stet, logbook.stet) | That the buttons ask about the right sailing, and ask nothing if they're refused. That the question opens at the right time, and answers with the yes that was pressed and the time that it shows. That an end outlasts a reload, and that Undo erases one only as the last change |
| No fleet starts again before its finish and rest | A fleet's finish is the recorded one, if it has ended. If not, it's the first minute by which its last boat has sailed every lap, and any five minutes from Still racing are up. Still racing is taken only if it makes that later. The timetable lists every start in order, with its race. Each one is at least 5 minutes after the one before. A waiting one comes at least the chosen rest after every earlier finish of its fleets, and as soon as that, its extra wait and any postponement or warning allow. None is marked as gone sooner, and no later change takes away the rest that it had (timetable.stet, day.stet, promises/changes.stet) | The times shown for a whole race, a lap, or a start's finish. Which fleet a start is said to wait for. That Undo leaves a gone start the rest that it had |
| Choosing a rest touches nothing else | It's never refused, and sets just that length. The order, laps, extra waits, winds and record are as they were, and a postponement stays. The next gun isn't pulled to less than five minutes off, even at midnight. Only a shorter rest holds it, and never past its old time or five minutes from now. No other change alters the length, and Undo brings back the earlier one (promises/changes.stet, day.stet, logbook.stet) | That the menu asks for the right length, and that the one in use leaves nothing to undo. That New and a reload keep it, that older saves have 10, and that Suggest leaves it out. The length that the button, Briefing, the timeline and the course show |
| Moving a branch carries everything beneath it | The race, start or fleet arrives whole, just where it was sent. Every other branch keeps its order, fleets, laps and extra wait, except that an emptied start closes up (promises/moves.stet) | That each button asks for the right move |
| Dropping a lap touches nothing else | That fleet loses one lap, whether it's waiting or racing, and the rest of the outline is as it was. Likewise for adding a lap, changing a wait, and adding or removing a branch (promises/amendments.stet, changes.stet). An order that's kept for a new afternoon has each fleet at its first place in each race, with its laps, and nothing gone or recorded (afternoon.stet) | That New's form passes on what she chose |
| A refused move explains itself and disturbs nothing | A refused change or Undo leaves the day exactly as it was. A change is made only if `can_change` allows it, and is then refused only if a fleet would sail a race twice, or midnight is in the way (promises/changes.stet) | The reasons given. That nothing is added or postponed past midnight |
| Every meeting that isn't past is in a sentence, and no past one is | Two fleets that are at a mark in the same second, on any laps, get one warning for those races, and no others do. It has all of their meetings, in order, and says rightly which arrives amid which, where and when (promises/warnings.stet). At any minute, just those with a meeting that isn't past are left, each with just those meetings (meetings.stet) | The wording, and that it's drawn under the arriving fleet, or under the closed race or start that holds it. That the sentences, the counts and Suggest go by the warnings that are left at the page's time |
| A near miss gets a milder sentence | A pair with a near miss left, and no meeting left, has its first such miss listed once, with the right fleets, mark and time. No other is listed (promises/near_misses.stet) | Its wording and place, and that it isn't counted |
| No late Undo cuts a warning short, or erases a wind without a yes | After a late Undo, no fleet at the next gun can be started within five minutes, unless it already could at that minute. The order, winds and rest are the earlier ones, and the gun is held no longer than that needs. It alters the winds only after a yes. It's refused only where any Undo would be, for want of that yes, or in the day's last five minutes. Any other Undo brings back the earlier day exactly (logbook.stet, app.stet) | That each change is dated by the page's clock. The wind and time that the question names, and the report of a held gun |
| Guns, wind and the clock | Postpone puts the next gun 5 minutes after its time, or after now if it's overdue. A fleet that's brought to the next gun, other than by Gone or an Undo that isn't late, gets five minutes' warning. A new wind blows from now on, and leaves what blew earlier alone. Now is never before a gun, and by the real clock no gun is recorded on a later date (day.stet, logbook.stet) | Reading the device's clock |
| Every day is sound | No id or race number is used twice, no start is empty, no fleet sails a race twice, the gone starts fit the outline and had at least the shortest rest, and the winds are in order. Every day that the page can make is like that (the claims of `Day` and `Winds`) | That a day reads back as it was saved |

- **The compiler checks** that only `desk.save` and `desk.begin` write the save, and that only New's
  form calls `begin`. `save` is one call of a method of `Logbook`, and all of those are proved to
  keep the gone starts. That it stays just that one call is only tested.
- **Checked at run time:** a saved day is tested for soundness each time that it's read.
- **Where the proofs stop.** They cover calls that return, so that nothing panics is only tested.
  They take the tables of speeds, marks and usual laps as given. They say nothing of suggestions, the
  map, the timeline or anything else that's drawn. That a save outlasts a killed browser is only
  tested. One can still be lost if two tabs save within a few milliseconds.

A script measures the room around the buttons' words and icons, on screens from 360 pixels wide.
Random afternoons of changes check the rules after each step, through Undo, reloads and a clock
that's put back. The page tests read back the times, sentences, map and timeline, and the outlines
of random afternoons. Finishes, meetings and near misses are also compared with second-by-second
models, suggestions with the buttons, and a tab that missed a save with one that didn't.

## Stet's parts

The page uses the starter's look, icons, the dialog widget, extra/tree_view for the outline,
extra/data_table for the speeds, and extra/undo. It leaves out these:

- extra/sortable and tree_view's `movable`, since the brief asks for buttons, and wet fingers drag
  badly. extra/panes and extra/zoomable need dragging too, and the whole course fits on the screen.
- `dialog.confirm` for Gone, Finished and Abandon, since it has no room for the buttons that set the
  time. Each of those questions is a `dialog.AlertDialog`.
- Toasts, since a refusal should stay beside the buttons until it's been read.
- Menus and tooltips, since each choice needs a big row with its effect in plain sight.
- Tabs and shortcuts, since there's one screen, and no keyboard on a committee boat.
