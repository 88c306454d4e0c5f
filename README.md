# Race Day Running Order

A page for a race officer who has to reshuffle the afternoon. It holds an outline of races, starts,
fleets and laps, gives each its start and finish, and puts a quiet sentence wherever one fleet is
likely to reach a mark amid another. It has no server, and saves in the browser. It's written in
Stet, whose pages are experimental, and has only been tried in Chromium.

    stet run --watch       # serves the page, and prints its address
    stet prove             # proves the claims
    stet test --scripts    # runs the tests, which need Chromium and Python

## Using it

- **Tap a race, a start or a fleet,** and use the big buttons to move it, swap it or change its
  laps. Each says beforehand how many warnings it would add or clear. One that's not allowed can
  still be pressed, to learn why. **Undo** goes back. **Suggest** lists the best single changes: a
  move within a race, a dropped lap or a longer wait.
- **Choose the wind** as it changes, and **Postpone** the next start or mark it as **Gone**. If
  its gun is overdue, Gone's question has buttons that set the time, a minute a press.
- **Rest** shows how long the fleets rest between races, and offers 5, 10, 15, 20 or 30 minutes.
- **Once a fleet's start has gone,** tap the fleet to record how its race went. **Finished** and
  **Abandon** ask for the time, as Gone does. **Still racing** is for a fleet that's late.
- **The course** shows where the fleets should be at the next meeting. Drag along the timeline, or
  press Play, to see any other time. On a phone it's behind the Course button.
- A first visit opens on a sample afternoon, whose practice clock only moves when you put it on or
  mark a start. **New** begins an afternoon of your own, by the real clock if you like.

## Serving it

Once the page has loaded with a network, it opens and saves without one. A service worker keeps a
copy, which is ready a second or two after that first load. A reload uses the copy if the host is
out of reach, fails, or hasn't answered in about three seconds. With a network, the next reload or
visit gets any newer release, with the afternoon intact. An open page is never reloaded for that.

`stet release` writes the site to site/dist. The place that serves it has to:

- **Use HTTPS,** or be localhost. Over plain HTTP a browser keeps no copy, and the page doesn't say
  so. The same goes for a browser that refuses service workers, or has no room for the copy.
- Serve all of that folder at the top of its site, including `/sw.js`, as JavaScript and with no
  redirect.
- Send `Cache-Control: no-cache` with `/`, `/index.html` and `/sw.js`, or a cache may hold a newer
  release back.
- Keep the same address from one release to the next, since the afternoon is saved under it.

## What the brief left open

- The club has five fleets and one triangular course. **Briefing** gives their speeds. Starts are at
  least 5 minutes apart, and a fleet's rest begins when its last boat finishes.
- There's one length of rest for every fleet. The sample has 10 minutes, as do saves from before
  there was a choice, and New keeps the length in use. Every waiting start is timed by it, even for
  a fleet that's already resting. Extra waits come on top, and a postponement stays.
- With no starts planned, the Rest menu gives no finishing times, and a length can still be chosen.
- A choice of rest is never refused. A shorter one never pulls the next gun forward to less than
  five minutes from now, even at midnight, and leaves one that's nearer or overdue where it is.
  Undo takes it back as it does a move, and choosing the length in use leaves nothing to undo.
- **A start that has gone keeps its time, even if its fleets had less than the rest that's now
  chosen.** Earlier lengths aren't remembered, so the timeline and the course show every rest at the
  chosen one.
- A fleet's last boats are a tenth slower than its leaders. Two fleets meet if one's leaders reach
  a mark while the other is going round it, whichever is faster, and even if they shared a start.
  Passing between marks, or at the line, gets no sentence.
- A meeting is *past* once both fleets' starts have gone and the page's clock reads later than its
  minute, or once either fleet is recorded as finished or abandoned. The sentences, the counts of
  warnings and Suggest ignore it, though the timeline and the course still show it, up to any such
  end. A pair of fleets gets one sentence for all the meetings that it has left in those races,
  under the fleet that arrives in the first.
- It's a *near miss* when one fleet's leaders reach a mark 1 to 60 seconds after another's last boat
  has rounded it, and it becomes past as a meeting does. A pair with one left, and no meeting left,
  gets a milder sentence for the first, after any warnings on that row. The counts and Suggest
  ignore it.
- A new wind applies from the time on the page's clock, and doesn't change what was sailed before
  then. If the device's clock is put back, the page's goes back no further than the last gun.
- A gone start's time and fleets are fixed, but its expected finish still follows the wind. Its
  fleets can lose a last lap that their leaders haven't begun, and can't gain one. Undo can take
  back such a cut, but only until the leaders finish the shortened course.
- Only the next start can be marked as gone, at its time or later. That can't be undone, so the
  page asks first, and refuses a yes if another tab has altered the start meanwhile.
  Only New wipes the record.
- An overdue gun can be set anywhere from its planned time to now. The question opens at the time
  that she pressed for, and always shows the time that a yes will record. **A gun that was fired
  before its planned time can't be recorded.**
- A finish can be set from the minute after the gun up to now, and an abandonment from the gun's own
  minute. That time is then the fleet's finish everywhere, and its rest runs from there. It stays
  until she corrects it, undoes it or begins a new afternoon. Waiting starts move to suit, even past
  midnight, but the next gun is never pulled forward to less than five minutes from now.
- A sailing that's finished or abandoned has *ended*. All of its meetings and near misses are past,
  the timeline and the course show none after its end, and its laps show no times. The only change
  that it takes is a corrected finish. If the clock is put back behind a finish, that stays, and its
  question still opens at it. A yes is then refused until "1 min earlier" has brought it to now.
- Still racing makes the expected finish five minutes from now, unless it's that late already. A
  lull may make it later, but no wind or dropped lap brings it earlier. **The fleet's times at the
  marks stay as reckoned, so the sentences don't allow for its being late.** Nor does Drop a lap.
  Its last lap ends at the new finish, and the course keeps its last boat just short of the line.
- An abandoned sailing stays in its start, but isn't the fleet's one in that race. "Abandon and
  resail" also adds a start at the end of that race, with the laps that the fleet had. If that start
  can't be added, nothing is abandoned.
- Finished, Still racing and Abandon are refused, without a question, once that fleet has gone in a
  later start or the afternoon is over. A yes is refused if another tab has altered that sailing.
- An order that's kept by New has none of these records, and has each fleet only at its first place
  in each race.
- On a phone, upright or on its side, the next gun, Postpone and Gone stay in sight. On its side
  and under 640 pixels wide, the title is hidden, so that Rest takes no height from the outline.
- For the next start, Wait 5 more is Postpone. Wait 5 less takes back a postponement first, and cuts
  the start's extra wait only if that's in the way.
- A fleet sails each race once, unless it's abandoned, over 1 to 4 laps. A start closes up when its
  last fleet leaves.
- Wherever a gun is kept five minutes from now, that's five full minutes from the second of her
  press, taken up to a whole minute. Postpone gives at least that, and the buttons and menus foretell
  the same times. The countdown, Still racing, the questions' times and whether an Undo is late go by
  the minute on the clock's face. The practice clock is always on the minute. **A next gun that was
  after midnight can still come forward to 23:59 with less,** unless that's by a rest, a finish, an
  abandonment or a late Undo.
- A fleet that's moved up to the next gun gets five minutes' warning, which may delay that gun. The
  move is refused if midnight leaves less. **Only the next gun is held like this.** A start behind
  an overdue one can still be marked "Went on time", however lately it was put there, since that's
  how she catches up with the record.
- An Undo is *late* once the page's clock reads two minutes or more past the change that it takes
  back. Any other Undo brings back the old times exactly, and doesn't ask.
- A late Undo gives five minutes' warning to a fleet that it brings to the next gun, and never pulls
  that gun forward to less than five minutes from now. The page says when it holds a gun for this,
  and refuses the Undo if midnight leaves less than that.
- A late Undo of a wind asks first, since times are then reckoned as if that wind had never blown.
  Any answer but "Yes, undo" changes nothing, and leaves that Undo on offer. A yes is refused if
  another tab has saved meanwhile.
- An afternoon ends at midnight, and no start can be marked as gone after that. Adding a fleet, a
  race, a lap, a wait or a resail's start, or postponing, is refused if it would add a start after
  midnight or carry one across it. It's also refused if the day's last start is after midnight and
  would get later, and a gun that's after midnight can't be postponed. A resail is judged against the
  abandonment alone. A move, a lull, a longer rest, a late fleet or New may put a start after midnight.
- If storage is full or denied, the page says that the afternoon isn't saved, and that a reload would
  lose her changes. That can't be dismissed, and covers no button. A panel repeats it, though a
  yes-or-no question may hide it while it's open. She can go on working, and it goes at the next
  change that's saved, which holds all that she has done. **If another tab saves meanwhile, this one
  can't save again until it's reloaded,** and goes on saying so.
- **Undo ends at a reload, a Gone or another tab's save,** and at New. Remove doesn't ask, so a race
  that was removed before then can only be rebuilt by hand.
- **Once Undo has ended, a finish or an abandonment can't be cleared.** A late Undo erases one without
  asking, and doesn't say what it undid.
- An Undo that isn't late can leave the next gun due at once, and the page doesn't say so.
- **A change that's made before a fired gun is marked can move that gun past its real time,** which
  then can't be recorded.
- **By the real clock, New refuses a first gun that has passed,** so it can't mend a mistaken Gone.
- "Clear at every mark" can rest on the planned time of a gun that's overdue. Neither Gone nor its
  question foretells the warnings that a later time would bring.
- A wind can't be backdated. So after a lull that she enters late, Drop a lap may be refused for
  leaders who haven't really begun their last lap.
- A saved afternoon that can't be read, or isn't a sound day, is reported, and the sample takes its
  place. At the next save its text is set aside, under the key `race-day.unread`.

## The rules, and how they're checked

The rules are in site/src/rules, which has no vars or views. Every edit goes through `Day.apply`,
and Undo through `Day.restore`, or `Day.restore_late` if it's late. Most of the words that their
claims use are defined in rules/promises.

These limits apply to all of the proofs below:

- **They're about expected times.** Those come from the tables of speeds and marks, which are taken
  as given. An overdue start is reckoned from its planned time until it's marked or postponed.
- **They stop short of the page.** It's only tested that each button, menu and form asks for the
  right change, that the device's clock is read rightly, and that Undo is given the day and time of
  the last change. The same goes for all wording and drawing, for Suggest, and that nothing panics.
- **They don't cover storage or the network.** It's only tested that a day reads back as it was
  saved, even after the browser is killed or without a network, and that the page says when it isn't
  saved. A change can be lost without a word if two tabs save within a few milliseconds.

**A gone start stays fixed** (day.stet, logbook.stet, app.stet)

- Proved: Gone records only the next start, at its planned time or later, with the race, fleets and
  laps that its question asked about and the time that it answered with. No change or Undo then
  alters that race, time or fleets. No change gives those fleets a lap, and Undo gives one back only
  while the leaders have yet to finish.
- Only tested: the question answers only on a yes, and with the time that it shows.
- The compiler checks that only New and `saving.save` write the save. That `saving.save` does nothing
  but call the proved rules is only tested.

**A finish or an abandonment stays at the time that she said yes to** (promises/ends.stet, app.stet)

- Proved: it's recorded only after its question, for that sailing, at the minute that the question
  answered with. It's refused only if the time is out of range, the sailing was altered meanwhile or
  has ended, the fleet has gone again, or the afternoon is over. A finish can be corrected, and no
  other change but Undo alters a sailing that has ended.
- Proved: a resail also adds one start, last in its race, with the same laps. If a later race has
  begun or midnight is in the way, it's refused whole.
- Only tested: the question answers with the yes that was pressed and the time that it shows. Undo
  erases an end only if that was the last change.

**No fleet starts again before its finish and rest** (timetable.stet, promises/changes.stet)

- Proved: a fleet's finish is the recorded one, if there is one. Otherwise it's the first minute by
  which its last boat has sailed every lap, and any time from Still racing is up. Still racing is
  taken only if it makes the finish later.
- Proved: every start is listed in order, at least 5 minutes after the one before. A waiting start
  comes at least the chosen rest after each earlier finish of its fleets. It comes as soon as that,
  its extra wait and any postponement or warning allow. The day's first start ignores an extra wait.
- Proved: no start is marked as gone sooner, and no later change takes away the rest that it had.
- Only tested: that Undo leaves a gone start the rest that it had, the times of a whole race, a lap
  and a start's finish, and which fleet a start is said to wait for.

**Choosing a rest touches nothing else** (promises/changes.stet)

- Proved: it's never refused, and sets just that length. The order, laps, extra waits, winds and
  record are as they were, and a postponement stays. No other change alters the length, and Undo
  brings back the earlier one.
- Only tested: the length in use leaves nothing to undo, New keeps the length, and older saves have
  10 minutes.

**Moving a branch carries everything beneath it** (promises/moves.stet)

- Proved: the race, start or fleet arrives whole, just where it was sent. Every other branch keeps
  its order, fleets, laps and extra wait, except that an emptied start closes up.

**Dropping a lap touches nothing else** (promises/amendments.stet, afternoon.stet)

- Proved: that fleet loses one lap, whether it's waiting or racing, and the outline is otherwise the
  same, apart from its times. Likewise for adding a lap, changing a wait, and adding or removing a
  branch.
- Proved: an order that's kept for a new afternoon has each fleet at its first place in each race,
  with its laps, and nothing gone or recorded.

**A refused move explains itself and disturbs nothing** (promises/changes.stet)

- Proved: a refused change or Undo leaves the day exactly as it was. A change that the rules allow is
  refused only if a fleet would sail a race twice, or midnight is in the way. Midnight counts if
  the day's last start would be after it, however early the start that she's changing.
- Only tested: the reasons given, and that midnight refuses no more than the rules above say.

**Nothing that she adds or postpones puts a start after midnight** (promises/changes.stet)

- Proved: after she adds a fleet, a race, a lap or a wait, or postpones, each start that's after
  midnight was after it already. After a resail, each is one that the abandonment alone could have
  left there.

**Every meeting that isn't past is in a sentence, and no past one is** (promises/warnings.stet)

- Proved: two fleets that are expected at a mark in the same second, on any laps, get one warning for
  those races, and no others do. It has their meetings that aren't past, in order, and says rightly
  which fleet arrives amid which, where and when. Still racing doesn't move a fleet's expected times
  at the marks, so this says nothing of where a late fleet really is.
- Only tested: each warning is drawn, under the right row, and is counted.

**A near miss gets a milder sentence** (promises/near_misses.stet)

- Proved: a pair with a near miss left, and no meeting left, has its first such miss listed once,
  with the right fleets, mark and time. No other is listed.
- Only tested: it's drawn under the right row, and isn't counted.

**The next gun keeps its five minutes' warning** (promises/changes.stet)

- Proved: a fleet that a change brings to the next gun gets five minutes, which is all 300 seconds
  from the second that the device's clock gave. A fleet that's already there keeps five minutes, or
  all that it had, except that a gun from after midnight may come forward to 23:59. A rest, a finish
  or an abandonment keeps the warning even then.
- Proved: a shorter rest, a finish or a plain abandonment never holds the gun for a warning past its
  old time, or past five minutes from now. A longer rest adds no such hold.
- Only tested: the buttons and menus foretell times from the same second.
- Not promised: a warning for any later start, or after Gone, New or an Undo that isn't late.
- Not proved: that other changes, such as a move, hold the gun only when a warning needs it. Their
  claims would let any of them put it back to five minutes from now.

**No late Undo cuts a warning short, or erases a wind without a yes** (logbook.stet, app.stet)

- Proved: after a late Undo, no fleet at the next gun can start within five minutes, unless it
  already could at that minute. The order, winds and rest are the earlier ones, and the gun is held
  no longer than the warning needs. The winds change only after a yes. It's refused only where any
  Undo would be, for want of that yes, or in the day's last five minutes.
- Proved: any other Undo brings back the earlier day exactly.

**Postpone, the wind and the clock** (day.stet, logbook.stet)

- Proved: Postpone puts the next gun 5 minutes after its time, or five full minutes from now if
  that's later. A new wind blows from now on, and leaves what blew earlier alone. The page's clock is
  never before a gone gun, and by the real clock no gun is recorded on a later date.

**Every day is sound** (the claims of `Day` and `Winds`)

- Proved of every day that the page can make: no id or race number is used twice, and no start is
  empty. No fleet sails a race twice, unless it was abandoned. The gone starts fit the outline and
  had at least 5 minutes' rest, and the winds are in order.
- Checked at run time: a saved day is tested for all of that each time that it's read.

### The tests

A script measures the room around the buttons' words and icons, on screens from 360 pixels wide.
Others deny the page its storage, open it without a network, and build and serve it a newer release.
Random afternoons of changes check the rules after each step, through Undo, reloads and a clock
that's put back. The page tests read back the times, sentences, map and timeline, and the outlines
of random afternoons. Finishes, meetings and near misses are also compared with second-by-second
models, suggestions with the buttons, and a tab that missed a save with one that didn't.

## Stet's parts

The page uses the starter's look, icons, the dialog widget, extra/tree_view for the outline and
extra/data_table for the speeds. It leaves out these:

- extra/sortable and tree_view's `movable`, since the brief asks for buttons, and wet fingers drag
  badly. extra/panes and extra/zoomable need dragging too, and the whole course fits on the screen.
- `dialog.confirm` for Gone, Finished and Abandon, since it has no room for the buttons that set the
  time. Each of those questions is a `dialog.AlertDialog`.
- extra/undo, since Undo has to look at its last step before it takes that back, and has no Redo.
- Toasts, since a refusal should stay beside the buttons until it's been read.
- The storage slot's own notice of a failed save, since it covers buttons and can be dismissed.
- Menus and tooltips, since each choice needs a big row with its effect in plain sight.
- Tabs and shortcuts, since there's one screen, and no keyboard on a committee boat.
