# Race Day Running Order

This is a web page for a race officer who has to reshuffle an afternoon's racing. It holds an outline
of races, starts, fleets and laps, and gives each its start and finish. It puts a quiet sentence
wherever one fleet is likely to reach a mark amid another, so that she can find an order that keeps
them apart. It has no server, and saves in the browser. It's written in Stet, whose pages are
experimental, and has only been tried in Chromium.

## Try it

You need Stet, and Node 22.15 or later. Run this in the project's folder, and open the address that
it prints:

    stet run

1. A first visit opens on a sample afternoon, which has "4 warnings". In Race 1, the first of them
   stands under the Fireballs: *The Fireballs are likely to reach the leeward mark amid the Toppers
   at 13:27.*
2. Tap those **Fireballs**. The big buttons appear, and **Drop a lap** says "−2 warnings".
3. Press **Drop a lap**. The Fireballs now finish at 13:19, the sentence goes away, and the page
   says "2 warnings".
4. Press **Undo**, and the sentence comes back.

## Using it

- **Tap a race, a start or a fleet,** and use the big buttons to move it, swap it or change its
  laps. Each says beforehand how many warnings it would add or clear. One that's not allowed can
  still be pressed, to learn why. **Undo** goes back. **Suggest** lists the best single changes: a
  move within a race, a dropped lap or a longer wait.
- **Choose the wind** as it changes, and **Postpone** the next start or mark it as **Gone**. If
  its gun is overdue, Gone's question has buttons that set the time, a minute a press.
- **Rest** shows how long the fleets rest between races, and offers 5, 10, 15, 20 or 30 minutes.
- **Once a fleet's start has gone,** tap the fleet to record how its race went. **Finished** and
  **Abandon** ask for the time, as Gone does. **Still racing** is for a fleet that's late.
- **The course** shows where the fleets should be at the next meeting. Drag along the timeline, or
  press Play, to see any other time. On a phone it's behind the Course button.
- The sample runs by a practice clock, which only moves when you put it on or mark a start.
  **New** begins an afternoon of your own, by the real clock if you like.

## Serving it

Once the page has loaded with a network, it opens and saves without one. A service worker keeps a
copy, which is ready a second or two after that first load. A reload uses the copy if the host is
out of reach, fails, or hasn't answered in about three seconds. With a network, the next reload or
visit gets any newer release, with the afternoon intact. An open page is never reloaded for that.

`stet release` writes the site to site/dist. The place that serves it has to:

- **Use HTTPS,** or be localhost. Over plain HTTP a browser keeps no copy, and the page doesn't say
  so. The same goes for a browser that refuses service workers, or has no room for the copy.
- Serve all of that folder at the top of its site, including `/sw.js`, as JavaScript and with no
  redirect.
- Send `Cache-Control: no-cache` with `/`, `/index.html` and `/sw.js`, or a cache may hold a newer
  release back.
- Keep the same address from one release to the next, since the afternoon is saved under it.

## What the brief left open

These are the page's own rules. The limits that are likeliest to catch her out are in bold.

### Fleets, starts and the wind

- The club has five fleets and one triangular course, and **Briefing** gives their speeds. A fleet's
  last boats are a tenth slower than its leaders.
- A fleet sails each race once, unless it's abandoned, over 1 to 4 laps. A start closes up when its
  last fleet leaves.
- Starts are at least 5 minutes apart, and each can wait up to 30 minutes extra. For the next start,
  Wait 5 more is Postpone. Wait 5 less takes back a postponement first, and cuts the start's extra
  wait only if that's in the way.
- A new wind applies from the time on the page's clock, and doesn't change what was sailed before
  then. So after a lull that she enters late, Drop a lap may be refused for leaders who haven't
  really begun their last lap.

### Rest

- A fleet's rest begins when its last boat finishes. One length times every waiting start, even for
  a fleet that's already resting. Extra waits come on top, and a postponement still holds.
- The sample has 10 minutes, as do saves from before there was a choice.
- A choice of rest is never refused, and choosing the length in use leaves nothing to undo. With no
  starts planned, the Rest menu gives no finishing times.
- **A start that has gone keeps its time, even if its fleets had less than the rest that's now
  chosen.** Earlier lengths aren't remembered, so the timeline and the course show every rest at the
  chosen one.

### Meetings and near misses

- Two fleets *meet* if one's leaders reach a mark while the other is going round it, whichever is
  faster, and even if they shared a start. Passing between marks, or at the line, gets no sentence.
- A pair of fleets gets one sentence, or *warning*, for all the meetings that it has left in those
  races. That stands under the fleet that arrives in the first.
- It's a *near miss* when one fleet's leaders reach a mark 1 to 60 seconds after another's last boat
  has rounded it. A pair with one left, and no meeting left, gets a milder sentence for the first,
  after any warnings on that row. The counts of warnings and Suggest ignore it.
- A meeting or a near miss is *past* once both fleets' starts have gone and the page's clock reads
  later than its minute, or once either fleet is recorded as finished or abandoned. The sentences,
  the counts and Suggest ignore it. The timeline and the course still show a past meeting, up to any
  such end.
- "Clear at every mark" can rest on the planned time of a gun that's overdue. Neither Gone nor its
  question foretells the warnings that a later time would bring.

### The next gun's notice

A fleet is owed five minutes' *notice* of its gun, which the page's messages also call a warning.

- Notice is five full minutes from the second of her press, taken up to a whole minute, and the
  buttons and menus foretell the same times. The countdown, Still racing, the questions' times and
  whether an Undo is late go by the minute on the clock's face. The practice clock is always on the
  minute.
- A fleet that's brought to the next gun, by a late Undo or any change but Gone, gets its notice,
  which may delay that gun. Postpone gives at least as much.
- If its fleets were there already, the next gun is never pulled forward to less than that, and one
  that's nearer or overdue isn't put back for notice. The exceptions are under Undo and Midnight.
- **Only the next gun is held like this.** A start behind an overdue one can still be marked "Went on
  time", however lately it was put there, since that's how she catches up with the record.

### Marking a start as gone

- Only the next start can be marked as gone. That can't be undone, so the page asks first, and
  refuses a yes if another tab has altered the start meanwhile. Only New wipes the record.
- An overdue gun can be set anywhere from its planned time to now. The question opens at the time
  that she pressed for, and always shows the time that a yes will record.
- **A gun that was fired before its planned time can't be recorded. A change that's made before a
  fired gun is marked can move that gun past its real time,** which then can't be recorded either.
- A gone start's time and fleets are fixed, but its expected finish still follows the wind. Its
  fleets can lose a last lap that their leaders haven't begun, and can't gain one.
- If the device's clock is put back, the page's goes back no further than the last gun.

### Finished, Still racing and Abandon

- A finish can be set from the minute after the gun up to now, and an abandonment from the gun's own
  minute. The sailing has then *ended*. That time is the fleet's finish everywhere, its rest runs from
  there, and waiting starts move to suit. Its laps show no times.
- The only change that an ended sailing takes is a corrected finish. **Once Undo has ended, a finish
  or an abandonment can't be cleared,** except by New.
- If the clock is put back behind a finish, that stays, and its question still opens at it. A yes is
  then refused until "1 min earlier" has brought it to now.
- Still racing makes the expected finish five minutes from now, unless it's that late already. A
  lull may make it later, but no wind or dropped lap brings it earlier. **The fleet's times at the
  marks stay as reckoned, so the sentences don't allow for its being late.** Nor does Drop a lap.
  Its last lap ends at the new finish, and the course keeps its last boat just short of the line.
- An abandoned sailing stays in its start, but isn't the fleet's one in that race. "Abandon and
  resail" also adds a start at the end of that race, with the laps that the fleet had. If that start
  can't be added, nothing is abandoned.
- All three buttons are refused, without a question, once that fleet has gone in a later start or the
  afternoon is over. A yes is refused if another tab has altered that sailing.

### Undo

- Undo takes back the last 1,000 changes, one at a time. **It ends at a reload, a Gone or another
  tab's save,** and at New. Remove doesn't ask, so a race that was removed before then can only be
  rebuilt by hand.
- It gives a racing fleet its lap back only until the leaders finish the shortened course.
- An Undo is *late* once the page's clock reads two minutes or more past the change that it takes
  back. Any other Undo brings back the old times exactly, and doesn't ask. That can leave the next gun
  due at once, and the page doesn't say so.
- The page says when a late Undo holds the next gun for its notice. **A late Undo erases a finish or
  an abandonment without asking,** and doesn't say what it undid.
- A late Undo of a wind asks first, since times are then reckoned as if that wind had never blown.
  Any answer but "Yes, undo" changes nothing, and leaves that Undo on offer. A yes is refused if
  another tab has saved meanwhile.

### Midnight

- An afternoon ends at midnight, and no start can be marked as gone after that.
- Adding a fleet, a race, a lap, a wait or a resail's start, or postponing, is refused if it would add
  a start after midnight or carry one across it. A resail is judged against the abandonment alone.
- Those changes are also refused if the day's last start is after midnight and would get later, even
  hours beforehand. So is a removal, if the notice that it calls for would do that. A gun that's after
  midnight can't be postponed.
- A move, a lull, a longer rest, a late fleet, a recorded end or New may put a start after midnight.
- A change that brings a fleet to the next gun is refused if midnight leaves less than its notice, and
  so is a late Undo that would cut any fleet's short. A shorter rest, a finish or an abandonment holds
  the gun past midnight if need be. **After any other change, a next gun that was after midnight can
  come forward to 23:59 with less than five minutes' notice.**

### A new afternoon

- New keeps the wind and the length of rest that are in use. If it keeps her order, that has nothing
  gone or recorded, and has each fleet only at its first place in each race.
- **By the real clock, New refuses a first gun that has passed,** so it can't mend a mistaken Gone.

### Saving

- If storage is full or denied, the page says that the afternoon isn't saved, and that a reload would
  lose her changes. That can't be dismissed, and covers no button. A panel repeats it, though a
  yes-or-no question may hide it while it's open. She can go on working, and it goes at the next
  change that's saved, which holds all that she has done. **If another tab saves meanwhile, this one
  can't save again until it's reloaded,** and goes on saying so.
- A change can be lost without a word if two tabs save within a few milliseconds.
- A saved afternoon that can't be read, or isn't a sound day, is reported, and the sample takes its
  place. At the next save its text is set aside, under the key `race-day.unread`.

### On a phone

- Upright or on its side, a phone keeps the next gun, Postpone and Gone in sight. On its side and
  under 640 pixels wide, the title is hidden, so that Rest takes no height from the outline.

## What's proved, and what's only tested

Stet's prover checks a claim for every input, while a test tries only some. The files that are named
below are in site/src/rules, apart from app.stet.

These limits apply to all of the proofs below:

- **They're about expected times.** Those come from the tables of speeds and marks, which are taken
  as given. An overdue start is reckoned from its planned time until it's marked or postponed.
- **They stop short of the page.** It's only tested that each button, menu and form asks for the
  right change, that the device's clock is read rightly, and that Undo is given the day and time of
  the last change. The same goes for all wording and drawing, for Suggest, and that nothing panics.
- **They don't cover storage or the network.** It's only tested that a day reads back as it was
  saved, even after the browser is killed or without a network, and that the page says when it isn't
  saved.

**A gone start stays fixed** (day.stet, logbook.stet, app.stet)

- Proved: Gone records only the next start, at its planned time or later, with the race, fleets and
  laps that its question asked about and the time that it answered with. No change or Undo then
  alters that race, time or fleets. No change gives those fleets a lap, and Undo gives one back only
  while the leaders have yet to finish.
- Only tested: the question answers only on a yes, and with the time that it shows.
- The compiler checks that only New and `saving.save` write the save. That `saving.save` does nothing
  but call the proved rules is only tested.

**A finish or an abandonment stays at the time that she said yes to** (promises/ends.stet, app.stet)

- Proved: it's recorded only after its question, for that sailing, at the minute that the question
  answered with. It's refused only if the time is out of range, the sailing was altered meanwhile or
  has ended, the fleet has gone again, or the afternoon is over. A finish can be corrected, and no
  other change but Undo alters a sailing that has ended.
- Proved: a resail also adds one start, last in its race, with the same laps. If a later race has
  begun or midnight is in the way, it's refused whole.
- Only tested: the question answers with the yes that was pressed and the time that it shows. Undo
  erases an end only if that was the last change.

**No fleet starts again before its finish and rest** (timetable.stet, promises/record.stet)

- Proved: a fleet's finish is the recorded one, if there is one. Otherwise it's the first minute by
  which its last boat has sailed every lap, and any time from Still racing is up. Still racing is
  taken only if it makes the finish later.
- Proved: every start is listed in order, at least 5 minutes after the one before. A waiting start
  comes at least the chosen rest after each earlier finish of its fleets. It comes as soon as that,
  its extra wait and any postponement or notice allow. The day's first start ignores an extra wait.
- Proved: no start is marked as gone sooner, and no later change takes away the rest that it had.
- Only tested: Undo leaves a gone start the rest that it had. The times of a whole race, a lap and a
  start's finish are right, and so is the fleet that a start is said to wait for.

**Choosing a rest touches nothing else** (promises/changes.stet)

- Proved: it's never refused, and sets just that length. The order, laps, extra waits, winds and
  record are as they were, and a postponement stays. No other change alters the length, and Undo
  brings back the earlier one.
- Only tested: the length in use leaves nothing to undo, New keeps the length, and older saves have
  10 minutes.

**Moving a branch carries everything beneath it** (promises/moves.stet)

- Proved: the race, start or fleet arrives whole, just where it was sent. Every other branch keeps
  its order, fleets, laps and extra wait, except that an emptied start closes up.

**Dropping a lap touches nothing else** (promises/amendments.stet, afternoon.stet)

- Proved: that fleet loses one lap, whether it's waiting or racing, and the outline is otherwise the
  same, apart from its times. The same holds for adding a lap, changing a wait, and adding or
  removing a branch.
- Proved: an order that's kept for a new afternoon has each fleet at its first place in each race,
  with its laps, and nothing gone or recorded.

**A refused move explains itself and disturbs nothing** (promises/allowed.stet)

- Proved: a refused change or Undo leaves the day exactly as it was. A change that the rules allow is
  refused only if a fleet would sail a race twice, or midnight is in the way. Midnight counts if
  the day's last start would be after it, however early the start that she's changing.
- Only tested: the reasons are the right ones, and midnight refuses no more than the rules above say.

**Nothing that she adds or postpones puts a start after midnight** (promises/midnight.stet)

- Proved: after she adds a fleet, a race, a lap or a wait, or postpones, each start that's after
  midnight was after it already. After a resail, each is one that the abandonment alone could have
  left there.

**Every meeting that isn't past is in a sentence, and no past one is** (promises/warnings.stet)

- Proved: two fleets that are expected at a mark in the same second, on any laps, get one warning for
  those races, and no others do. It has their meetings that aren't past, in order, and says rightly
  which fleet arrives amid which, where and when. Still racing doesn't move a fleet's expected times
  at the marks, so this says nothing of where a late fleet really is.
- Only tested: each warning is drawn, under the right row, and is counted.

**A near miss gets a milder sentence** (promises/near_misses.stet)

- Proved: a pair with a near miss left, and no meeting left, has its first such miss listed once,
  with the right fleets, mark and time. No other is listed.
- Only tested: it's drawn under the right row, and isn't counted.

**The next gun keeps its five minutes' notice** (promises/notice.stet, promises/changes.stet)

- Proved: a fleet that a change brings to the next gun gets five minutes, which is all 300 seconds
  from the second that the device's clock gave. A fleet that's already there keeps five minutes, or
  all that it had, except that a gun from after midnight may come forward to 23:59. A rest, a finish
  or an abandonment keeps the notice even then.
- Proved: a shorter rest, a finish or a plain abandonment never holds the gun for notice past its
  old time, or past five minutes from now. A longer rest adds no such hold.
- Only tested: the buttons and menus foretell times from the same second.
- Not promised: a later start may have no notice, and nor may the next one after Gone, New or an Undo
  that isn't late.
- Not proved: other changes, such as a move, hold the gun only when its notice needs it. Their
  claims would let any of them put it back to five minutes from now.

**No late Undo cuts notice short, or erases a wind without a yes** (logbook.stet, app.stet)

- Proved: after a late Undo, no fleet at the next gun can start within five minutes, unless it
  already could at that minute. The order, winds and rest are the earlier ones, and the gun is held
  no longer than its notice needs. The winds change only after a yes. It's refused only where any
  Undo would be, for want of that yes, or in the day's last five minutes.
- Proved: any other Undo brings back the earlier day exactly.

**Postpone, the wind and the clock** (day.stet, logbook.stet)

- Proved: Postpone puts the next gun 5 minutes after its time, or five full minutes from now if
  that's later. A new wind blows from now on, and leaves what blew earlier alone. The page's clock is
  never before a gone gun, and by the real clock no gun is recorded on a later date.

**Every day is sound** (the claims of `Day` and `Winds`)

- Proved of every day that the page can make: no id or race number is used twice, and no start is
  empty. No fleet sails a race twice, unless it was abandoned. The gone starts fit the outline and
  had at least 5 minutes' rest, and the winds are in order.
- Checked at run time: a saved day is tested for all of that each time that it's read.

### The tests

The page tests read back the times, sentences, map and timeline, and the outlines of random
afternoons. Random afternoons of changes check the rules after each step, through Undo, reloads and a
clock that's put back. Finishes, meetings and near misses are also compared with second-by-second
models, suggestions with the buttons, and a tab that missed a save with one that didn't.

One script measures the room around the buttons' words and icons, on screens from 360 pixels wide.
Others kill the browser, deny the page its storage, open it without a network, and build and serve it
a newer release.

## Working on it

    stet run --watch       # serves the page, and rebuilds it as you edit
    stet prove             # proves the claims
    stet test --scripts    # runs the tests, which need Chromium and Python

| Where | What's there |
|-|-|
| site/src | The views begin at app.stet. The page tests are filed by subject, and share helpers.tests. |
| site/src/desk | This is the page's state: the save, the device's clock, the selection and Undo. |
| site/src/water | These views draw the course and the timeline. |
| site/src/rules | The rules have no vars or views. Tests take their days from samples.tests. |
| site/src/rules/promises | These define most of the words that the claims use, apart from the code that they check. |
| site/src/rules/proofs | These lemmas help the prover to reach the claims. |
| test | These scripts drive the built page in a real browser, by way of chromium.py. |
| proofs, saved | Stet writes these, to record its slow proofs and the shape of a save. Commit them, and don't edit them. |

Every edit goes through `Day.apply`, and Undo through `Day.restore`, or `Day.restore_late` if it's
late. The table in rules/safeguards.stet says which of them hold the next gun, and which of them
midnight limits.

## Stet's parts

The page uses the starter's look, icons, the dialog widget, extra/tree_view for the outline and
extra/data_table for the speeds. It leaves out these:

- extra/sortable and tree_view's `movable`, since the brief asks for buttons, and wet fingers drag
  badly. extra/panes and extra/zoomable need dragging too, and the whole course fits on the screen.
- `dialog.confirm` for Gone, Finished and Abandon, since it has no room for the buttons that set the
  time. Each of those questions is a `dialog.AlertDialog`.
- extra/undo, since Undo has to look at its last step before it takes that back, and has no Redo.
- Toasts, since a refusal should stay beside the buttons until it's been read.
- The storage slot's own notice of a failed save, since it covers buttons and can be dismissed.
- Menus and tooltips, since each choice needs a big row with its effect in plain sight.
- Tabs and shortcuts, since there's one screen, and no keyboard on a committee boat.
