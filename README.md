# Race Day Running Order

A page for a race officer who has to reshuffle the afternoon. It holds an outline of races, starts,
fleets and laps, gives each its start and finish, and puts a quiet sentence wherever one fleet is
likely to reach a mark amid another. It has no server, and saves in the browser. It's written in
Stet, whose pages are experimental, and has only been tried in Chromium.

    stet run --watch    # serves the page, and prints its address
    stet prove          # proves the claims
    stet test           # runs the tests, which need Chromium

## Using it

- **Tap a race, a start or a fleet,** and use the big buttons to move it, swap it or change its
  laps. Each says beforehand how many warnings it would add or clear. One that's not allowed can
  still be pressed, to learn why. **Suggest** lists single moves that help, and **Undo** goes back.
- **Choose the wind** as it changes, and **Postpone** the next start or mark it as **Gone**.
- **The course** shows where the fleets should be at the next meeting. Drag along the timeline, or
  press Play, to see any other time. On a phone it's behind the Course button.
- A first visit opens on a sample afternoon, whose practice clock only moves when you put it on or
  mark a start. **New** begins an afternoon of your own, by the real clock if you like.

## What the brief left open

- The club has five fleets and one triangular course. **Briefing** gives their speeds. Starts are at
  least 5 minutes apart, and a fleet rests for 10 after its last boat finishes.
- A fleet's last boats are a tenth slower than its leaders. Two fleets meet if one's leaders reach
  a mark while the other is going round it, whichever is faster, and even if they shared a start.
  Passing between marks, or at the line, gets no warning. A pair of fleets gets one sentence for
  all of its meetings in those races.
- A new wind applies from now on, and doesn't change what has been sailed.
- A gone start's time and fleets are fixed, but its expected finish still follows the wind. Its
  fleets can lose a last lap that their leaders haven't begun, and can't gain one.
- Only the next start can be marked as gone, at its time or later. That can't be undone, so the
  page asks first. Only New wipes the record.
- A fleet sails each race once, over 1 to 4 laps. A start closes up when its last fleet leaves.
- A fleet that's moved up to the next gun gets five minutes' warning, which may delay that gun. Undo
  brings back the old time exactly.
- An afternoon ends at midnight, and no start can be marked as gone after that.

## The rules, and how they're checked

The rules are in site/src/rules, which has no vars or views. Every edit goes through `Day.apply`,
and Undo through `Day.restore`.

| Rule | Proved | Only tested |
|-|-|-|
| A gone start stays fixed | No change, and no Undo, alters its race, time or fleets, and the timetable gives it that time (day.stet) | That Gone records the right start and time |
| No fleet starts again before its finish and rest | The timetable lists every start in order. Each waiting one is at least 5 minutes after the one before, and 10 after every earlier expected finish of its fleets (timetable.stet). A finish comes after its gun, and no boat is expected anywhere sooner than a fresh wind could bring it (sailing.stet) | The expected finish itself, against a model that sails a second at a time. That a start waits no longer than it must, and that a gone start had its rest |
| Moving a branch carries everything beneath it | After a race moves, every race is as it was. After a start moves, every start has the same fleets and laps. After a fleet moves, every fleet has the same laps. None is lost or doubled (rearranging.stet) | That each button sends its branch to the right place |
| A refused move explains itself and disturbs nothing | A refused change leaves the day exactly as it was (day.stet) | Which changes are refused, and the reasons given |

For warnings, it's proved that two roundings count as a meeting just when they're at the same mark
and overlap in time. Finding all of them is only tested, against a model that watches each mark
every second. That no fleet sails a race twice is checked on every change.

All that the page draws, saves or reads from the clock is only tested. The page tests read back the
times, sentences, map and timeline, and another test runs whole afternoons of random changes.

## Stet's parts

The page uses the starter's look, icons, the dialog widget, extra/tree_view for the outline,
extra/data_table for the speeds, and extra/undo. It leaves out these:

- extra/sortable and tree_view's `movable`, since the brief asks for buttons, and wet fingers drag
  badly. extra/panes and extra/zoomable need dragging too, and the whole course fits on the screen.
- Toasts, since a refusal should stay beside the buttons until it's been read.
- Menus and tooltips, since each choice needs a big row with its effect in plain sight.
- Tabs and shortcuts, since there's one screen, and no keyboard on a committee boat.
