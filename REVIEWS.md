# Reviews

All three bugs below have since been fixed, and so have gaps 3 and 7 of the second look.

## 2027-01-08, at d5b9526

I drove the built page in Chromium. After each of 1,680 random presses, I compared the fleets' times,
the sentences and the buttons' forecasts with a second-by-second model of my own, and they always
agreed. I also tried double taps, the dialogs at 12 screen sizes, the real clock in four time zones
and on the wrong date, an empty day, a day of 15 races, the course after a resail, two tabs at once,
a save cut short, full storage and a killed browser.

### Bugs

1. **By the real clock, "five minutes' warning" can be little more than four.**
   - Input: begin the usual order at 13:00, by the device's clock. At 12:58:55, tap the Fireballs'
     start in Race 1 and press Earlier.
   - Right: a gun no sooner than 13:04. README.md gives five minutes' warning to a fleet that's moved
     up to the next gun, and the warning signal for 13:03 was due 55 seconds before the press.
   - Seen: "Next gun in 5 min, 13:03 Fireballs", which is 4 min 5 s away. Gone takes it at 13:03:00.
   - Likewise, with Race 1 gone on time, a rest of 5 chosen at 13:35:55 pulls the next gun from 13:42
     to 13:40, though the ticket says "never … less than five minutes from now". And Postpone at
     13:02:55, on an overdue gun, gives 13:07.
2. **A start can be added or delayed past midnight, if the day's last start is already there.**
   - Input: begin the usual order at 23:05. Remove Race 2's Toppers, and add them back by
     "Add a fleet…".
   - Right: a refusal. README.md says that adding or postponing can't put a start after midnight.
   - Seen: "Added the Toppers to Race 2", with a start at 00:04.
   - Likewise, on an afternoon begun at 23:00, Wait 5 more takes that start from 23:59 to 00:04.

### For the owner to decide

Each of these is a gap that README.md or a claim allows, and could hurt. They begin on the sample.
In 1 to 4, Race 1 has gone on time, so Race 2 is due at 13:42.

1. **A gun that she hasn't marked yet can become impossible to record.** Race 2 goes at 13:42. At
   13:45, before marking it, she chooses a rest of 20, and its gun moves to 13:52. Choosing 10 again
   gives 13:50, and an Undo at 13:50 leaves 13:52. Gone takes no earlier time, so that race's times
   and sentences stay at least 8 minutes out. Should Gone take a time before the planned one?
2. **A late Undo erases a recorded finish without asking.** Record the Fireballs as finished at 13:40,
   and press Undo at 13:45. They end at 13:32 again, and the report doesn't say what was undone.
3. **A fleet that's Still racing gets no sentence for being late.** Mark Race 2's first start as gone,
   and keep Race 1's Toppers racing until 13:52. The Skiffs and Fireballs are then rounding the same
   marks, and nothing mentions those Toppers.
4. **A prompt Undo can leave no warning.** By the real clock, choose a rest of 20 at 13:41:00, which
   gives 13:52. Undo at 13:42:30 makes the gun "due now", without a word about it.
5. **A fleet can be recorded as starting before it was put in that start.** At 13:20, with the 13:05
   gun unmarked, press Start above for Race 1's Optimists, and "Went on time" twice. They're fixed as
   gone at 13:10.
6. **Once the last start is after midnight, Postpone can be refused hours earlier.** Add 12 races and
   choose Light. Postponing the 13:05 gun is refused, with "That would put a start after midnight".
7. **Midnight can cut a warning to two minutes.** Begin at 23:22 and mark Race 1 as gone. At 23:57,
   remove Race 2's Fireballs, and the Skiffs' gun comes forward from 00:04 to 23:59.
8. **Two tabs can lose a change.** Gone in one and a wind in the other, forced into the same
   millisecond, lost the wind 10 times in 10. Ordinary timers, 0 to 100 ms apart, lost nothing.

## 2027-01-08, a second look, at d6065ad

The code is as it was above, so those findings stand. This time I made about 2,400 random presses in
Chromium, on afternoons begun at 00:03, 13:00 and 22:10. The timeline, the course and the menus'
forecasts always agreed with the outline, and reloads changed none of it. I also tried touches (double
taps on menus, quick repeats, dragging the timeline), typing the first gun, five fleets in one start
on small phones, moving a race down a day of 15, Suggest on a slowed processor, Back after another
tab's save, a frozen tab, a change of time zone, storage that's denied or full, no network, and six
killed browsers in a row.

### Bugs

1. **With no starts, the Rest menu gives a made-up finish.** This one is small.
   - Input: begin the usual order at 13:00, remove its three races, and press Rest.
   - Right: no time, since no boat goes out. The summary says "No starts are planned".
   - Seen: all five choices say "Last boat in at 00:00".

### For the owner to decide

Each of these is allowed by README.md, or isn't mentioned there, and could hurt. They begin on the
sample, unless they say otherwise.

1. **A finish given to the wrong fleet becomes permanent at the next gun.** Mark two starts as gone,
   and at 13:15 record Race 1's Toppers as finished. Their 13:27 meeting with the Fireballs loses its
   sentence. Mark the Optimists as gone, and Undo is off. Still racing and Abandon are refused, and
   Finished can only change the time, so the sentence never comes back. Should she be able to clear
   an end?
2. **"Clear at every mark" can rest on a gun time that has passed.** Mark Race 1 as gone, and take the
   first suggestion three times. At 13:45 the 13:33 gun is overdue, and the page still says that it's
   clear. Gone now then gives two warnings, once the start is fixed. Neither that button nor its
   question foretells them.
3. **Once the notice is dismissed, failed saves are silent.** Mark one start as gone, fill the storage,
   and mark another. The notice covers a row of the dock on a phone, so dismiss it. Three more guns
   are then reported as marked, with no notice, and a reload loses all four.
4. **A lull that she enters late can stop her shortening the course.** The wind drops at 13:05, and she
   presses Light at 13:10. Drop a lap is refused for the Skiffs, as they "have begun their last lap".
   Had she pressed Light at 13:05, it would be allowed at 13:10. Should a wind take a time, as Gone does?
5. **A mistaken Gone can't be mended, even by New.** Begin at 13:00 by the real clock, and at 13:06 mark
   one start too many. New refuses a first gun that has passed, so she can't enter the afternoon
   again with its real times.
6. **A reload forgets Undo.** Remove Race 2, which doesn't ask, and reload, as a phone may by itself.
   The race can only be rebuilt by hand. README.md doesn't say that a reload ends Undo.
7. **The page doesn't open without a network.** One that's already open works, but a reload gives the
   browser's error page. Out of signal, her saved afternoon is then out of reach.
