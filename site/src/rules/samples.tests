// The orders and days that tests share, and short ways to write them down.
import ./afternoon { sample_day, usual_order }
import ./clock { Minute, sharp }
import ./day { Change, Day }
import ./fleets { Fleet }
import ./logbook { Logbook }
import ./order { Order }
import ./outline { Entry, Gone, Race, Start }
import ./rearranging { Way }
import ./recording { Ending, find_sailing }
import ./timetable { rest_lengths }
import ./wind { Wind }

// The tens of an id give its start, so that start 20 holds entries 21 and 22.
pub fn small_order() -> Order {
  skiffs = Start { id: 10, entries: [Entry { id: 11, fleet: :skiffs, laps: 3 }] }
  shared = Start {
    id: 20,
    entries: [
      Entry { id: 21, fleet: :lasers, laps: 2 },
      Entry { id: 22, fleet: :toppers, laps: 1 },
    ],
  }

  optimists = Start { id: 30, entries: [Entry { id: 31, fleet: :optimists, laps: 1 }] }
  lasers = Start { id: 40, entries: [Entry { id: 41, fleet: :lasers, laps: 4 }] }
  Order {
    gone: [Gone { race: 1, gun: 780, start: skiffs }],
    races: [
      Race { number: 1, starts: [shared, optimists] },
      Race { number: 2, starts: [lasers] },
      Race { number: 3, starts: [] },
    ],
  }
}

// Writes each fleet as its initial and its laps, as in "1: S3 L2+T1 | 2: L4".
pub fn sketch(order: Order) -> Text {
  order.races
    .map(race => "{race.number}:{order.starts_of(race).map(sketch_start).join("")}")
    .join(" | ")
}

fn sketch_start(start: Start) -> Text {
  " " + start.entries.map(entry => "{entry.fleet.label[..1]}{entry.laps}").join("+")
}

expect sketch(small_order()) == "1: S3 L2+T1 O1 | 2: L4 | 3:"

// The Skiffs went at 13:00. The Lasers' two laps from 13:05 end at 13:39, so they rest until 13:49.
pub fn small_day() -> Day { Day(small_order(), 780, :medium) }

// The usual order, with nothing gone yet.
pub fn usual_day(first_gun: Minute = 780) -> Day { Day(usual_order(), first_gun, :medium) }

// Marks this many starts as gone on time.
pub fn after_guns(take day: Day, count: Int) -> Day {
  for _ in 0..count {
    next = day.next_slot() else panic("no start is waiting")
    day.apply(:mark_gone(next, next.gun), sharp(next.gun))
  }

  day
}

// Race 1 has gone on time. Race 2 is at 13:42, after the Fireballs' 13:05 – 13:32 and their rest.
pub fn racing_day() -> Day { after_guns(sample_day(), 3) }

// Race 1 went from this minute. Race 2 is 42 minutes after it, or 33 but for the Fireballs.
pub fn late_day(first_gun: Minute) -> Day { after_guns(usual_day(first_gun: first_gun), 4) }

pub fn end_of(day: Day, id: Int, ending: Ending, minute: Int) -> Change {
  :mark_ended(find_sailing(day.order.gone, id) else panic("it hasn't gone"), ending, minute)
}

pub fn ended(day: Day, id: Int, ending: Ending, minute: Int, now: Minute) -> Day {
  day.after(end_of(day, id, ending, minute), sharp(now))
}

pub fn guns(day: Day) -> List<Int> { day.slots().map(slot => slot.gun) }

// The random numbers from which `change_for` makes a change to any day.
pub data RandomStep { kind: u8, first: u8, second: u8, way: Way, minutes: u8 }

pub fn change_for(step: RandomStep, day: Day, now: Int) -> Change {
  starts = day.slots().map(slot => slot.start)
  entries = starts.flat_map(start => start.entries)
  race = day.order.races[step.first % day.order.races.size].number
  start = starts[step.first % starts.size].id
  other = starts[step.second % starts.size].id
  entry = entries[step.first % entries.size].id
  next = Change.mark_gone(day.next_slot() else day.slots()[step.first % starts.size], now)
  gone = day.order.gone.flat_map(it => it.start.entries)
  sailing = find_sailing(day.order.gone, gone[step.first % gone.size].id) else panic("it has gone")
  changes: List<Change> = [
    :move(:race(race, step.way)),
    :move(:start(start, step.way)),
    :move(:swap(start, other)),
    :move(:fleet(entry, step.way)),
    :move(:join(entry, other)),
    :move(:split(entry)),
    :amend(:add_lap(entry)),
    :amend(:remove_lap(entry)),
    :amend(:widen_gap(start)),
    :amend(:narrow_gap(start)),
    :amend(:add_fleet(race, Fleet.all[step.second % 5])),
    :amend(:add_race),
    :amend(:remove_fleet(entry)),
    :amend(:remove_start(start)),
    :amend(:remove_race(race)),
    :set_wind(Wind.all[step.second % 3]),
    :set_rest(rest_lengths[step.second % 5]),
    :postpone,
    :bring_forward,
    :shorten(entry),
    :still_racing(sailing.entry.id),
  ]
  ends = Ending.all.map(ending => Change.mark_ended(sailing, ending, now + 1 - step.second % 16))
  (changes + ends).get(step.kind % 31) else next
}

// The sample afternoon after these steps, leaving out any that are refused.
pub fn afternoon_after(steps: [RandomStep]) -> Logbook {
  var day = sample_day(), now = 780
  for step in steps {
    now += step.minutes % 8
    day = day.after(change_for(step, day, now), sharp(now)) catch _ { continue }
  }

  Logbook(day, :practice(now))
}
