// Whole afternoons of changes, chosen at random, with every rule checked after each one.
import ./day { Change }
import ./rearranging { Way }
import ./samples { sketch }
import ./wind { Wind }

expect sketch(usual_order()) == "1: S2 F2 L2+T1 O1 | 2: S2+F2 L2+O1 T1 | 3: S2+L2 F2"
expect rewound(sample_day().order) == usual_order()

data Step { kind: u8, first: u8, second: u8, way: Way, minutes: u8 }

fn change_for(step: Step, day: Day, now: Int) -> Change {
  starts = day.slots().map(slot => slot.start)
  entries = starts.flat_map(start => start.entries)
  race = day.order.races[step.first % day.order.races.size].number
  start = starts[step.first % starts.size].id
  other = starts[step.second % starts.size].id
  entry = entries[step.first % entries.size].id
  next = Change.mark_gone(day.next_slot()?.start.id else start, now)
  changes: List<Change> = [
    :move(:race(race, step.way)),
    :move(:start(start, step.way)),
    :move(:swap(start, other)),
    :move(:fleet(entry, step.way)),
    :move(:join(entry, other)),
    :move(:split(entry)),
    :amend(:add_lap(entry)),
    :amend(:remove_lap(entry)),
    :amend(:widen_gap(start)),
    :amend(:narrow_gap(start)),
    :amend(:add_fleet(race, Fleet.all[step.second % 5])),
    :amend(:add_race),
    :amend(:remove_fleet(entry)),
    :amend(:remove_start(start)),
    :amend(:remove_race(race)),
    :set_wind(Wind.all[step.second % 3]),
    :postpone,
    :bring_forward,
    :shorten(entry),
  ]
  changes.get(step.kind % 25) else next
}

// This checks the gone starts too, since a later lull mustn't take away a rest that they had.
fn expect_rested(day: Day) {
  var rested = Map<Fleet, Int>(), previous_gun = 0
  for slot in day.slots() {
    expect slot.gun >= previous_gun + 5
    previous_gun = slot.gun
    for entry in slot.start.entries {
      expect slot.gun >= (rested.get(entry.fleet) else 0)
      rested[entry.fleet] = slot.finish_of(entry, day.winds) + 10
    }
  }
}

fn expect_well_formed(day: Day) {
  starts = day.order.races.flat_map(race => day.order.starts_of(race))
  expect starts == day.slots().map(slot => slot.start)
  expect starts.all(start => not start.entries.is_empty())

  ids = starts.flat_map(start => start.entries.map(entry => entry.id) + [start.id])
  expect Set.of(ids).size == ids.size
  for race in day.order.races {
    fleets = day.order.fleets_of(race)
    expect Set.of(fleets).size == fleets.size
  }
}

fn gone_starts(day: Day) -> List<(Int, Int, List<Fleet>)> {
  day.slots().filter(slot => slot.is_gone).map(slot => (slot.race, slot.gun, slot.start.fleets()))
}

test "any afternoon keeps the rules" (steps: [Step; 40]) {
  set_time_limit(120s)
  var day = sample_day(), now = 780
  for step in steps {
    now += step.minutes % 8
    before = copy day
    day.apply(change_for(step, before, now), now) catch refusal {
      expect day == before and refusal.reason().ends_with(".")
    }

    expect gone_starts(day)[..before.order.gone.size] == gone_starts(before)
    expect_rested(day)
    expect_well_formed(day)
  }
}
