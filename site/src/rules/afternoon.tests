// Whole afternoons of changes, chosen at random, with every rule checked after each one.
import json
import ./clock { Instant }
import ./day { Change }
import ./logbook { DeviceTime, Logbook, Timepiece, Undoable }
import ./recording { find_sailing }
import ./samples { RandomStep, after_guns, afternoon_after, change_for, sketch, usual_day }

expect sketch(usual_order()) == "1: S2 F2 L2+T1 O1 | 2: S2+F2 L2+O1 T1 | 3: S2+L2 F2"
expect rewound(sample_day().order) == usual_order()

test "a kept order has no outcomes, and each fleet only at its first place in a race" {
  var order = sample_day().order
  order.gone[0].start.entries[0].outcome = :abandoned(780)
  again = Entry { id: 901, fleet: :skiffs, laps: 4 }
  if each(true, false) {
    order.races[0].starts[1].entries.insert(1, again)
  } else {
    order.races[0].starts.insert(1, Start { id: 900, entries: [again], gap: 5 })
  }

  expect rewound(order) == usual_order()
}

// This checks the gone starts too, since a later lull mustn't take away a rest that they had.
// `rests` gathers the length that was in use at each of their guns.
fn expect_rested(day: Day, edit rests: List<Int>) {
  if rests.size < day.order.gone.size { rests.push(day.rest) }

  var finishes = Map<Fleet, Int>(), previous_gun = 0
  for turn, slot in day.slots() {
    rest: Int = if slot.is_gone { rests[turn] } else { day.rest }
    expect slot.gun >= previous_gun + 5
    previous_gun = slot.gun
    for entry in slot.start.entries {
      if finishes.get(entry.fleet) is some(earlier) { expect slot.gun >= earlier + rest }
      reckoned = slot.departure(entry).lap_end(:tail, entry.laps, day.winds)
      finish: Int = match entry.outcome {
        some(:finished(at)) | some(:abandoned(at)) => at
        some(:still_racing(until)) => max(reckoned, until)
        none => reckoned
      }

      expect slot.finish_of(entry, day.winds) == finish
      finishes[entry.fleet] = finish
    }
  }
}

fn expect_well_formed(day: Day) {
  starts = day.order.races.flat_map(race => day.order.starts_of(race))
  expect starts == day.slots().map(slot => slot.start)
  expect starts.all(start => not start.entries.is_empty())

  ids = starts.flat_map(start => start.entries.map(entry => entry.id) + [start.id])
  expect Set.of(ids).size == ids.size
  for race in day.order.races {
    fleets = day.order.fleets_of(race)
    expect Set.of(fleets).size == fleets.size
  }
}

// Only Finished alters a sailing that has ended, and only the one that it was pressed for.
fn expect_same_ends(before: Day, after: Day, change: Change) {
  for entry in before.order.gone.flat_map(it => it.start.entries) {
    is_corrected = change is :mark_ended(asked, :finished, _) and asked.entry.id == entry.id
    if entry.is_abandoned() or (entry.ended_at() is not none and not is_corrected) {
      expect find_sailing(after.order.gone, entry.id)?.entry == entry
    }
  }
}

fn gone_starts(day: Day) -> List<(Int, Int, List<Fleet>)> {
  day.slots().filter(slot => slot.is_gone).map(slot => (slot.race, slot.gun, slot.start.fleets()))
}

test "any afternoon keeps the rules" (steps: [RandomStep; 40]) {
  set_time_limit(120s)
  var day = sample_day(), now = 780, rests: List<Int> = [10]
  for step in steps {
    now += step.minutes % 8
    before = copy day
    day.apply(change_for(step, before, now), sharp(now)) catch refusal {
      expect day == before and refusal.reason().ends_with(".")
    }

    expect gone_starts(day)[..before.order.gone.size] == gone_starts(before)
    expect_rested(day, edit rests)
    expect_well_formed(day)
  }
}

test "any afternoon's order can be kept, with each race's fleets in their first turn" (
  steps: [RandomStep; 60],
) {
  set_time_limit(120s)
  order = afternoon_after(steps).day.order
  kept = Day(rewound(order), 780, :medium)
  expect json.try_decode<Day>(json.encode(kept)) == kept
  for at, race in order.races {
    var firsts = Map<Fleet, (Int, Int, Int)>()
    for start in order.starts_of(race) {
      for it in start.entries {
        _ = firsts.get_or_insert(it.fleet, (start.id, it.id, Int(it.laps)))
      }
    }

    starts = kept.order.races[at].starts
    expect starts.flat_map(start => start.entries.map(it => (start.id, it.id, Int(it.laps))))
      == firsts.values()
  }
}

// The device's clock mostly runs on, but it's sometimes put back, or to the wrong day.
fn tick(device: DeviceTime, draw: u8) -> DeviceTime {
  second = Int(draw / 16) * 59 / 15
  match draw % 16 {
    13 => DeviceTime { date: 100, minute: max(device.minute - 60, 0), second }
    14 => DeviceTime { ..device, date: 99 }
    15 => DeviceTime { ..device, date: 101 }
    else => DeviceTime { date: 100, minute: min(device.minute + draw % 16 + 3, 1439), second }
  }
}

fn laps_at_sea(day: Day) -> List<Int> {
  day.order.gone.flat_map(it => it.start.entries.map(entry => Int(entry.laps)))
}

// Whatever the clock says, a fleet sailed what it did before the latest gun.
fn expect_same_past(before: Day, after: Day) {
  second = (before.order.gone.last()?.gun else return) * 60
  for slot in before.slots() {
    for entry in slot.start.entries {
      departure = slot.departure(entry)
      expect departure.steps_sailed(:tail, second, after.winds)
        == departure.steps_sailed(:tail, second, before.winds)
    }
  }
}

test "any afternoon keeps the rules through Undo, reloads and a clock that's put back" (
  steps: [RandomStep; 60],
  is_real: Bool,
) {
  set_time_limit(120s)
  var logbook = Logbook(sample_day(), if is_real { Timepiece.real(100) } else { :practice(780) })
  var device = DeviceTime { date: 100, minute: 780, second: 0 }, history = List<Undoable>()
  var rests: List<Int> = [10]
  for step in steps {
    device = tick(device, step.minutes)
    logbook.enter(:advance(step.minutes % 8), device)
    before = copy logbook.day
    if step.second % 4 == 3 and history.last() is some(last) {
      if undo(edit logbook, last, step.way == :earlier, device) { _ = history.pop() }
    } else if make(edit logbook, step, device) {
      expect every at, laps in laps_at_sea(before) { laps_at_sea(logbook.day)[at] <= laps }

      // The page forgets its history at a gun. This doesn't, so that Undo tries to cross one.
      history.push(Undoable { earlier: before, at: logbook.now(device) })
    }

    day = logbook.day
    expect gone_starts(day)[..before.order.gone.size] == gone_starts(before)
    expect_same_past(before, day)
    expect_rested(day, edit rests)
    expect_well_formed(day)
    expect json.try_decode<Logbook>(json.encode(logbook)) == logbook
  }
}

// Returns false if the change is refused. Half of the guns are recorded as having gone on time.
fn make(edit logbook: Logbook, step: RandomStep, device: DeviceTime) -> Bool {
  before = copy logbook
  var change = change_for(step, logbook.day, logbook.now(device))
  if change is :mark_gone(asked, _)
      and step.way == :earlier
      and logbook.day.next_slot() is some(next) {
    change = :mark_gone(asked, next.gun)
  }

  logbook.enter(:change(change), device) catch _ {
    expect logbook == before
    return false
  }

  expect_same_ends(before.day, logbook.day, change)
  expect logbook.day.rest == if change is :set_rest(rest) { rest } else { before.day.rest }
  true
}

// Returns false if the Undo is refused.
fn undo(edit logbook: Logbook, last: Undoable, has_yes: Bool, device: DeviceTime) -> Bool {
  before = copy logbook
  (earlier, now) = (last.earlier, logbook.now(device))
  is_late = now >= last.at + 2
  must_ask = is_late and earlier.winds != before.day.winds and not has_yes
  logbook.enter(:undo(last, has_yes), device) catch refusal {
    expect logbook == before
    if must_ask {
      expect refusal is :needs_yes(shift) and before.day.winds.shifts.last() == shift
    } else if refusal == :past_midnight {
      expect is_late
        and five_minutes_on(logbook.instant(device)) > 1439
        and gone_starts(earlier) == gone_starts(before.day)
    } else if gone_starts(earlier) == gone_starts(before.day) {
      expect refusal is :too_late_to_lengthen(_) and laps_at_sea(earlier) != laps_at_sea(before.day)
    } else {
      expect refusal == :gun_since
    }

    return false
  }

  expect not must_ask
  if is_late {
    expect_held(before.day, earlier, logbook.day, five_minutes_on(before.instant(device)))
  } else {
    expect logbook.day == earlier
  }

  true
}

fn five_minutes_on(instant: Instant) -> Int {
  instant.minute + if instant.second == 0 { 5 } else { 6 }
}

fn expect_held(before: Day, earlier: Day, after: Day, soonest: Int) {
  expect after.order == earlier.order
    and after.winds == earlier.winds
    and after.rest == earlier.rest

  wanted = earlier.next_slot() else return
  var gun = wanted.gun
  for fleet in wanted.start.fleets() {
    if before.next_slot() is some(was) and was.start.fleets().has(fleet) and was.gun < soonest {
      gun = max(gun, was.gun)
    } else {
      gun = max(gun, soonest)
    }
  }

  expect after.next_slot()?.gun == gun
}

const half_a_day = 12 * 60

// Whether midnight should refuse a change, judged by what it does to a day twelve hours earlier.
fn is_past_noon(change: Change, morning: Day, instant: Instant) -> Bool {
  if change is not :amend(_) | :postpone | :mark_ended(_, :resailed, _) { return false }
  if change == :postpone and morning.next_slot() is some(next) and next.gun >= half_a_day {
    return true
  }

  after = (morning.after(change, instant) catch _ { return false }).slots()
  before = match change {
    :mark_ended(asked, _, minute) =>
      morning.after(:mark_ended(asked, :abandoned, minute), instant).slots()
    else => morning.slots()
  }

  (was_late, late) =
    (before.filter(slot => slot.gun >= half_a_day), after.filter(slot => slot.gun >= half_a_day))
  is_removal = change is :amend(
    :remove_lap(_) | :narrow_gap(_) | :remove_fleet(_) | :remove_start(_) | :remove_race(_)
  )
  (late.last()?.gun else 0) > (was_late.last()?.gun else 0)
    or (not is_removal and late.any(slot => was_late.all(was => was.start.id != slot.start.id)))
}

test "late in any day, midnight refuses just the changes that it should" (
  steps: [RandomStep; 30],
  first_gun: u8,
) {
  set_time_limit(120s)
  var now = 22 * 60 + Int(first_gun) % 80
  var night = after_guns(usual_day(first_gun: now), 1)
  var morning = after_guns(usual_day(first_gun: now - half_a_day), 1)
  for step in steps {
    now = min(now + step.minutes % 4, 1434)
    early = now - half_a_day
    change = change_for(step, morning, early)
    must_refuse = is_past_noon(change, morning, sharp(early))
    night.apply(change_for(step, night, now), sharp(now)) catch refusal {
      expect (refusal == :past_midnight) == must_refuse
      continue
    }

    expect not must_refuse
    morning.apply(change, sharp(early))
  }
}
