// The day as the outline shows it, with a line for each race, start, fleet and lap.
import ./rules/day { Day }
import ./rules/fleets { Fleet }
import ./rules/outline { Entry, Outcome, Race }
import ./rules/timetable { Slot, resting_fleet }
import ./rules/wind { Winds }

pub type Branch = race(number: Int) | start(id: Int) | fleet(entry: Int) | lap(entry: Int, lap: Int)

pub fn Branch.id(self) -> Text {
  match self {
    :race(number) => "race-{number}"
    :start(id) => "start-{id}"
    :fleet(entry) => "fleet-{entry}"
    :lap(entry, lap) => "lap-{entry}-{lap}"
  }
}

// `span` has the minutes of the branch's start and finish, which an empty race lacks, as do the
// laps of a sailing that has ended.
pub data Line {
  branch: Branch,
  parent: Branch? = none,
  title: Text,
  note: Text = "",
  span: (Int, Int)?,
  fleet: Fleet? = none,
  is_gone: Bool = false,
  outcome: Outcome? = none,
}

pub fn lines_of(day: Day) -> List<Line> {
  slots = day.slots()
  var lines = List<Line>()
  for race in day.order.races {
    lines.push(race_line(race, slots.filter(slot => slot.race == race.number), day.winds))
    var number = 0
    for at, slot in slots {
      if slot.race != race.number { continue }
      number += 1
      lines.push(start_line(slot, number, reason_for_wait(slots, at, day), day.winds))
      for entry in slot.start.entries { lines.append(fleet_lines(slot, entry, day.winds)) }
    }
  }

  lines
}

fn race_line(race: Race, slots: [Slot], winds: Winds) -> Line {
  finish = slots.map(slot => slot.finish(winds)).max()
  Line {
    branch: :race(race.number),
    title: "Race {race.number}",
    note: if slots.is_empty() { "no starts" } else { slots.size.with_noun("start", "starts") },
    span: finish.map(it => (slots[0].gun, it)),
  }
}

fn start_line(slot: Slot, number: Int, note: Str, winds: Winds) -> Line {
  Line {
    branch: :start(slot.start.id),
    parent: :race(slot.race),
    title: "Start {number}",
    note,
    span: (slot.gun, slot.finish(winds)),
    is_gone: slot.is_gone,
  }
}

fn reason_for_wait(slots: [Slot], at: Size, day: Day) -> Text {
  slot = slots[at]
  if slot.is_gone or at == 0 { return "" }

  var reasons = List<Text>()
  if resting_fleet(slots, at, day.winds, day.rest) is some(fleet) {
    reasons.push("after the {fleet.label} rest")
  }

  if slot.start.gap > 0 { reasons.push("waits {slot.start.gap} min extra") }

  reasons.join(", ")
}

fn fleet_lines(slot: Slot, entry: Entry, winds: Winds) -> List<Line> {
  var lines: List<Line> = [
    Line {
      branch: :fleet(entry.id),
      parent: :start(slot.start.id),
      title: entry.fleet.label,
      note: entry.laps.with_noun("lap", "laps"),
      span: (slot.gun, slot.finish_of(entry, winds)),
      fleet: entry.fleet,
      outcome: entry.outcome,
    },
  ]

  for lap in 1..=entry.laps {
    lines.push(Line {
      branch: :lap(entry.id, lap),
      parent: :fleet(entry.id),
      title: "Lap {lap}",
      span: lap_span(slot, entry, lap, winds),
    })
  }

  lines
}

// A lap runs from when the leaders begin it until the last boat ends it, so laps overlap a little.
fn lap_span(slot: Slot, entry: Entry, lap: Int, winds: Winds) -> (Int, Int)? {
  if entry.ended_at() is not none { return none }

  departure = slot.departure(entry)
  until = if lap == entry.laps {
    slot.finish_of(entry, winds)
  } else {
    departure.lap_end(:tail, lap, winds)
  }

  (departure.lap_end(:leaders, lap - 1, winds), until)
}

// Names a branch by the way down to it, or returns none if it's no longer in the outline.
pub fn path_to(branch: Branch, lines: [Line]) -> Text? {
  line = try lines.first_where(it => it.branch == branch)
  parent = line.parent else return line.title
  "{try path_to(parent, lines)} › {line.title}"
}

// A branch and all that's beneath it. This relies on each line's coming after its parent.
pub fn branches_within(branch: Branch, lines: [Line]) -> List<Branch> {
  var within: List<Branch> = [branch]
  for line in lines {
    if line.parent is some(parent) and within.has(parent) { within.push(line.branch) }
  }

  within
}
