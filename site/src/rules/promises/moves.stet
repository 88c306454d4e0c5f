// When each move is allowed, and all that it does. Only claims use this file.
import ../order { Order }
import ../outline { Entry, Place, Race, Start, find_entry, find_start, has_place }
import ../rearranging { Move, Way }

pub spec fn can_move(move: Move, order: Order) -> Bool {
  opaque
  races = order.races
  match move {
    :race(number, way) => {
      from = races.find_where(race => race.number == number) else return false
      passed = races.get(beside(from, way)) else return false
      every it in order.gone { it.race != number and it.race != passed.number }
    }
    :start(id, :earlier) => {
      from = waiting_start(order, id) else return false
      from.start > 0 or (from.race > 0 and order.gone.last()?.race != races[from.race].number)
    }
    :start(id, :later) => {
      from = waiting_start(order, id) else return false
      from.start < races[from.race].starts.size - 1 or from.race < races.size - 1
    }
    :swap(id, other) => id != other
      and waiting_start(order, id) is not none
      and waiting_start(order, other) is not none
    :fleet(entry, way) => {
      (from, _) = waiting_entry(order, entry) else return false
      any to: Place { has_place(races, to) and lies_beyond(from, to, way) }
    }
    :join(entry, start) => {
      (from, _) = waiting_entry(order, entry) else return false
      waiting_start(order, start) is some(to) and to != from
    }
    :split(entry) => {
      (from, _) = waiting_entry(order, entry) else return false
      races[from.race].starts[from.start].entries.size > 1
    }
  }
}

// Whether the branch is where the move sends it, and everything else is as it was.
pub spec fn is_moved(move: Move, before: [Race], after: [Race]) -> Bool {
  opaque
  match move {
    :race(number, way) => {
      from = before.find_where(race => race.number == number) else return false
      are_races_swapped(before, after, from, beside(from, way))
    }
    :start(id, way) => {
      from = find_start(before, id) else return false
      any to: Place {
        is_one_step(before, from, to, way) and is_start_moved(before, after, from, to)
      }
    }
    :swap(id, other) => {
      a = find_start(before, id) else return false
      b = find_start(before, other) else return false
      are_starts_swapped(before, after, a, b)
    }
    :fleet(entry, way) => {
      (from, at) = find_entry(before, entry) else return false
      any to: Place {
        is_neighbor(before, from, to, way) and is_entry_moved(before, after, from, at, to)
      }
    }
    :join(entry, start) => {
      (from, at) = find_entry(before, entry) else return false
      to = find_start(before, start) else return false
      is_entry_moved(before, after, from, at, to)
    }
    :split(entry) => {
      (from, at) = find_entry(before, entry) else return false
      is_split_off(before, after, from, at)
    }
  }
}

pub spec fn waiting_start(order: Order, id: Int) -> Place? {
  if any it in order.gone { it.start.id == id } { return none }
  find_start(order.races, id)
}

pub spec fn waiting_entry(order: Order, id: Int) -> (Place, Size)? {
  if any it in order.gone, entry in it.start.entries { entry.id == id } { return none }
  find_entry(order.races, id)
}

spec fn beside(position: Int, way: Way) -> Int {
  if way == :earlier { position - 1 } else { position + 1 }
}

pub spec fn lies_beyond(from: Place, to: Place, way: Way) -> Bool {
  if way == :earlier { to.is_before(from) } else { from.is_before(to) }
}

// Whether `to` is the nearest waiting start on that side, in whichever race.
pub spec fn is_neighbor(races: [Race], from: Place, to: Place, way: Way) -> Bool {
  has_place(races, to) and lies_beyond(from, to, way) and every other: Place {
    not (has_place(races, other) and lies_beyond(from, other, way) and lies_beyond(other, to, way))
  }
}

// A start passes one other, or goes from the edge of its race to the near edge of the next.
pub spec fn is_one_step(races: [Race], from: Place, to: Place, way: Way) -> Bool {
  if not has_place(races, from) or to.race >= races.size { return false }
  if 0 <= beside(from.start, way) < races[from.race].starts.size {
    return to.race == from.race and to.start == beside(from.start, way)
  }

  to.race == beside(from.race, way)
    and to.start == if way == :earlier { races[to.race].starts.size } else { 0 }
}

pub spec fn are_races_swapped(before: [Race], after: [Race], a: Int, b: Int) -> Bool {
  0 <= a < before.size
    and 0 <= b < before.size
    and after.size == before.size
    and every at, race in after {
      race == before[if at == a { b } else if at == b { a } else { at }]
    }
}

pub spec fn are_same_races(before: [Race], after: [Race]) -> Bool {
  after.size == before.size and every at, race in before { after[at].number == race.number }
}

pub spec fn are_starts_swapped(before: [Race], after: [Race], a: Place, b: Place) -> Bool {
  opaque
  if not (are_same_races(before, after) and has_place(before, a) and has_place(before, b)) {
    return false
  }

  every race, it in after {
    it.starts.size == before[race].starts.size and every at, start in it.starts {
      if a.is_at(race, at) {
        start == before[b.race].starts[b.start]
      } else if b.is_at(race, at) {
        start == before[a.race].starts[a.start]
      } else {
        start == before[race].starts[at]
      }
    }
  }
}

pub spec fn is_start_moved(before: [Race], after: [Race], from: Place, to: Place) -> Bool {
  opaque
  if not (are_same_races(before, after) and has_place(before, from) and has_place(after, to)) {
    return false
  }

  after[to.race].starts[to.start] == before[from.race].starts[from.start]
    and every race in 0..before.size {
      other_starts(after, race, to) == other_starts(before, race, from)
    }
}

// A race's starts, apart from the one at `place` if that's among them.
pub spec fn other_starts(races: [Race], race: Int, place: Place) -> [Start] {
  require 0 <= race < races.size, has_place(races, place)

  starts = races[race].starts
  if race == place.race { starts[..place.start] + starts[place.start + 1..] } else { starts }
}

// Whether the entry has left its start, which closes up if it's empty, and has joined the one at
// `to`, or none. Every other start keeps its turn, its extra wait, its fleets and their laps.
pub spec fn is_entry_moved(
  before: [Race],
  after: [Race],
  from: Place,
  at: Int,
  to: Place?,
) -> Bool {
  opaque
  if not (are_same_races(before, after) and has_place(before, from)) { return false }
  left = before[from.race].starts[from.start].entries
  0 <= at < left.size and every race, it in before {
    closed = if race == from.race and left.size == 1 { 1 } else { 0 }
    after[race].starts.size == it.starts.size - closed and every turn, start in after[race].starts {
      was = if turn >= from.start { turn + closed } else { turn }
      if from.is_at(race, was) {
        has_only_entries_changed(it.starts[was], start, left[..at] + left[at + 1..])
      } else if to is some(place) and place.is_at(race, was) {
        has_only_entries_changed(it.starts[was], start, it.starts[was].entries + [left[at]])
      } else {
        start == it.starts[was]
      }
    }
  }
}

pub spec fn has_only_entries_changed(before: Start, after: Start, entries: [Entry]) -> Bool {
  after.id == before.id and after.gap == before.gap and after.entries == entries
}

pub spec fn is_split_off(before: [Race], after: [Race], from: Place, at: Int) -> Bool {
  opaque
  if not (are_same_races(before, after) and has_place(before, from)) { return false }
  (was, starts, turn) = (before[from.race].starts, after[from.race].starts, from.start)
  left = was[turn].entries
  0 <= at < left.size
    and starts.size == was.size + 1
    and starts[..turn] == was[..turn]
    and has_only_entries_changed(was[turn], starts[turn], left[..at] + left[at + 1..])
    and starts[turn + 1].entries == [left[at]]
    and starts[turn + 1].gap == 0
    and starts[turn + 2..] == was[turn + 1..]
    and every race, it in before { race == from.race or after[race] == it }
}
