// Picks up a branch and puts it down elsewhere, whole. Whether it may go there is decided by
// rearranging.stet.
import ./outline { Entry, Place, Race, Start }
import ./promises/moves { are_starts_swapped, is_entry_moved, is_split_off, is_start_moved }
import ./promises/soundness { uses_in_races }

// How often this very start, with all of its fleets and laps, is in the order.
pub spec fn start_count(races: [Race], start: Start) -> Int {
  races.sum(race => race.starts.count(it => it == start))
}

spec fn count_in_starts(starts: [Start], entry: Entry) -> Int {
  starts.sum(start => start.entries.count(it => it == entry))
}

// How often this very entry, with its fleet and laps, is in the order.
pub spec fn entry_count(races: [Race], entry: Entry) -> Int {
  races.sum(race => count_in_starts(race.starts, entry))
}

pub fn swap_starts(edit races: List<Race>, a: Place, b: Place) {
  claim every id: Int { uses_in_races(races, id) <= uses_in_races(old races, id) }
  claim every start: Start { start_count(races, start) == start_count(old races, start) }
  claim races[a.race].starts[a.start] == old races[b.race].starts[b.start]
  claim races[b.race].starts[b.start] == old races[a.race].starts[a.start]
  claim are_starts_swapped(old races, races, a, b)

  first = races[a.race].starts[a.start]
  second = races[b.race].starts[b.start]
  races[a.race].starts[a.start] = second
  races[b.race].starts[b.start] = first
}

pub fn move_start(edit races: List<Race>, from: Place, to: Place) {
  claim every id: Int { uses_in_races(races, id) <= uses_in_races(old races, id) }
  claim every start: Start { start_count(races, start) == start_count(old races, start) }
  claim races[to.race].starts[to.start] == old races[from.race].starts[from.start]
  claim is_start_moved(old races, races, from, to)

  moved = races[from.race].starts.remove(from.start)
  races[to.race].starts.insert(to.start, moved)
}

// A start that's left with no fleet is closed up.
pub fn move_entry(edit races: List<Race>, from: Place, at: Size, to: Place) {
  claim every id: Int { uses_in_races(races, id) <= uses_in_races(old races, id) }
  claim if from != to { is_entry_moved(old races, races, from, at, to) }
  claim every entry: Entry { entry_count(races, entry) == entry_count(old races, entry) }

  moved = races[from.race].starts[from.start].entries.remove(at)
  prove every entry: Entry {
    entry_count(races, entry) == entry_count(old races, entry) - if entry == moved { 1 } else { 0 }
  }

  races[to.race].starts[to.start].entries.push(moved)
  prove every entry: Entry { entry_count(races, entry) == entry_count(old races, entry) }
  close_if_empty(edit races, from)
}

// Gives an entry a new start of its own, straight after the one that it leaves.
pub fn split_off(edit races: List<Race>, from: Place, at: Size, new_id: Int) {
  claim every id: Int {
    uses_in_races(races, id) <= uses_in_races(old races, id) + Int(id == new_id)
  }

  claim is_split_off(old races, races, from, at)
  claim every entry: Entry { entry_count(races, entry) == entry_count(old races, entry) }

  moved = races[from.race].starts[from.start].entries.remove(at)
  races[from.race].starts.insert(from.start + 1, Start { id: new_id, entries: [moved] })
}

pub fn close_if_empty(edit races: List<Race>, place: Place) {
  claim every id: Int { uses_in_races(races, id) <= uses_in_races(old races, id) }
  claim every entry: Entry { entry_count(races, entry) == entry_count(old races, entry) }

  if races[place.race].starts[place.start].entries.is_empty() {
    _ = races[place.race].starts.remove(place.start)
  }
}
