// When each amendment is allowed, and all that it does. Only claims use this file.
import ../amending { Amendment, usual_laps }
import ../fleets { Fleet }
import ../order { Order }
import ../outline { Place, Race, Start, find_entry, find_start, has_place }
import ./moves { are_same_races, is_entry_moved, other_starts, waiting_entry, waiting_start }

pub spec fn can_amend(amendment: Amendment, order: Order) -> Bool {
  opaque
  match amendment {
    :add_lap(entry) => waiting_laps(order, entry) is some(laps) and laps < 4
    :remove_lap(entry) => waiting_laps(order, entry) is some(laps) and laps > 1
    :widen_gap(start) => waiting_gap(order, start) is some(gap) and gap + 5 <= 30
    :narrow_gap(start) => waiting_gap(order, start) is some(gap) and gap >= 5
    :add_fleet(number, _) => takes_starts(order, number)
    :add_race => true
    :remove_fleet(entry) => waiting_entry(order, entry) is not none
    :remove_start(id) => waiting_start(order, id) is not none
    :remove_race(number) => (any race in order.races { race.number == number })
      and every it in order.gone { it.race != number }
  }
}

// Whether the race is in the order, and no later one has begun.
pub spec fn takes_starts(order: Order, number: Int) -> Bool {
  position = order.races.find_where(race => race.number == number) else return false
  latest = order.gone.last() else return true
  every later in order.races[position + 1..] { later.number != latest.race }
}

spec fn waiting_laps(order: Order, entry: Int) -> Int? {
  (place, at) = waiting_entry(order, entry) else return none
  order.races[place.race].starts[place.start].entries[at].laps
}

spec fn waiting_gap(order: Order, start: Int) -> Int? {
  place = waiting_start(order, start) else return none
  order.races[place.race].starts[place.start].gap
}

// Whether the branch that was named has changed as asked, and everything else is as it was.
pub spec fn is_amended(amendment: Amendment, before: [Race], after: [Race]) -> Bool {
  opaque
  match amendment {
    :add_lap(entry) => are_laps_changed(before, after, entry, 1)
    :remove_lap(entry) => are_laps_changed(before, after, entry, -1)
    :widen_gap(start) => is_gap_changed(before, after, start, 5)
    :narrow_gap(start) => is_gap_changed(before, after, start, -5)
    :add_fleet(number, fleet) => is_fleet_added(before, after, number, fleet, usual_laps(fleet))
    :add_race => is_race_added(before, after)
    :remove_fleet(entry) => {
      (from, at) = find_entry(before, entry) else return false
      is_entry_moved(before, after, from, at, none)
    }
    :remove_start(id) => {
      place = find_start(before, id) else return false
      are_same_races(before, after)
        and every at, race in after { race.starts == other_starts(before, at, place) }
    }
    :remove_race(number) => {
      position = before.find_where(race => race.number == number) else return false
      after == before[..position] + before[position + 1..]
    }
  }
}

spec fn are_laps_changed(before: [Race], after: [Race], id: Int, more: Int) -> Bool {
  (place, at) = find_entry(before, id) else return false
  is_only_change(before, after, place)
    and has_more_laps(
      before[place.race].starts[place.start],
      after[place.race].starts[place.start],
      at,
      more,
    )
}

// Whether two starts differ only in the laps of one entry, and by that many.
pub spec fn has_more_laps(before: Start, after: Start, at: Int, more: Int) -> Bool {
  (after.id, after.gap, after.entries.size) == (before.id, before.gap, before.entries.size)
    and every position, was in before.entries {
      entry = after.entries[position]
      entry.id == was.id
        and entry.fleet == was.fleet
        and entry.outcome == was.outcome
        and entry.laps == was.laps + if position == at { more } else { 0 }
    }
}

pub spec fn is_gap_changed(before: [Race], after: [Race], id: Int, more: Int) -> Bool {
  place = find_start(before, id) else return false
  if not is_only_change(before, after, place) { return false }
  (was, start) = (before[place.race].starts[place.start], after[place.race].starts[place.start])
  start.id == was.id and start.entries == was.entries and start.gap == was.gap + more
}

// Whether nothing differs but the start at this place.
spec fn is_only_change(before: [Race], after: [Race], place: Place) -> Bool {
  are_same_races(before, after) and has_place(after, place) and every race, it in before {
    after[race].starts.size == it.starts.size
      and every at, start in it.starts { place.is_at(race, at) or after[race].starts[at] == start }
  }
}

pub spec fn is_fleet_added(
  before: [Race],
  after: [Race],
  number: Int,
  fleet: Fleet,
  laps: Int,
) -> Bool {
  position = before.find_where(race => race.number == number) else return false
  if not are_same_races(before, after) { return false }
  (was, starts) = (before[position].starts, after[position].starts)
  starts.size == was.size + 1
    and starts[..was.size] == was
    and is_own_start(starts[was.size], fleet, laps)
    and every at, race in before { at == position or after[at] == race }
}

spec fn is_race_added(before: [Race], after: [Race]) -> Bool {
  added = after.last() else return false
  after[..after.size - 1] == before
    and (every race in before { race.number < added.number })
    and added.starts.size == Fleet.all.size
    and every at, start in added.starts { is_new_start(start, Fleet.all[at]) }
}

pub spec fn is_new_start(start: Start, fleet: Fleet) -> Bool {
  is_own_start(start, fleet, usual_laps(fleet))
}

spec fn is_own_start(start: Start, fleet: Fleet, laps: Int) -> Bool {
  start.gap == 0
    and start.entries is [only]
    and only.fleet == fleet
    and only.laps == laps
    and only.outcome is none
}
