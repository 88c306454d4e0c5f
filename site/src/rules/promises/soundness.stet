// What's true of every day. Each change is proved to keep it, and a saved day is tested against it.
import ../fleets { Fleet }
import ../order { Order }
import ../outline { Entry, Gone, Race, Start }

pub spec fn is_well_formed(order: Order) -> Bool {
  has_unique_numbers(order)
    and has_no_empty_start(order)
    and has_gone_in_turn(order)
    and has_sound_outcomes(order)
}

// Whether no two starts or entries share an id.
pub spec fn has_unique_ids(order: Order) -> Bool {
  every id: Int { id_count(order, id) <= 1 }
}

// Whether each id that has been added was free, and has been added once.
pub spec fn repeats_no_id(before: Order, after: Order) -> Bool {
  every id: Int { id_count(after, id) <= max(id_count(before, id), 1) }
}

pub spec fn id_count(order: Order, id: Int) -> Int {
  order.gone.sum(it => uses_in_start(it.start, id)) + uses_in_races(order.races, id)
}

pub spec fn uses_in_races(races: [Race], id: Int) -> Int {
  races.sum(race => uses_in_starts(race.starts, id))
}

pub spec fn uses_in_starts(starts: [Start], id: Int) -> Int {
  starts.sum(start => uses_in_start(start, id))
}

pub spec fn uses_in_start(start: Start, id: Int) -> Int {
  start.entries.count(entry => entry.id == id) + if start.id == id { 1 } else { 0 }
}

pub spec fn sails_each_race_once(gone: [Gone], races: [Race]) -> Bool {
  opaque
  every race in races, fleet in Fleet.all { entries_in_race(fleet, race, gone) <= 1 }
}

pub spec fn entries_in_race(fleet: Fleet, race: Race, gone: [Gone]) -> Int {
  gone.sum(it => if it.race == race.number { entries_in_start(fleet, it.start) } else { 0 })
    + race.starts.sum(start => entries_in_start(fleet, start))
}

// A sailing that was abandoned doesn't count.
pub spec fn entries_in_start(fleet: Fleet, start: Start) -> Int {
  start.entries.count(entry => entry.fleet == fleet and entry.outcome is not some(:abandoned(_)))
}

pub spec fn has_unique_numbers(order: Order) -> Bool {
  races = order.races
  every later in 0..races.size, earlier in 0..later { races[earlier].number != races[later].number }
}

pub spec fn has_no_empty_start(order: Order) -> Bool {
  (every it in order.gone { it.start.entries.size > 0 })
    and every race in order.races, start in race.starts { start.entries.size > 0 }
}

// Whether only fleets that have gone have outcomes, and none has ended before it began.
pub spec fn has_sound_outcomes(order: Order) -> Bool {
  (every it in order.gone, entry in it.start.entries { ends_after_gun(entry, it.gun) })
    and every race in order.races, start in race.starts, entry in start.entries {
      entry.outcome is none
    }
}

pub spec fn ends_after_gun(entry: Entry, gun: Int) -> Bool {
  match entry.outcome {
    some(:finished(at)) => at > gun
    some(:abandoned(at)) => at >= gun
    some(:still_racing(_)) | none => true
  }
}

// Whether each gone start's race is in the outline, and no race above it had a start still to go.
// The outline then shows every start, in the order of its gun.
pub spec fn has_gone_in_turn(order: Order) -> Bool {
  (gone, races) = (order.gone, order.races)
  (every it in gone {
    any race in races { race.number == it.race }
  })
    and every turn in 0..gone.size, position in 0..races.size, above in 0..position {
      if races[position].number == gone[turn].race {
        races[above].starts.is_empty()
          and every since in turn..gone.size { gone[since].race != races[above].number }
      }
    }
}

pub spec fn uses_in_gone(gone: [Gone], race: Int, id: Int) -> Int {
  gone.sum(it => if it.race == race { uses_in_start(it.start, id) } else { 0 })
}
