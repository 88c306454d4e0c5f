// What New keeps of a race. Only claims use this file.
import ../fleets { Fleet }
import ../order { Order }
import ../outline { Entry, Race, Start }

pub spec fn all_starts(order: Order, race: Race) -> [Start] {
  order.gone.filter(it => it.race == race.number).map(it => it.start) + race.starts
}

// Whether `kept` is these starts in turn, with each fleet only at its first place, and no outcomes.
// A start that's left with no fleet closes up.
pub spec fn is_kept(starts: [Start], kept: [Start]) -> Bool {
  was = starts.last() else return kept.is_empty()
  above = starts[..starts.size - 1]
  entries = newcomers(was.entries, above)
  if entries.is_empty() { return is_kept(above, kept) }

  start = kept.last() else return false
  (start.id, start.gap) == (was.id, was.gap)
    and start.entries == entries
    and is_kept(above, kept[..kept.size - 1])
}

// The entries whose fleets have no place further up, without their outcomes.
pub spec fn newcomers(entries: [Entry], above: [Start]) -> [Entry] {
  last = entries.last() else return []
  earlier = entries[..entries.size - 1]
  if is_placed(last.fleet, above) or earlier.any(it => it.fleet == last.fleet) {
    newcomers(earlier, above)
  } else {
    newcomers(earlier, above) + [Entry { ..last, outcome: none }]
  }
}

pub spec fn is_placed(fleet: Fleet, starts: [Start]) -> Bool {
  any start in starts, entry in start.entries { entry.fleet == fleet }
}
