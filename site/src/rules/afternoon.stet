// The club's usual running order, and the afternoon that a first visit opens on.
import ./amending { usual_laps }
import ./clock { sharp }
import ./day { Day }
import ./fleets { Fleet }
import ./logbook { Logbook }
import ./order { Order }
import ./outline { Entry, Race, Start }
import ./promises/keeping { all_starts, is_kept, is_placed, newcomers }
import ./promises/soundness {
  entries_in_start, has_unique_ids, id_count, is_well_formed, sails_each_race_once, uses_in_races,
  uses_in_starts,
}

part proofs/afternoon

const usual_first_gun = 13 * 60

pub fn usual_order() -> Order {
  claim result.gone.is_empty()
  claim is_well_formed(result),
    has_unique_ids(result),
    sails_each_race_once(result.gone, result.races)

  Order {
    races: [
      race_of(1, [[:skiffs], [:fireballs], [:lasers, :toppers], [:optimists]]),
      race_of(2, [[:skiffs, :fireballs], [:lasers, :optimists], [:toppers]]),
      race_of(3, [[:skiffs, :lasers], [:fireballs]]),
    ],
  }
}

// The digits of an id are its race, its start and its place in that start.
fn race_of(number: Int, fleets_by_start: List<List<Fleet>>) -> Race {
  var race = Race { number, starts: [] }
  for at, fleets in fleets_by_start {
    id = number * 100 + (at + 1) * 10
    var start = Start { id, entries: [] }
    for place, fleet in fleets {
      start.entries.push(Entry { id: id + place + 1, fleet, laps: usual_laps(fleet) })
    }

    race.starts.push(start)
  }

  race
}

// The usual order, just after its first gun.
pub fn sample_day() -> Day {
  day = Day(usual_order(), usual_first_gun, :medium)
  first = day.next_slot() else panic("the usual order has starts")
  day.after(:mark_gone(first, usual_first_gun), sharp(usual_first_gun)) catch _ {
    panic("the first start is due")
  }
}

pub fn sample_logbook() -> Logbook { Logbook(sample_day(), :practice(usual_first_gun)) }

// The same races, with every start waiting again, and each fleet only at its first place in each.
pub fn rewound(order: Order) -> Order {
  claim result.gone.is_empty()
  claim result.races.size == order.races.size and every at, race in order.races {
    result.races[at].number == race.number
      and is_kept(all_starts(order, race), result.races[at].starts)
  }

  claim if is_well_formed(order) { is_well_formed(result) }
  claim if is_well_formed(order) and has_unique_ids(order) { has_unique_ids(result) }
  claim sails_each_race_once(result.gone, result.races)

  var races = List<Race>()
  for done, race in order.races {
    invariant every id: Int {
      uses_in_races(races, id)
        <= uses_in_races(order.races[..done], id)
          + uses_in_record(order.gone, order.races[..done], id)
    }

    invariant races.size == done and every at, it in races {
      it.number == order.races[at].number and is_kept(all_starts(order, order.races[at]), it.starts)
    }

    invariant every it in races, start in it.starts, entry in start.entries {
      entry.outcome is none
    }

    races.push(Race { ..race, starts: first_places(order.starts_of(race)) })
  }

  prove every id: Int {
    if is_well_formed(order) { uses_in_races(races, id) <= id_count(order, id) }
  } by {
    each_gone_has_one_race(order.gone, order.races, id)
  }

  Order { races }
}

fn first_places(starts: [Start]) -> List<Start> {
  claim is_kept(starts, result)
  claim every id: Int { uses_in_starts(result, id) <= uses_in_starts(starts, id) }
  claim every fleet: Fleet { result.sum(start => entries_in_start(fleet, start)) <= 1 }
  claim every start in result {
    start.entries.size > 0 and start.entries.all(it => it.outcome is none)
  }

  var kept = List<Start>()
  for at, start in starts {
    invariant every id: Int { uses_in_starts(kept, id) <= uses_in_starts(starts[..at], id) }
    invariant every fleet: Fleet {
      kept.sum(it => entries_in_start(fleet, it)) <= Int(is_placed(fleet, starts[..at]))
    }

    entries = first_entries(start.entries, starts[..at])
    if not entries.is_empty() { kept.push(Start { ..start, entries }) }
  }

  kept
}

fn first_entries(entries: [Entry], above: [Start]) -> List<Entry> {
  claim result == newcomers(entries, above), result.all(it => it.outcome is none)
  claim every id: Int {
    result.count(it => it.id == id) <= entries.count(it => it.id == id)
  }

  claim every fleet: Fleet {
    result.count(it => it.fleet == fleet)
      == Int(entries.any(it => it.fleet == fleet) and not is_placed(fleet, above))
  }

  var kept = List<Entry>()
  for at, entry in entries {
    invariant every fleet: Fleet {
      kept.count(it => it.fleet == fleet)
        == Int(entries[..at].any(it => it.fleet == fleet) and not is_placed(fleet, above))
    }

    if above.any(start => start.fleets().has(entry.fleet)) { continue }
    if entries[..at].any(it => it.fleet == entry.fleet) { continue }
    kept.push(Entry { ..entry, outcome: none })
  }

  kept
}
