// A change names a start or an entry by its id, so no two may share one.
import ./order { Order }
import ./outline { Start }
import ./promises/soundness {
  has_unique_ids, id_count, uses_in_races, uses_in_start, uses_in_starts,
}

// This id, and every one above it, is free for a new start or entry.
pub fn unused_id(order: Order) -> Int {
  claim every id: Int { id < result or id_count(order, id) == 0 }

  var highest = 0
  for it in order.gone { highest = max(highest, highest_id(it.start)) }
  for race in order.races {
    for start in race.starts { highest = max(highest, highest_id(start)) }
  }

  prove every it in order.gone { has_ids_up_to(it.start, highest) }
  prove every race in order.races, start in race.starts { has_ids_up_to(start, highest) }

  highest + 1
}

spec fn has_ids_up_to(start: Start, highest: Int) -> Bool {
  start.id <= highest and every entry in start.entries { entry.id <= highest }
}

fn highest_id(start: Start) -> Int {
  claim has_ids_up_to(start, result)

  max(start.id, start.entries.map(entry => entry.id).max() else 0)
}

pub fn repeats_an_id(order: Order) -> Bool {
  claim never panics
  claim result == not has_unique_ids(order)

  order.gone.any(it => repeats_id_of(order, it.start))
    or order.races.any(race => race.starts.any(start => repeats_id_of(order, start)))
}

fn repeats_id_of(order: Order, start: Start) -> Bool {
  uses_twice(order, start.id) or start.entries.any(entry => uses_twice(order, entry.id))
}

fn uses_twice(order: Order, id: Int) -> Bool {
  claim never panics
  claim result == (id_count(order, id) > 1)

  var uses: Tally = 0
  for done, it in order.gone {
    invariant uses == min(order.gone[..done].sum(each => uses_in_start(each.start, id)), 2)

    uses = tally(uses, it.start, id)
  }

  spec in_gone = order.gone.sum(it => uses_in_start(it.start, id))
  for done, race in order.races {
    spec above = in_gone + uses_in_races(order.races[..done], id)

    invariant uses == min(above, 2)

    for at, start in race.starts {
      invariant uses == min(above + uses_in_starts(race.starts[..at], id), 2)

      uses = tally(uses, start, id)
    }
  }

  uses == 2
}

// Counting stops at two, so that no saved day can make it overflow.
type Tally = Int where 0 <= it <= 2

fn tally(so_far: Tally, start: Start, id: Int) -> Tally {
  claim result == min(so_far + uses_in_start(start, id), 2)

  min(so_far + start.entries.count(entry => entry.id == id) + Int(start.id == id), 2)
}
