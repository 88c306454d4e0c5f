// The moves that reorder what's waiting. None of them adds or removes a fleet or a lap.
import ./branches { entry_count, start_count }
import ./ids { unused_id }
import ./order { Order }
import ./outline { Entry, Place, Start, has_place }
import ./promises/moves { can_move, is_moved, is_neighbor, lies_beyond }
import ./promises/soundness { is_well_formed, repeats_no_id }
import ./refusal { Refusal }

pub table Way | step: Int {
  earlier     | -1
  later       | 1
}

// Starts and entries are named by their ids, and races by their numbers.
pub type Move =
  | race(number: Int, way: Way)
  | start(id: Int, way: Way)
  | swap(id: Int, other: Int)
  | fleet(entry: Int, way: Way)
  | join(entry: Int, start: Int)
  | split(entry: Int)

pub fn rearrange(edit order: Order, move: Move) {
  claim succeeds == can_move(move, old order)
  claim if succeeds { is_moved(move, old order.races, order.races) }
  claim if succeeds and is_well_formed(old order) { is_well_formed(order) }
  claim repeats_no_id(old order, order)
  claim if fails { identical(order, old order) }
  claim identical(order.gone, old order.gone)
  claim carries_everything(move, old order, order)

  match move {
    :race(number, way) => move_race(edit order, number, way)
    :start(id, way) => move_start(edit order, id, way)
    :swap(id, other) => swap_starts(edit order, id, other)
    :fleet(entry, way) => shift_fleet(edit order, entry, way)
    :join(entry, start) => join_start(edit order, entry, start)
    :split(entry) => split_off(edit order, entry)
  }
}

// Whether every branch of the kind that was moved is still there, with all that was beneath it.
pub spec fn carries_everything(move: Move, before: Order, after: Order) -> Bool {
  match move {
    :race(_, _) => is_permutation(after.races, before.races)
    :start(_, _) | :swap(_, _) => every start: Start {
      start_count(after.races, start) == start_count(before.races, start)
    }
    :fleet(_, _) | :join(_, _) | :split(_) => every entry: Entry {
      entry_count(after.races, entry) == entry_count(before.races, entry)
    }
  }
}

fn end_reached(way: Way) -> Refusal {
  if way == :earlier { :already_first } else { :already_last }
}

fn move_race(edit order: Order, number: Int, way: Way) {
  from = order.race_position(number)
  if order.has_begun(number) { fail Refusal.race_has_begun(number) }

  to = from + way.step
  passed = order.races.get(to)?.number else fail end_reached(way)
  if order.has_begun(passed) { fail Refusal.race_has_begun(passed) }
  order.races.swap(from, to)
}

// A start passes its neighbor, or crosses into the next race if it's at the edge of its own.
fn move_start(edit order: Order, id: Int, way: Way) {
  from = order.waiting_start(id)
  within = from.start + way.step
  to = if 0 <= within < order.races[from.race].starts.size {
    Place { race: from.race, start: within }
  } else {
    edge_of_next_race(order, from.race, way)
  }

  branches.move_start(edit order.races, from, to)
}

fn edge_of_next_race(order: Order, from: Size, way: Way) -> Place {
  if way == :earlier and order.gone.last() is some(latest) {
    if latest.race == order.races[from].number { fail Refusal.ahead_of_gone(latest.gun) }
  }

  race = order.races.get(from + way.step) else fail end_reached(way)
  Place { race: from + way.step, start: if way == :earlier { race.starts.size } else { 0 } }
}

fn swap_starts(edit order: Order, id: Int, other: Int) {
  (first, second) = (order.waiting_start(id), order.waiting_start(other))
  if first == second { fail Refusal.already_there }
  branches.swap_starts(edit order.races, first, second)
}

fn shift_fleet(edit order: Order, entry: Int, way: Way) {
  (from, at) = order.waiting_entry(entry)
  to = neighbor_of(order, from, way)
  branches.move_entry(edit order.races, from, at, to)
}

fn neighbor_of(order: Order, place: Place, way: Way) -> Place {
  claim if succeeds { is_neighbor(order.races, place, result, way) }
  claim if fails and has_place(order.races, place) {
    every other: Place {
      not (has_place(order.races, other) and lies_beyond(place, other, way))
    }
  }

  places = order.places()
  to = (places.find(place) else fail Refusal.missing) + way.step
  if to < 0 and order.gone.last() is some(latest) { fail Refusal.start_has_gone(latest.gun) }
  places.get(to) else fail end_reached(way)
}

fn join_start(edit order: Order, entry: Int, start: Int) {
  (from, at) = order.waiting_entry(entry)
  to = order.waiting_start(start)
  if from == to { fail Refusal.already_there }
  branches.move_entry(edit order.races, from, at, to)
}

fn split_off(edit order: Order, entry: Int) {
  (from, at) = order.waiting_entry(entry)
  if order.start_at(from).entries is [only] { fail Refusal.already_alone(only.fleet) }
  id = unused_id(order)
  branches.split_off(edit order.races, from, at, id)
}
