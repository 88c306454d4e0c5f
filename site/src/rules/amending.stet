// The changes that add to what's waiting, or take from it.
import ./branches
import ./fleets { Fleet }
import ./ids { unused_id }
import ./order { Order }
import ./outline { Entry, Gap, Laps, Race, Start }
import ./promises/amendments { can_amend, is_amended, is_new_start }
import ./promises/soundness { is_well_formed, repeats_no_id }
import ./refusal { Refusal }

pub const gap_step = 5

pub type Amendment =
  | add_lap(entry: Int)
  | remove_lap(entry: Int)
  | widen_gap(start: Int)
  | narrow_gap(start: Int)
  | add_fleet(race: Int, fleet: Fleet)
  | add_race
  | remove_fleet(entry: Int)
  | remove_start(id: Int)
  | remove_race(number: Int)

pub table usual_laps(fleet: Fleet) -> Laps {
  :skiffs or :fireballs or :lasers => 2
  :toppers or :optimists           => 1
}

pub fn amend(edit order: Order, amendment: Amendment) {
  claim succeeds == can_amend(amendment, old order)
  claim if succeeds { is_amended(amendment, old order.races, order.races) }
  claim if succeeds and is_well_formed(old order) { is_well_formed(order) }
  claim repeats_no_id(old order, order)
  claim if fails { identical(order, old order) }
  claim identical(order.gone, old order.gone)

  match amendment {
    :add_lap(entry) => change_laps(edit order, entry, 1)
    :remove_lap(entry) => change_laps(edit order, entry, -1)
    :widen_gap(start) => change_gap(edit order, start, gap_step)
    :narrow_gap(start) => change_gap(edit order, start, -gap_step)
    :add_fleet(race, fleet) => add_fleet(edit order, race, fleet, usual_laps(fleet))
    :add_race => add_race(edit order)
    :remove_fleet(entry) => remove_fleet(edit order, entry)
    :remove_start(id) => remove_start(edit order, id)
    :remove_race(number) => remove_race(edit order, number)
  }
}

fn change_laps(edit order: Order, id: Int, more: Int) {
  (place, at) = order.waiting_entry(id)
  edit entry = order.races[place.race].starts[place.start].entries[at]
  limit = if more > 0 { Refusal.too_many_laps } else { Refusal.only_lap(entry.fleet) }
  entry.laps = Laps.of(entry.laps + more) else fail limit
}

fn change_gap(edit order: Order, id: Int, more: Int) {
  place = order.waiting_start(id)
  edit start = order.races[place.race].starts[place.start]
  limit = if more > 0 { Refusal.gap_too_long } else { Refusal.no_gap }
  start.gap = Gap.of(start.gap + more) else fail limit
}

// The fleet gets a start of its own, at the end of the race.
pub fn add_fleet(edit order: Order, number: Int, fleet: Fleet, laps: Laps) {
  claim repeats_no_id(old order, order)

  position = order.race_position(number)
  order.refuse_closed_race(position)

  id = unused_id(order)
  entry = Entry { id: id + 1, fleet, laps }
  order.races[position].starts.push(Start { id, entries: [entry] })
}

// A new race has every fleet, with the fastest first.
fn add_race(edit order: Order) {
  claim succeeds,
    is_amended(:add_race, old order.races, order.races),
    identical(order.gone, old order.gone)
  claim repeats_no_id(old order, order)

  number = (order.races.map(race => race.number).max() else 0) + 1
  order.races.push(Race { number, starts: [] })
  for done, fleet in Fleet.all {
    spec last = old order.races.size

    invariant order.races.size == last + 1 and order.races[..last] == old order.races
    invariant order.races[last].number == number and order.races[last].starts.size == done
    invariant every at, start in order.races[last].starts { is_new_start(start, Fleet.all[at]) }

    add_fleet(edit order, number, fleet, usual_laps(fleet))
  }
}

fn remove_fleet(edit order: Order, id: Int) {
  (place, at) = order.waiting_entry(id)
  _ = order.races[place.race].starts[place.start].entries.remove(at)
  branches.close_if_empty(edit order.races, place)
}

fn remove_start(edit order: Order, id: Int) {
  place = order.waiting_start(id)
  _ = order.races[place.race].starts.remove(place.start)
}

fn remove_race(edit order: Order, number: Int) {
  position = order.race_position(number)
  if order.has_begun(number) { fail Refusal.race_has_begun(number) }
  _ = order.races.remove(position)
}
