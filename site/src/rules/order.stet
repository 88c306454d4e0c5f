// A whole running order, and the ways to find things in it.
import json { Json }
import ./fleets { Fleet }
import ./outline { Gone, Place, Race, Start, find_entry, find_start, has_place }
import ./promises/moves
import ./promises/soundness {
  entries_in_race, entries_in_start, sails_each_race_once, uses_in_gone, uses_in_starts,
}
import ./refusal { Refusal }

part proofs/order

pub data Order is Json { gone: List<Gone> = [], races: List<Race> }

pub fn Order.race_position(self, number: Int) -> Size {
  @races.find_where(race => race.number == number) else fail Refusal.missing
}

pub fn Order.waiting_start(self, id: Int) -> Place {
  claim if succeeds {
    moves.waiting_start(self, id) == result
  } else {
    moves.waiting_start(self, id) is none
  }

  if @gone.first_where(it => it.start.id == id) is some(fired) {
    fail Refusal.start_has_gone(fired.gun)
  }

  find_start(@races, id) else fail Refusal.missing
}

pub fn Order.waiting_entry(self, id: Int) -> (Place, Size) {
  if @gone.first_where(it => it.start.entries.any(entry => entry.id == id)) is some(fired) {
    fail Refusal.start_has_gone(fired.gun)
  }

  find_entry(@races, id) else fail Refusal.missing
}

pub fn Order.start_at(self, place: Place) -> Start { @races[place.race].starts[place.start] }

// The places of the waiting starts, in the order that they'll go.
pub fn Order.places(self) -> List<Place> {
  claim every place: Place { result.has(place) == has_place(@races, place) }
  claim are_in_order(result)

  var places = List<Place>()
  for race, it in @races {
    for start in 0..it.starts.size {
      invariant every place: Place {
        places.has(place) == (has_place(@races, place) and place.is_before(Place { race, start }))
      }

      places.push(Place { race, start })
    }
  }

  places
}

spec fn are_in_order(places: [Place]) -> Bool {
  every later in 0..places.size, earlier in 0..later { places[earlier].is_before(places[later]) }
}

pub fn Order.has_begun(self, race: Int) -> Bool { @gone.any(it => it.race == race) }

// All of a race's starts, whether they've gone or not.
pub fn Order.starts_of(self, race: Race) -> List<Start> {
  claim every id: Int {
    uses_in_starts(result, id)
      == uses_in_gone(@gone, race.number, id) + uses_in_starts(race.starts, id)
  }

  claim every fleet: Fleet {
    result.sum(start => entries_in_start(fleet, start)) == entries_in_race(fleet, race, @gone)
  }

  @gone.filter(it => it.race == race.number).map(it => it.start) + race.starts
}

// The fleets that sail a race, leaving out any sailing that was abandoned.
pub fn Order.fleets_of(self, race: Race) -> List<Fleet> {
  claim every fleet: Fleet {
    result.count(it => it == fleet) == entries_in_race(fleet, race, @gone)
  }

  starts = @starts_of(race)
  proof fleets_add_up(starts)
  starts.flat_map(counted_fleets)
}

fn counted_fleets(start: Start) -> List<Fleet> {
  claim every fleet: Fleet {
    result.count(it => it == fleet) == entries_in_start(fleet, start)
  }

  start.entries.filter(entry => not entry.is_abandoned()).map(entry => entry.fleet)
}

// A race takes no more starts once a later one has begun.
pub fn Order.refuse_closed_race(self, position: Size) {
  latest = @gone.last() else return
  if @races[position + 1..].any(race => race.number == latest.race) {
    fail Refusal.ahead_of_gone(latest.gun)
  }
}

pub fn Order.refuse_repeated_fleet(self) {
  claim succeeds == sails_each_race_once(@gone, @races)

  for race in @races {
    fleets = @fleets_of(race)
    for at, fleet in fleets {
      invariant every each: Fleet { fleets[..at].count(it => it == each) <= 1 }

      if fleets[..at].has(fleet) { fail Refusal.twice_in_race(fleet, race.number) }
    }
  }
}
