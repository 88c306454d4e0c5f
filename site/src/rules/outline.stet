// The branches of a running order: races hold starts, which hold fleets, which sail laps.
import json { Json }
import ./clock { ExtendedMinute, Minute }
import ./fleets { Fleet }

pub const most_laps = 4
pub const longest_gap = 30

pub type Laps = Int where 1 <= it <= most_laps
pub type Gap = Int where 0 <= it <= longest_gap

// What the race officer saw of a fleet's race, which outranks the reckoning.
pub type Outcome =
  | still_racing(until: ExtendedMinute)
  | finished(at: Minute)
  | abandoned(at: Minute)

pub Outcome is Json

// One fleet's part in one race. It can have an outcome only once its start has gone.
pub data Entry is Json { key id: Int, fleet: Fleet, laps: Laps, outcome: Outcome? = none }

// `gap` is how many minutes longer than it has to that the start waits.
pub data Start is Json { key id: Int, entries: List<Entry>, gap: Gap = 0 }

// A race holds only the starts that are still waiting.
pub data Race is Json { key number: Int, starts: List<Start> }

// A start that has gone is kept apart from its race, where no move can reach it.
pub data Gone is Json { race: Int, gun: Minute, start: Start }

// One fleet's part in a start that has gone.
pub data Sailing { race: Int, gun: Minute, entry: Entry }

// The position of a race in the order, and of a start in that race.
pub data Place { race: Size, start: Size }

pub spec fn Place.is_at(self, race: Int, start: Int) -> Bool { @race == race and @start == start }

pub spec fn Place.is_before(self, other: Place) -> Bool {
  @race < other.race or (@race == other.race and @start < other.start)
}

pub spec fn has_place(races: [Race], place: Place) -> Bool {
  place.race < races.size and place.start < races[place.race].starts.size
}

// The minute of a recorded finish or abandonment.
pub fn Entry.ended_at(self) -> Minute? {
  match @outcome {
    some(:finished(at)) | some(:abandoned(at)) => at
    some(:still_racing(_)) | none => none
  }
}

pub fn Entry.is_abandoned(self) -> Bool { @outcome is some(:abandoned(_)) }

pub fn Start.fleets(self) -> List<Fleet> { @entries.map(entry => entry.fleet) }

pub fn find_start(races: [Race], id: Int) -> Place? {
  claim never panics
  claim match result {
    some(place) => has_place(races, place) and races[place.race].starts[place.start].id == id
    none => every race in races, start in race.starts { start.id != id }
  }

  claim if result is some(found) {
    every place: Place {
      if has_place(races, place) and place.is_before(found) {
        races[place.race].starts[place.start].id != id
      }
    }
  }

  for race, it in races {
    if it.starts.find_where(start => start.id == id) is some(start) { return Place { race, start } }
  }

  none
}

// Returns the place of the entry's start, and the entry's position in that start.
pub fn find_entry(races: [Race], id: Int) -> (Place, Size)? {
  claim never panics
  claim match result {
    some((place, at)) =>
      has_place(races, place) and races[place.race].starts[place.start].entries.get(at)?.id == id
    none => every race in races, start in race.starts, entry in start.entries { entry.id != id }
  }

  for race, it in races {
    for start, holder in it.starts {
      if holder.entries.find_where(entry => entry.id == id) is some(at) {
        return (Place { race, start }, at)
      }
    }
  }

  none
}
