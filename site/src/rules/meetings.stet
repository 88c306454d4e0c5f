// Finds where one fleet is likely to reach a mark amid another.
import ./course { Mark, cables_to }
import ./fleets { Fleet }
import ./outline { Entry }
import ./timetable { Slot }
import ./wind { Winds }

// A fleet is at a mark from the second that its leaders get there until its last boat does.
pub data Rounding { entry: Int, fleet: Fleet, mark: Mark, from: Int, until: Int }

// The leaders of `arriving` reach the mark while `amid` is still going round it.
pub data Meeting { arriving: Rounding, amid: Rounding }

// All the meetings of one fleet's race with another's, which together get one sentence.
pub data Warning { first: Meeting, later: List<Meeting> }

pub fn Meeting.second(self) -> Int { @arriving.from }

pub fn Meeting.is_during(self, minute: Int) -> Bool {
  @second() / 60 <= minute <= min(@arriving.until, @amid.until) / 60
}

pub fn Warning.meetings(self) -> List<Meeting> { [@first] + @later }

pub fn Warning.involves(self, entry: Int) -> Bool {
  @first.arriving.entry == entry or @first.amid.entry == entry
}

fn meeting_of(a: Rounding, b: Rounding) -> Meeting? {
  claim if a.from <= a.until and b.from <= b.until {
    (result is not none) == (a.mark == b.mark and max(a.from, b.from) <= min(a.until, b.until))
  }

  if a.mark != b.mark { return none }
  (amid, arriving) = if a.from <= b.from { (a, b) } else { (b, a) }
  if arriving.from <= amid.until { Meeting { arriving, amid } } else { none }
}

// One fleet's way round the course, with the minutes of its gun and its finish.
data Track { gun: Int, finish: Int, roundings: List<Rounding> }

fn track_of(slot: Slot, entry: Entry, winds: Winds) -> Track {
  passage = slot.passage(entry)
  var roundings = List<Rounding>()
  for lap in 1..=entry.laps {
    for mark in Mark.all {
      from = passage.arrival(:leaders, cables_to(mark, lap), winds)
      until = passage.arrival(:tail, cables_to(mark, lap), winds)
      roundings.push(Rounding { entry: entry.id, fleet: entry.fleet, mark, from, until })
    }
  }

  Track { gun: slot.gun, finish: slot.finish_of(entry, winds), roundings }
}

fn warning_between(earlier: Track, later: Track) -> Warning? {
  if earlier.finish < later.gun { return none }

  var meetings = earlier.roundings.flat_map(a => later.roundings.filter_map(b => meeting_of(a, b)))
  meetings.sort_by(meeting => meeting.second())
  Warning { first: try meetings.first(), later: meetings[1..] }
}

// Returns the day's warnings, soonest first.
pub fn find_warnings(slots: [Slot], winds: Winds) -> List<Warning> {
  tracks = slots.flat_map(slot => slot.start.entries.map(entry => track_of(slot, entry, winds)))
  var warnings = List<Warning>()
  for at, later in tracks {
    warnings.append(tracks[..at].filter_map(earlier => warning_between(earlier, later)))
  }

  warnings.sorted_by(warning => warning.first.second())
}
