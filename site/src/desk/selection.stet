// The branch that she has tapped, which the move buttons act on.
import ../lines { Branch }
import ./report

pub var branch: Branch? = none

pub fn select(tapped: Branch?) {
  // Laps are all alike, so they're added and removed through their fleet.
  @branch = if tapped is some(:lap(entry, _)) { Branch.fleet(entry) } else { tapped }
  report.clear()
}
