// The course is a triangle. Each lap begins and ends at the line, which is partway up the beat.
// Distances are in cables, or tenths of a nautical mile, as sailed, so a beat includes its tacks.

pub const lap_cables = 12

pub table Mark | cables_from_line: Int {
  windward     | 4
  wing         | 7
  leeward      | 10
}

// The first lap is lap 1.
pub fn cables_to(mark: Mark, lap: Int) -> Int { (lap - 1) * lap_cables + mark.cables_from_line }

expect cables_to(:windward, 1) == 4
expect cables_to(:leeward, 3) == 34
