import ./rules/afternoon { sample_day }

test "a change is offered and reported by the names of its fleets" {
  slots = sample_day().slots()
  expect offer_text(:move(:join(231, 220)), slots)
    == "Shift the Race 2 Toppers to the Race 2 Lasers + Optimists start"
  expect report_text(:move(:split(132)), slots) == "Gave the Race 1 Toppers a start of their own."
  expect report_text(:amend(:narrow_gap(320)), slots)
    == "Removed 5 minutes' wait before the Race 3 Fireballs start."
}
