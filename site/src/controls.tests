import ./lines { lines_of }
import ./rules/advice { outlook_of, preview, suggestions }
import ./rules/clock { sharp }
import ./rules/logbook { DeviceTime }
import ./rules/samples { RandomStep, afternoon_after }

test "Suggest has just those dropped laps and longer waits whose buttons would help" (
  steps: [RandomStep; 12],
) {
  set_time_limit(120s)
  logbook = afternoon_after(steps)
  (day, now) = (logbook.day, logbook.now(DeviceTime { date: 0, minute: 0, second: 0 }))
  warnings = outlook_of(day, now).warnings

  var helpful = Set<Change>()
  for control in lines_of(day).flat_map(line => controls_for(line.branch, day)) {
    if control.button is :remove_lap | :delay and control.press is :make(change) {
      if preview(day, change, sharp(now)) is :allowed(outlook) and outlook.warnings < warnings {
        helpful.add(change)
      }
    }
  }

  expect Set.of(suggestions(day, sharp(now)).filter(change => change is not :move(_))) == helpful
}
