// What the device's clock says. The Logbook works out the page's own clock from this.
import locale
import ../rules/logbook { DeviceTime }

pub var time = read_device()

// This wakes as each second begins, so that a forecast is never behind the press that it foretells.
task follow_clock {
  loop {
    await sleep(Duration.from_ms(1000 - Clock.now().ms().floor_mod(1000)))
    latest = read_device()
    if is_news(latest, @time) { @time = latest }
  }
}

// `time` doesn't follow every second, so a press calls this first.
pub fn read_again() { @time = read_device() }

// Only the minute and the soonest gun alter the page, and its forecasts are too slow to work out
// again every second.
fn is_news(latest: DeviceTime, known: DeviceTime) -> Bool {
  (latest.date, latest.minute, latest.second == 0) != (known.date, known.minute, known.second == 0)
}

fn read_device() -> DeviceTime {
  moment = Clock.now()
  seconds = (moment + (locale.utc_offset(moment) else 0s)).ms().floor_div(1000)
  minutes = seconds.floor_div(60)
  DeviceTime {
    date: minutes.floor_div(24 * 60),
    minute: minutes.floor_mod(24 * 60),
    second: seconds.floor_mod(60),
  }
}
