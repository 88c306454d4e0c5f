// Big buttons that set a question's time, a minute a press, from `earliest` up to now.
import icons { Icon }
import ./desk/desk
import ./rules/clock { time_text }

pub view TimeSetter(label: Str, minute: Int, earliest: Int, on.set: Int) {
  <div class="time-setter" role="group" aria-label={label}>
    <button aria-label="1 min earlier" disabled={minute <= earliest} on.click={on.set(minute - 1)}>
      <Icon name={icons.minus}/>"1 min"
    </button>
    <output>{time_text(minute)}</output>
    <button aria-label="1 min later" disabled={minute >= desk.now} on.click={on.set(minute + 1)}>
      <Icon name={icons.plus}/>"1 min"
    </button>
  </div>
}
