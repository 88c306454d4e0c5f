// The form that begins an afternoon afresh.
import time
import ./desk/desk
import ./desk/device_clock
import ./panel { Panel }
import ./rules/clock { Minute, time_text }

pub view NewAfternoon(on.close) {
  var is_real = false
  var keeps_order = false
  var entered = time.TimeOfDay.parse("13:00")

  live first_gun = if @entered is some(it) {
    Minute.of(Int(it.hour) * 60 + it.minute)
  } else {
    none
  }

  live has_passed = @is_real and @first_gun is some(gun) and gun < device_clock.time.minute

  fn begin() {
    gun = @first_gun else return
    desk.begin(gun, keeps_order: @keeps_order, is_real: @is_real)
    on.close()
  }

  <Panel title="New afternoon" on.close={on.close()}>
    <form on.submit={begin()}>
      <label>"First gun" <input type="time" required value={edit @entered}/></label>
      <label class="tick">
        <input type="checkbox" checked={edit @is_real}/>
        "Race by this device's clock, not the practice one"
      </label>
      <label class="tick">
        <input type="checkbox" checked={edit @keeps_order}/>
        "Keep my running order, not the club's usual one"
      </label>
      if @has_passed {
        <p role="alert">
          "It's already {time_text(device_clock.time.minute)}, so choose a later first gun."
        </p>
      }
      <p>
        "This replaces the present afternoon, and its record of what has gone. It can't be undone."
      </p>
      <button class="primary" disabled={@first_gun is none or @has_passed}>
        "Begin the afternoon"
      </button>
    </form>
  </Panel>
}
