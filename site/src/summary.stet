// How the afternoon stands, and a way to ask for help with it.
import icons { Icon }
import ./chooser { Chooser }
import ./desk
import ./rules/clock { time_text }

pub view Summary() {
  var is_suggesting = false
  live count = desk.outlook.warnings

  <div class="summary">
    if desk.slots.is_empty() {
      <p><b>"No starts are planned"</b></p>
    } else {
      <p>
        <b class.clear={@count == 0}>
          if @count == 0 {
            "Clear at every mark"
          } else {
            "{@count.with_noun("warning", "warnings")}"
          }
        </b>
        " "
        <span>"Last boat in at {time_text(desk.outlook.finish)}"</span>
      </p>
    }
    <button disabled={@count == 0} on.click={@is_suggesting = true}>
      <Icon name={icons.lightbulb}/>"Suggest"
    </button>
  </div>
  if @is_suggesting {
    <Chooser menu={:suggestions} on.close={@is_suggesting = false}/>
  }
}
