// How the afternoon stands, and a way to ask for help with it.
import icons { Icon }
import ./chooser { Chooser }
import ./desk/desk
import ./panel { Panel }
import ./rules/clock { time_text }
import ./water/water { Water }

pub view Summary() {
  var is_suggesting = false
  var is_showing_course = false
  live count = desk.outlook.warnings

  <div class="summary">
    if desk.outlook.finish is some(finish) {
      <p>
        <b class.clear={@count == 0}>
          if @count == 0 {
            "Clear at every mark"
          } else {
            "{@count.with_noun("warning", "warnings")}"
          }
        </b>
        " "
        <span>"Last boat in at {time_text(finish)}"</span>
      </p>
    } else {
      <p><b>"No starts are planned"</b></p>
    }
    <button class="show-course" on.click={@is_showing_course = true}>
      <Icon name={icons.sailboat}/>"Course"
    </button>
    <button disabled={@count == 0} on.click={@is_suggesting = true}>
      <Icon name={icons.lightbulb}/>"Suggest"
    </button>
  </div>
  if @is_showing_course {
    <Panel title="On the water" on.close={@is_showing_course = false}><Water/></Panel>
  }
  if @is_suggesting {
    <Chooser menu={:suggestions} on.close={@is_suggesting = false}/>
  }
}
