// The top of the page, with the clock and the choices of wind and rest.
import icons { Icon }
import ./briefing { Briefing }
import ./chooser { Chooser }
import ./desk/desk
import ./new_afternoon { NewAfternoon }
import ./rules/clock { time_text }
import ./rules/wind { Wind }

pub view Masthead() {
  var is_choosing_rest = false
  var is_briefing = false
  var is_beginning = false

  <header class="masthead">
    <h1><img src="/flag.svg" alt=""/><span>"Race Day " <small>"Running Order"</small></span></h1>
    <div class="clock">
      <p>
        <b role="timer">{time_text(desk.now)}</b> <small>
          if desk.is_practice { "practice clock" } else { "real time" }
        </small>
      </p>
      if desk.is_practice {
        <button aria-label="Put the clock on 5 minutes" on.click={desk.advance_clock(5)}>
          "+5"
        </button>
      }
    </div>
    <div class="winds" role="group" aria-label="Wind">
      for wind in Wind.all {
        <button
          aria-label="{wind.label} wind"
          aria-pressed={desk.wind == wind}
          on.click={desk.make(:set_wind(wind))}
        >
          {wind.label} <small>{wind.knots}</small>
        </button>
      }
    </div>
    <button
      class="choose-rest"
      aria-label="Rest {desk.day.rest} minutes"
      on.click={@is_choosing_rest = true}
    >
      "Rest " <small>"{desk.day.rest} min"</small>
    </button>
    <div class="tools">
      <button aria-label="Briefing" on.click={@is_briefing = true}>
        <Icon name={icons.info}/><span>"Briefing"</span>
      </button>
      <button aria-label="New afternoon" on.click={@is_beginning = true}>"New"</button>
    </div>
  </header>
  if @is_choosing_rest {
    <Chooser menu={:rest} on.close={@is_choosing_rest = false}/>
  }
  if @is_briefing { <Briefing on.close={@is_briefing = false}/> }
  if @is_beginning { <NewAfternoon on.close={@is_beginning = false}/> }
}
