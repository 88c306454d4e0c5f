// A look at the water at any time in the afternoon.
import icons { Icon }
import ../desk/desk
import ../desk/selection
import ../rules/clock { time_text }
import ../rules/fleets { Fleet }
import ../rules/meetings { Meeting }
import ../running_order { Flag }
import ./course_map { CourseMap }
import ./positions { whereabouts }
import ./timeline { Timeline }

// Playing shows this many seconds of racing in each millisecond.
const play_speed = 0.12

fn meeting_text(meeting: Meeting) -> Text {
  (arriving, amid) = (meeting.arriving, meeting.amid)
  "{arriving.fleet.label} amid {amid.fleet.label} at the {amid.mark.name} mark"
}

pub view Water() {
  // This is the second of the day that she's asked to see, if she has.
  var asked: Int? = none
  var is_playing = false

  live meetings = desk.all_meetings.sorted_by(it => it.second())
  live of_selected = match selection.branch {
    some(:fleet(entry)) => desk.warnings.first_where(it => it.involves(entry))?.first
    else => none
  }

  live featured = if @of_selected is none {
    @meetings.first_where(it => it.second() >= desk.now * 60)
  } else {
    @of_selected
  }

  live second = @asked else @featured?.second() else (desk.now * 60)
  live current = @meetings.filter(it => it.is_during(@second / 60) and not it.is_cut_off(@second))

  fn look_at(wanted: Int) {
    @asked = wanted
    @is_playing = false
  }

  fn look_at_next_meeting() {
    next = @meetings.first_where(it => it.second() > @second) else @meetings.first() else return
    look_at(next.second())
  }

  task follow_the_outline {
    restart on selection.branch, desk.day

    @asked = none
    @is_playing = false
  }

  task play {
    run while @is_playing

    (some(gun), some(finish)) = (desk.slots.first()?.gun, desk.outlook.finish) else {
      @is_playing = false
      return
    }

    (first, last) = (gun * 60, finish * 60)
    var position = F64(if first <= @second < last { @second } else { first })
    var previous = await Window.next_frame()
    while position < F64(last) {
      frame = await Window.next_frame()
      position = min(position + min(frame - previous, 250.0) * play_speed, F64(last))
      previous = frame
      @asked = position.floor().to_int()
    }

    @is_playing = false
  }

  <section class="water" aria-label="On the water">
    <div class="scene">
      <div class="map">
        <CourseMap second={@second} crowded={@current.map(it => it.amid.mark)}/>
      </div>
      <div class="legend">
        <h2><small>"Expected at "</small>{time_text(@second / 60)}</h2>
        <ul>
          for fleet in Fleet.all {
            <li>
              <Flag fleet={fleet}/><b>{fleet.label}</b>
              <span class="doing">
                " {whereabouts(fleet, desk.slots, @second, desk.day.winds, desk.day.rest)}"
              </span>
            </li>
          }
        </ul>
        <p class="crowding">{@current.map(meeting_text).join(". ")}</p>
      </div>
    </div>
    <Timeline minute={@second / 60} meetings={@meetings} on.scrub={look_at(value * 60)}/>
    <div class="transport">
      <button on.click={@is_playing = not @is_playing}>
        if @is_playing {
          <Icon name={icons.pause}/>"Pause"
        } else {
          <Icon name={icons.play}/>"Play"
        }
      </button>
      <button disabled={@meetings.is_empty()} on.click={look_at_next_meeting()}>
        "Next meeting"
      </button>
      <button on.click={look_at(desk.now * 60)}>"Now"</button>
    </div>
  </section>
}
