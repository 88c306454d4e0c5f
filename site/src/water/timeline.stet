// The whole afternoon, with a lane for each fleet and a tie between two lanes at each meeting.
import ../desk/desk
import ../rules/clock { time_text }
import ../rules/fleets { Fleet }
import ../rules/meetings { Meeting }

const most_ticks = 6

// The minutes at the timeline's two ends.
data Scale { first: Int, last: Int } where first < last

fn Scale.width(self, minutes: Int) -> F64 { F64(minutes * 10_000 / (@last - @first)) / 100.0 }

fn Scale.left(self, minute: Int) -> F64 { @width(minute - @first) }

fn Scale.has(self, minute: Int) -> Bool { @first <= minute <= @last }

fn Scale.ticks(self) -> List<Int> {
  step = (@last - @first).ceil_div(most_ticks * 30) * 30
  List.filled_by(most_ticks + 1, at => (@first.ceil_div(step) + at) * step).filter(it => @has(it))
}

pub view Timeline(minute: Int, meetings: [Meeting], on.scrub: Int) {
  first = desk.slots.first()?.gun else return
  finish = desk.outlook.finish else return
  scale = Scale { first, last: finish + desk.day.rest }

  <div class="timeline">
    <div class="names">
      for fleet in Fleet.all { <span>{fleet.label}</span> }
    </div>
    <div class="lanes">
      for tick in scale.ticks() {
        <div class="tick" style.left="{scale.left(tick)}%"><span>{time_text(tick)}</span></div>
      }
      for fleet in Fleet.all { <Lane fleet={fleet} scale={scale}/> }
      for at, meeting in meetings key at { <Tie meeting={meeting} scale={scale}/> }
      <div class="past" style.width="{scale.left(desk.now.clamp(scale.first, scale.last))}%"></div>
      if scale.has(minute) {
        <div class="cursor" style.left="{scale.left(minute)}%"></div>
      }
      <input
        type="range"
        aria-label="Time shown on the course"
        aria-valuetext={time_text(minute)}
        min={scale.first}
        max={scale.last}
        value={minute}
        on.input={on.scrub(value)}
      />
    </div>
  </div>
}

view Lane(fleet: Fleet, scale: Scale) {
  <div class="lane {fleet.name}" aria-hidden="true">
    for slot in desk.slots key slot.start.id {
      entry = slot.start.entries.first_where(it => it.fleet == fleet) else continue
      finish = slot.finish_of(entry, desk.day.winds)
      <div
        class="rest"
        style.left="{scale.left(finish)}%"
        style.width="{scale.width(desk.day.rest)}%"
      ></div>
      <div
        class="bar"
        class.chosen={desk.carried.has(:fleet(entry.id))}
        style.left="{scale.left(slot.gun)}%"
        style.width="{scale.width(finish - slot.gun)}%"
      >
        "R{slot.race}"
      </div>
    }
  </div>
}

view Tie(meeting: Meeting, scale: Scale) {
  (a, b) = (Int(meeting.arriving.fleet), Int(meeting.amid.fleet))
  lane_height = 100.0 / F64(Fleet.all.size)

  <div
    class="tie"
    style.left="{scale.left(meeting.second() / 60)}%"
    style.top="{(F64(min(a, b)) + 0.5) * lane_height}%"
    style.height="{F64((a - b).abs()) * lane_height}%"
  ></div>
}
