// What the times rest on: the fleets' speeds, the course and the club's intervals.
import fields
import extra/data_table
import ./desk/desk
import ./panel { Panel }
import ./rules/fleets { Fleet }
import ./rules/reckoning { Departure }
import ./rules/timetable { interval_minutes }
import ./rules/wind { Wind, Winds }

data SpeedRow { fleet: Text, light: Text, medium: Text, fresh: Text }

SpeedRow is fields.Fields

fn pace_text(fleet: Fleet, wind: Wind) -> Text {
  minutes = Departure { fleet, gun: 0 }.lap_end(:leaders, 1, Winds(wind))
  "{(F64(fleet.speed(wind)) / 10.0).to_fixed(1)} kn, {minutes} min"
}

fn speed_row(fleet: Fleet) -> SpeedRow {
  SpeedRow {
    fleet: fleet.label,
    light: pace_text(fleet, :light),
    medium: pace_text(fleet, :medium),
    fresh: pace_text(fleet, :fresh),
  }
}

pub view Briefing(on.close) {
  live columns = [data_table.column("fleet", "Fleet", sortable: false)]
    + Wind.all.map(wind => data_table.column(wind.name, wind.label, sortable: false))
  live speeds = data_table.table(Fleet.all.map(speed_row), row => row.fleet, @columns)

  <Panel title="Briefing" on.close={on.close()}>
    <p>
      "Find an order that keeps the fleets apart at the marks. Tap a race, a start or a fleet, "
      "and use the big buttons. Each says how many warnings it would add or clear."
    </p>
    <p>
      "A lap is a triangle of 1.2 miles. Starts are at least {interval_minutes} minutes apart, and "
      "a fleet rests for {desk.day.rest} minutes after its last boat finishes. These are the "
      "leaders' speeds, and their times for a lap:"
    </p>
    <data_table.Table table={@speeds} label="Speeds and lap times"/>
    <p>
      "The last boats are a tenth slower. A warning means that one fleet's leaders reach a mark "
      "while another fleet is still going round it. These are rough figures, so a miss by a minute "
      "or less gets a milder sentence, which isn't counted. Keep a lookout."
    </p>
  </Panel>
}
