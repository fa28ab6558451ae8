// The chapter on recoil.
import icons { Icon }
import ../model/aiming
import ../model/recoil { Pose }
import ../model/rig { Monitor, Rig }
import ../model/stream
import ../pictures/aimable { Drag }
import ../pictures/recoil_view { RecoilView }
import ./controls { MonitorControls }
import ./reading { Section }
import ./stage { Figure, Figures, Instruments }

const drift_seconds = 15
const playback_speed = 4.0

var setup = Rig { bow: Monitor { swing: -60 }, stern: Monitor { is_open: false, swing: -90 } }
var is_cast_off = false
var seconds_adrift = 0.0

live streams = stream.all(@setup)
live shove = recoil.shove(@streams)
live destination = @shove.drift(F64(drift_seconds))

task drift {
  run while @is_cast_off
  restart on @setup

  @seconds_adrift = 0.0
  started = await Window.next_frame()
  while @seconds_adrift < F64(drift_seconds) {
    now = await Window.next_frame()
    @seconds_adrift = min((now - started) / 1000.0 * playback_speed, F64(drift_seconds))
  }
}

fn swing(drag: Drag) {
  @is_cast_off = false
  @setup.monitor(drag.outlet).swing =
    aiming.swing_toward(drag.outlet, recoil_view.place_under(drag.to))
}

fn cast_off_or_return() {
  @is_cast_off = not @is_cast_off
  reading.turn_to(:recoil)
}

pub view Lesson() {
  <Section of={:recoil}>
    <p>
      "Throw water one way, and it throws you the other. Out at the bow, that push has a long lever to turn you with. "
      <em>"Drag the stream around,"</em>
      " and then try to cancel the turn with the stern."
    </p>
    <MonitorControls outlet={:bow} monitor={edit @setup.bow} can_aim={true}/>
    <MonitorControls outlet={:stern} monitor={edit @setup.stern} can_aim={true}/>
    <div>
      <button class.primary={not @is_cast_off} on.click={cast_off_or_return()}>
        <Icon name={icons.anchor}/>
        if @is_cast_off { "Bring her back" } else { "Let her go" }
      </button>
    </div>
  </Section>
}

pub view Scene() {
  <RecoilView
    rig={@setup}
    streams={@streams}
    pose={if @is_cast_off { @shove.drift(@seconds_adrift) } else { Pose {} }}
    ghost={if @is_cast_off { Pose {} } else { @destination }}
    ghost_label={if @is_cast_off { none } else { "In {drift_seconds} seconds" }}
    on.aim={swing(value)}
  />
  <Figures>
    <Figure label="Push on the boat" amount={@shove.pounds()} unit="lb"/>
    <Figure
      label={if @shove.pound_feet() == 0 { "Turn" } else { "Turn to {@shove.side()}" }}
      amount={@shove.pound_feet()}
      unit="lb·ft"
    />
  </Figures>
  <Instruments>
    <div class="report"><p role="status">{forecast()}</p></div>
  </Instruments>
}

fn forecast() -> Text {
  if @streams.is_empty() {
    return "With no stream there’s no recoil, and she lies still."
  }

  distance = @destination.ahead.hypot(@destination.starboard).round().to_int_clamped()
  degrees = @destination.radians.to_degrees().abs().round().to_int_clamped()
  moves = if distance == 0 { "stays put" } else { "slides {distance.with_noun("foot", "feet")}" }
  turns = if degrees == 0 { "holds her heading" } else { "swings {degrees}° to {@shove.side()}" }
  "With nobody at the helm for {drift_seconds} seconds, she {moves} and {turns}."
}
