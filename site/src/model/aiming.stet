// Turns a place that the reader points at into a monitor's settings.
import ./jet
import ./rig { Elevation, Monitor, Outlet, Rig, Swing, max_swing }
import ./space { Point, feet }
import ./stream

// No tip gains any reach above this, so a steeper stream is a lob, which is left to the slider.
const steepest_direct = 40

// The swing that would point at a place, if a monitor could go all the way around.
pub fn bearing_of(outlet: Outlet, place: Point) -> Int {
  outward = feet(place.ahead - jet.origin(outlet).ahead) * F64(outlet.feet_ahead.sign())
  feet(place.starboard).atan2(outward).to_degrees().round().to_int_clamped()
}

pub fn swing_toward(outlet: Outlet, place: Point) -> Swing {
  bearing_of(outlet, place).clamp(-max_swing, max_swing)
}

// The monitor swung and tilted so that its stream passes as near to a place as it can.
pub fn laid_on(rig: Rig, outlet: Outlet, place: Point) -> Monitor {
  swung = Monitor { ..rig.monitor(outlet), swing: swing_toward(outlet, place) }
  choices = List.filled_by(steepest_direct + 1, degrees => Monitor {
    ..swung,
    elevation: Elevation(degrees),
  })

  choices.min_by(choice => nearest_approach(rig, outlet, choice, place)) else swung
}

fn nearest_approach(rig: Rig, outlet: Outlet, monitor: Monitor, place: Point) -> Int {
  var trial = copy rig
  trial.monitor(outlet) = monitor
  flying = stream.all(trial).first_where(one => one.jet.outlet == outlet) else return 0
  flying.points.map(point => point.distance_to(place)).min() else panic("a stream has points")
}

expect swing_toward(:bow, Point { ahead: 74_000, starboard: -50_000 }) == -45
expect swing_toward(:stern, Point { ahead: -74_000, starboard: 50_000 }) == 45
expect swing_toward(:bow, Point { starboard: -1 }) == -135
