// Turns a place that the reader points at into a monitor's settings.
import ./jet
import ./rig { Outlet, Swing, max_swing }
import ./space { Point, feet }

pub fn swing_toward(outlet: Outlet, place: Point) -> Swing {
  outward = feet(place.ahead - jet.origin(outlet).ahead) * F64(outlet.feet_ahead.sign())
  feet(place.starboard).atan2(outward).to_degrees().round().to_int_clamped(-max_swing, max_swing)
}

expect swing_toward(:bow, Point { ahead: 74_000, starboard: -50_000 }) == -45
expect swing_toward(:stern, Point { ahead: -74_000, starboard: 50_000 }) == 45
expect swing_toward(:bow, Point { starboard: -1 }) == -135
