// Turns a place that the reader points at into a monitor's settings.
import ./jet
import ./rig { Monitor, Outlet, Rig, Swing, Tilt, max_swing }
import ./space { Block, Point, feet }
import ./stream { Stream }

// No tip gains any reach above this, so a steeper stream is a lob, which is left to the slider.
const steepest_direct = 40

// The swing that would point at a place, if a monitor could go all the way around.
pub fn bearing_of(outlet: Outlet, place: Point) -> Int {
  outward = feet(place.ahead - jet.origin(outlet).ahead) * F64(outlet.feet_ahead.sign())
  feet(place.starboard).atan2(outward).to_degrees().round().to_int_clamped()
}

pub fn swing_toward(outlet: Outlet, place: Point) -> Swing {
  bearing_of(outlet, place).clamp(-max_swing, max_swing)
}

// Seen from above, how many feet from its monitor a stream's line enters a block and leaves it. The
// line runs on past the stream's end, so this is none only if the stream is wide.
pub fn span_over(flying: Stream, block: Block) -> (F64, F64)? {
  (tip, end) = (flying.points[0], flying.end())
  thrown = tip.level_feet_to(end)
  var near = 0.0, far = F64.infinity()
  for (from, to, low, high) in [
    (tip.ahead, end.ahead, block.aft, block.fore),
    (tip.starboard, end.starboard, block.port, block.starboard),
  ] {
    // This is infinite for a line that runs parallel to these two sides, which is just right.
    slant = thrown / feet(to - from)
    (one, other) = ((F64(low) - feet(from)) * slant, (F64(high) - feet(from)) * slant)
    near = max(near, min(one, other))
    far = min(far, max(one, other))
  }

  if near <= far { (near, far) } else { none }
}

// The monitor swung and tilted so that its stream passes as near to a place as it can, or will once
// its valve is open.
pub fn laid_on(rig: Rig, outlet: Outlet, place: Point) -> Monitor {
  swung = Monitor { ..rig.monitor(outlet), swing: swing_toward(outlet, place) }
  choices = List.filled_by(steepest_direct + 1, degrees => Monitor { ..swung, tilt: Tilt(degrees) })

  choices.min_by(choice => nearest_approach(rig, outlet, choice, place)) else swung
}

fn nearest_approach(rig: Rig, outlet: Outlet, monitor: Monitor, place: Point) -> Int {
  var trial = copy rig
  trial.monitor(outlet) = Monitor { ..monitor, is_open: true }
  flying = stream.from_outlet(trial, outlet) else panic("it's open")
  flying.points.map(point => point.distance_to(place)).min() else panic("a stream has points")
}

expect swing_toward(:bow, Point { ahead: 74_000, starboard: -50_000 }) == -45
expect swing_toward(:stern, Point { ahead: -74_000, starboard: 50_000 }) == 45
expect swing_toward(:bow, Point { starboard: -1 }) == -135

test "the Tilt slider goes steeper than a drag does" (
  setup: Rig,
  outlet: Outlet,
  ahead: i8,
  starboard: i8,
) {
  place = Point { ahead: Int(ahead) * 2_000, starboard: Int(starboard) * 2_000, up: 13_000 }
  expect laid_on(setup, outlet, place).tilt < rig.max_tilt
}

test "a shut monitor is aimed just as an open one is" (
  setup: Rig,
  outlet: Outlet,
  ahead: i8,
  starboard: i8,
) {
  place = Point { ahead: Int(ahead) * 2_000, starboard: Int(starboard) * 2_000, up: 13_000 }
  var open = copy setup, shut = copy setup
  open.monitor(outlet).is_open = true
  shut.monitor(outlet).is_open = false
  expect laid_on(shut, outlet, place) == Monitor { ..laid_on(open, outlet, place), is_open: false }
}
