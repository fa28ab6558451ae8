import ./hydraulics
import ./rig { Monitor, Outlet, Tip }

fn from_bow(bow: Monitor, range: Range = Range {}) -> Stream {
  fly(jet.from_outlet(Rig { bow }, :bow) else panic("the bow is open"), range)
}

// The expected figures come from a separate program, which took steps of 0.1 ms.
test "reach rises with the bore up to two inches, and then falls" {
  index = each(0..7)
  expected = [150.8, 190.9, 209.6, 203.2, 176.5, 141.6, 108.6][index]
  expect F64(from_bow(Monitor { tip: Tip.all[index] }).reach()).is_near(expected, 1.0)
}

const shed = Block { aft: 220, fore: 240, port: -5, starboard: 5, bottom: 0, top: 12 }

test "a stream that's short, wide or long is a miss" {
  range = Range { target: shed }
  expect from_bow(Monitor {}, range).landing == :target
  expect from_bow(Monitor { tip: :four }, range).landing == :water
  expect from_bow(Monitor { swing: 2 }, range).landing == :water
  expect from_bow(Monitor {}, Range { target: Block { ..shed, aft: 100, fore: 120 } }).landing
    == :water
}

test "a wall stops a stream that would have hit" {
  wall = Block { ..shed, aft: 100, fore: 102, top: 80 }
  stopped = from_bow(Monitor {}, Range { target: shed, obstacles: [wall] })
  expect stopped.landing == :obstacle and stopped.end().ahead == 100 * foot
}

fn step_length(points: [Point], i: Int) -> F64 {
  (from, to) = (points[i - 1], points[i])
  feet(to.ahead - from.ahead)
    .hypot(feet(to.starboard - from.starboard))
    .hypot(feet(to.up - from.up))
}

test "every stream comes down, in steps of a foot" (rig: Rig, outlet: Outlet) {
  points = fly(jet.from_outlet(rig, outlet) else return, Range {}).points
  expect points.size < 400 and points[points.size - 1].up == 0
  for i in 1..points.size {
    length = step_length(points, i)
    expect length.is_near(1.0, 0.002) or (i == points.size - 1 and 0.0 < length < 1.0)
  }
}

test "a stream only ever bends downward" (rig: Rig) {
  for flying in all(rig) {
    heights = flying.points.map(point => point.up)
    last = heights.size - 1
    for i in 2..last {
      expect heights[i] - heights[i - 1] <= heights[i - 1] - heights[i - 2]
    }

    // The last step is only part of a foot, to the nearest thousandth.
    straight_on = F64(heights[last - 1] - heights[last - 2]) * step_length(flying.points, last)
    expect F64(heights[last] - heights[last - 1]) <= straight_on + 1.0
  }
}

// Where one drop is once it has flown each distance, as feet out and feet up from the tip. It goes
// by time and not by distance, and shares no code with `fly`.
fn plain_flight(monitor: Monitor, gpm: Int, distances: [F64]) -> List<(F64, F64)> {
  (inches, tilt, tick) = (monitor.tip.inches, F64(monitor.elevation).to_radians(), 0.0005)
  launch = 0.4105 * F64(gpm) / (inches * inches)
  var out = 0.0, up = 0.0, flown = 0.0
  var out_speed = launch * tilt.cos(), up_speed = launch * tilt.sin()
  var places = List<(F64, F64)>()
  while places.size < distances.size {
    if flown >= distances[places.size] { places.push((out, up)) }
    speed = out_speed.hypot(up_speed)
    drag = speed / (85.0 * inches)
    out_speed -= drag * out_speed * tick
    up_speed -= (drag * up_speed + 32.17) * tick
    out += out_speed * tick
    up += up_speed * tick
    flown += speed * tick
  }

  places
}

// Steps of a foot cut the corner at the top of a weak lob, which costs a little over two feet.
test "each point is near where a plain flight from the reader's settings puts it" (rig: Rig) {
  flows = hydraulics.flows(rig)
  for flying in all(rig) {
    (monitor, gpm, outward, height) = match flying.jet.outlet {
      :bow => (rig.bow, flows.bow, 1.0, 14.0)
      :stern => (rig.stern, flows.stern, -1.0, 10.0)
    }

    swing = F64(monitor.swing).to_radians()
    last = flying.points.size - 1
    distances =
      List.filled_by(last, i => F64(i)) + [F64(last - 1) + step_length(flying.points, last)]
    for i, (out, up) in plain_flight(monitor, gpm, distances) {
      point = flying.points[i]
      ahead = feet(point.ahead) - outward * (24.0 + out * swing.cos())
      starboard = feet(point.starboard) - out * swing.sin()
      expect ahead.hypot(starboard).hypot(feet(point.up) - height - up) < 2.5
    }
  }
}
