import ./hydraulics
import ./rig { Monitor, Outlet, Tip }
import ./wind { Quarter }

fn from_bow(bow: Monitor, range: Range = Range {}) -> Stream {
  fly(jet.from_outlet(Rig { bow }, :bow) else panic("the bow is open"), range)
}

// The expected figures come from a separate program, which took steps of 0.1 ms.
test "reach rises with the bore up to two inches, and then falls" {
  index = each(0..7)
  expected = [150.8, 190.9, 209.6, 203.2, 176.5, 141.6, 108.6][index]
  expect F64(from_bow(Monitor { tip: Tip.all[index] }).reach()).is_near(expected, 1.0)
}

const shed = Block { aft: 220, fore: 240, port: -5, starboard: 5, bottom: 0, top: 12 }

test "a stream that's short, wide or long is a miss" {
  range = Range { target: shed }
  expect from_bow(Monitor {}, range).landing == :target
  expect from_bow(Monitor { tip: :four }, range).landing == :water
  expect from_bow(Monitor { swing: 2 }, range).landing == :water
  expect from_bow(Monitor {}, Range { target: Block { ..shed, aft: 100, fore: 120 } }).landing
    == :water
}

test "a wall stops a stream that would have hit" {
  wall = Block { ..shed, aft: 100, fore: 102, top: 80 }
  stopped = from_bow(Monitor {}, Range { target: shed, obstacles: [wall] })
  expect stopped.landing == :obstacle and stopped.end().ahead == 100 * foot
}

fn step_length(points: [Point], i: Int) -> F64 {
  (from, to) = (points[i - 1], points[i])
  feet(to.ahead - from.ahead)
    .hypot(feet(to.starboard - from.starboard))
    .hypot(feet(to.up - from.up))
}

test "every stream comes down, in steps of a foot" (rig: Rig, outlet: Outlet) {
  points = fly(jet.from_outlet(rig, outlet) else return, Range {}).points
  expect points.size < 400 and points[points.size - 1].up == 0
  for i in 1..points.size {
    length = step_length(points, i)
    expect length.is_near(1.0, 0.002) or (i == points.size - 1 and 0.0 < length < 1.0)
  }
}

test "a stream only ever bends downward" (rig: Rig) {
  for flying in all(rig) {
    heights = flying.points.map(point => point.up)
    last = heights.size - 1
    for i in 2..last {
      expect heights[i] - heights[i - 1] <= heights[i - 1] - heights[i - 2]
    }

    // The last step is only part of a foot, to the nearest thousandth.
    straight_on = F64(heights[last - 1] - heights[last - 2]) * step_length(flying.points, last)
    expect F64(heights[last] - heights[last - 1]) <= straight_on + 1.0
  }
}

// Where one drop is once it has flown each distance, as feet out and feet up from the tip. It goes
// by time and not by distance, and shares no code with `fly`.
fn plain_flight(monitor: Monitor, gpm: Int, distances: [F64]) -> List<(F64, F64)> {
  (inches, tilt, tick) = (monitor.tip.inches, F64(monitor.tilt).to_radians(), 0.0005)
  launch = 0.4105 * F64(gpm) / (inches * inches)
  var out = 0.0, up = 0.0, flown = 0.0
  var out_speed = launch * tilt.cos(), up_speed = launch * tilt.sin()
  var places = List<(F64, F64)>()
  while places.size < distances.size {
    if flown >= distances[places.size] { places.push((out, up)) }
    speed = out_speed.hypot(up_speed)
    drag = speed / (85.0 * inches)
    out_speed -= drag * out_speed * tick
    up_speed -= (drag * up_speed + 32.17) * tick
    out += out_speed * tick
    up += up_speed * tick
    flown += speed * tick
  }

  places
}

// Steps of a foot cut the corner at the top of a weak lob, which costs a little over two feet.
test "each point is near where a plain flight from the reader's settings puts it" (rig: Rig) {
  flows = hydraulics.flows(rig)
  for flying in all(rig) {
    (monitor, gpm, outward, height) = match flying.jet.outlet {
      :bow => (rig.bow, flows.bow, 1.0, 14.0)
      :stern => (rig.stern, flows.stern, -1.0, 10.0)
    }

    swing = F64(monitor.swing).to_radians()
    last = flying.points.size - 1
    distances =
      List.filled_by(last, i => F64(i)) + [F64(last - 1) + step_length(flying.points, last)]
    for i, (out, up) in plain_flight(monitor, gpm, distances) {
      point = flying.points[i]
      ahead = feet(point.ahead) - outward * (24.0 + out * swing.cos())
      starboard = feet(point.starboard) - out * swing.sin()
      expect ahead.hypot(starboard).hypot(feet(point.up) - height - up) < 2.5
    }
  }
}

// A wind's velocity in feet a second, ahead and to starboard.
fn plain_wind(blowing: Wind) -> (F64, F64) {
  speed = 1.688 * F64(blowing.knots)
  match blowing.from {
    :ahead => (-speed, 0.0)
    :astern => (speed, 0.0)
    :port => (0.0, speed)
    :starboard => (0.0, -speed)
  }
}

// Where one drop is every half a millisecond, until it meets the sea. It goes by the boat's axes
// and not the barrel's, and shares no code with `fly`.
fn plain_flight_in(blowing: Wind, rig: Rig, outlet: Outlet) -> List<(F64, F64, F64)> {
  (monitor, tick, (wind_x, wind_y)) = (rig.monitor(outlet), 0.0005, plain_wind(blowing))
  (swing, tilt) = (F64(monitor.swing).to_radians(), F64(monitor.tilt).to_radians())
  (outward, height) = if outlet == :bow { (1.0, 14.0) } else { (-1.0, 10.0) }
  inches = monitor.tip.inches
  launch = 0.4105 * F64(hydraulics.flows(rig).through(outlet)) / (inches * inches)
  var x = 24.0 * outward, y = 0.0, z = height
  var x_speed = launch * tilt.cos() * swing.cos() * outward
  var y_speed = launch * tilt.cos() * swing.sin(), z_speed = launch * tilt.sin()
  var places = List<(F64, F64, F64)>()
  while z > 0.0 {
    places.push((x, y, z))
    drag = (x_speed - wind_x).hypot(y_speed - wind_y).hypot(z_speed) / (85.0 * inches)
    x_speed -= drag * (x_speed - wind_x) * tick
    y_speed -= drag * (y_speed - wind_y) * tick
    z_speed -= (drag * z_speed + 32.17) * tick
    (x, y, z) = (x + x_speed * tick, y + y_speed * tick, z + z_speed * tick)
  }

  places
}

fn feet_between(point: Point, place: (F64, F64, F64)) -> F64 {
  (feet(point.ahead) - place.0)
    .hypot(feet(point.starboard) - place.1)
    .hypot(feet(point.up) - place.2)
}

fn expect_plain_flight(blowing: Wind, rig: Rig) {
  for flying in all(rig, Range { wind: blowing }) {
    places = plain_flight_in(blowing, rig, flying.jet.outlet)
    expect feet_between(flying.end(), places[places.size - 1]) < 1.5

    // The drop passes each point in turn.
    var passed = 0
    for point in flying.points {
      passed += places[passed..].find_where(place => feet_between(point, place) < 2.5)
        else panic("the drop never comes near")
    }
  }
}

test "in any wind, a stream follows a plain flight, and comes down where that does" (
  blowing: Wind,
  rig: Rig,
) {
  expect_plain_flight(blowing, rig)
}

test "a lob that a head wind brings to a standstill follows a plain flight too" {
  set_time_limit(120s)
  (tip, knots) = (Tip.all[each(0..7)], each(10, 16, 25))
  for tilt in 50..=75 {
    expect_plain_flight(Wind { knots, from: :ahead }, Rig { bow: Monitor { tip, tilt } })
  }
}

test "in any wind, a stream comes down, in steps of a foot or less" (blowing: Wind, rig: Rig) {
  for flying in all(rig, Range { wind: blowing }) {
    expect flying.points.size < 500 and flying.end().up == 0
    for i in 1..flying.points.size { expect step_length(flying.points, i) < 1.002 }
  }
}

test "a wind of no knots is still air, whichever way it's from" (from: Quarter, rig: Rig) {
  expect all(rig, Range { wind: Wind { knots: 0, from } }).map(flying => flying.points)
    == all(rig).map(flying => flying.points)
}

fn expect_downwind(blowing: Wind, rig: Rig) {
  (still, (wind_x, wind_y)) = (all(rig), plain_wind(blowing))
  for i, blown in all(rig, Range { wind: blowing }) {
    (from, to) = (still[i].end(), blown.end())
    carried = F64(to.ahead - from.ahead) * wind_x + F64(to.starboard - from.starboard) * wind_y
    expect carried > 0.0 or blowing.knots == 0
  }
}

test "no stream comes down upwind of where it would in still air" (blowing: Wind, rig: Rig) {
  expect_downwind(blowing, rig)
}

// One knot moves the weakest stream by less than an inch, so rounding could undo it.
test "even the faintest wind carries the shortest streams downwind" {
  set_time_limit(120s)
  (from, throttle, tilt) = (Quarter.all[each(0..4)], each(50, 100), each(0, 1, 75))
  for swing in -135..=135 {
    wide = Monitor { tip: :four, swing, tilt }
    for knots in 1..=3 {
      expect_downwind(Wind { knots, from }, Rig { throttle, bow: wide, stern: wide })
    }
  }
}

test "reach is measured along the barrel's bearing" {
  abeam = Monitor { swing: 90 }
  expect from_bow(abeam).reach() == 210
  expect from_bow(abeam, Range { wind: Wind { knots: 15, from: :ahead } }).reach() == 208
  expect from_bow(abeam, Range { wind: Wind { knots: 20, from: :starboard } }).reach() == 122
}
