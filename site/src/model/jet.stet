// The water at the moment that it leaves a tip.
import ./angle { Ratio, cosine, one, sine }
import ./hydraulics
import ./rig { Monitor, Outlet, Rig, Tip }
import ./space { Point, foot }

// A step of about a foot.
pub type Direction = Point
  where -foot <= it.ahead <= foot and -foot <= it.starboard <= foot and -foot <= it.up <= foot

pub type Pounds = Int where 1 <= it <= 10_000

pub data Jet {
  outlet: Outlet,
  tip: Tip,
  direction: Direction,
  feet_per_second: F64,
  reaction: Pounds,
}

pub fn from_outlet(rig: Rig, outlet: Outlet) -> Jet? {
  claim (result is none) == not rig.monitor(outlet).is_open
  claim if result is some(found) {
    found.outlet == outlet and is_aimed_as(found.direction, rig.monitor(outlet), outlet)
  }

  monitor = rig.monitor(outlet)
  psi = hydraulics.exact_psi((try hydraulics.gauges(rig, outlet)).tip)

  // These are Bernoulli's speed and the fire service's formula for nozzle reaction.
  feet_per_second = 12.19 * psi.sqrt()
  pounds = 1.57 * monitor.tip.inches * monitor.tip.inches * psi
  reaction = pounds.round().to_int_clamped(1, 10_000)
  Jet { outlet, tip: monitor.tip, direction: direction(monitor, outlet), feet_per_second, reaction }
}

// A step goes to the side and the end that a monitor is swung to, and rises just if it's tilted.
// Each of its parts is also what the two angles give, to the nearest thousandth of a foot.
pub spec fn is_aimed_as(step: Point, monitor: Monitor, outlet: Outlet) -> Bool {
  (swing, tilt) = (monitor.swing, monitor.tilt)
  outward = if outlet == :bow { step.ahead } else { -step.ahead }
  has_sign_of(step.starboard, swing)
    and has_sign_of(outward, 90 - swing.abs())
    and has_sign_of(step.up, tilt)
    and is_nearest(outward, foot * cosine(swing) * cosine(tilt), one * one)
    and is_nearest(step.starboard, foot * sine(swing) * cosine(tilt), one * one)
    and is_nearest(step.up, foot * sine(tilt), one)
}

spec fn has_sign_of(a: Int, b: Int) -> Bool { (a < 0) == (b < 0) and (a > 0) == (b > 0) }

spec fn is_nearest(whole: Int, numerator: Int, denominator: Int) -> Bool {
  -denominator <= 2 * (whole * denominator - numerator) <= denominator
}

pub fn direction(monitor: Monitor, outlet: Outlet) -> Direction {
  claim is_aimed_as(result, monitor, outlet)

  level = cosine(monitor.tilt)
  Point {
    ahead: outlet.feet_ahead.sign() * part_of_foot(cosine(monitor.swing), level),
    starboard: part_of_foot(sine(monitor.swing), level),
    up: part_of_foot(sine(monitor.tilt), one),
  }
}

fn part_of_foot(a: Ratio, b: Ratio) -> Int {
  thousandth = one * one / foot
  (a * b + thousandth / 2).floor_div(thousandth)
}

pub fn origin(outlet: Outlet) -> Point {
  Point { ahead: outlet.feet_ahead * foot, up: outlet.feet_up * foot }
}

expect direction(Monitor {}, :bow) == Point { ahead: 866, up: 500 }
expect direction(Monitor {}, :stern) == Point { ahead: -866, up: 500 }
expect direction(Monitor { swing: 90 }, :stern) == Point { starboard: 866, up: 500 }

expect direction(Monitor { swing: -120, tilt: 0 }, :bow) == Point { ahead: -500, starboard: -866 }

test "a protractor reads back every swing and tilt" {
  (outlet, outward) = each((Outlet.bow, 1), (Outlet.stern, -1))
  for swing in -135..=135 {
    for tilt in 0..=75 {
      way = direction(Monitor { swing, tilt }, outlet)
      (along, across, up) = (F64(way.ahead * outward), F64(way.starboard), F64(way.up))
      expect across.atan2(along).to_degrees().is_near(F64(swing), 0.2)
      expect up.atan2(along.hypot(across)).to_degrees().is_near(F64(tilt), 0.05)
    }
  }
}
