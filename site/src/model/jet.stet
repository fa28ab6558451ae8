// The water at the moment that it leaves a tip.
import ./hydraulics
import ./rig { Monitor, Outlet, Rig, Tip }
import ./space { Point, foot }

// A step of about a foot.
pub type Direction = Point
  where -foot <= it.ahead <= foot and -foot <= it.starboard <= foot and -foot <= it.up <= foot

pub type Pounds = Int where 1 <= it <= 10_000

pub data Jet {
  outlet: Outlet,
  tip: Tip,
  direction: Direction,
  feet_per_second: F64,
  reaction: Pounds,
}

pub fn from_outlet(rig: Rig, outlet: Outlet) -> Jet? {
  claim (result is none) == not rig.monitor(outlet).is_open

  monitor = rig.monitor(outlet)
  psi = hydraulics.exact_psi((try hydraulics.gauges(rig, outlet)).tip)

  // These are Bernoulli's speed and the fire service's formula for nozzle reaction.
  feet_per_second = 12.19 * psi.sqrt()
  pounds = 1.57 * monitor.tip.inches * monitor.tip.inches * psi
  reaction = pounds.round().to_int_clamped(1, 10_000)
  Jet { outlet, tip: monitor.tip, direction: direction(monitor, outlet), feet_per_second, reaction }
}

pub fn direction(monitor: Monitor, outlet: Outlet) -> Direction {
  (swing, elevation) = (F64(monitor.swing).to_radians(), F64(monitor.elevation).to_radians())
  outward = F64(outlet.feet_ahead.sign())
  Point {
    ahead: part_of_foot(outward * swing.cos() * elevation.cos()),
    starboard: part_of_foot(swing.sin() * elevation.cos()),
    up: part_of_foot(elevation.sin()),
  }
}

fn part_of_foot(fraction: F64) -> Int { (fraction * F64(foot)).round().to_int_clamped(-foot, foot) }

pub fn origin(outlet: Outlet) -> Point {
  Point { ahead: outlet.feet_ahead * foot, up: outlet.feet_up * foot }
}

expect direction(Monitor {}, :bow) == Point { ahead: 866, up: 500 }
expect direction(Monitor {}, :stern) == Point { ahead: -866, up: 500 }
expect direction(Monitor { swing: 90 }, :stern) == Point { starboard: 866, up: 500 }

expect direction(Monitor { swing: -120, elevation: 0 }, :bow)
  == Point { ahead: -500, starboard: -866 }
