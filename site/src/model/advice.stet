// What tilting a monitor can do about a miss, and in a wind, what swinging it can.
import ./drill { Drill }
import ./rig { Elevation, Outlet, Rig, Swing, max_elevation, max_swing, min_elevation }
import ./stream
import ./sweep { Aim }

pub type Advice = tilt_up | tilt_down | only_if_alone | no_tilt

// Whether an outlet's stream would hit at another tilt, with all else as it's set.
fn hits(exercise: Drill, rig: Rig, outlet: Outlet, tilt: Elevation) -> Bool {
  // It goes by the streams that would be drawn, as a drill does. The bow's comes first.
  claim if stream.all(tilted(rig, outlet, tilt), exercise.range()) returns streams {
    own = if outlet == :bow { 0 } else { streams.size - 1 }
    result == (rig.monitor(outlet).is_open and exercise.target().contains(streams[own].end()))
  }

  stream.from_outlet(tilted(rig, outlet, tilt), outlet, exercise.range())?.landing == :target
}

spec fn is_hit(exercise: Drill, rig: Rig, outlet: Outlet, tilt: Int) -> Bool {
  opaque
  min_elevation <= tilt <= max_elevation
    and hits(exercise, rig, outlet, tilt) returns _
    and hits(exercise, rig, outlet, tilt)
}

spec fn can_hit(exercise: Drill, rig: Rig, outlet: Outlet) -> Bool {
  any tilt in min_elevation..=max_elevation { is_hit(exercise, rig, outlet, tilt) }
}

// No other tilt that hits is nearer to the one that's set, or is as near and lower.
spec fn is_nearest_hit(exercise: Drill, rig: Rig, outlet: Outlet, best: Int) -> Bool {
  now = rig.monitor(outlet).elevation
  is_hit(exercise, rig, outlet, best) and every tilt in min_elevation..=max_elevation {
    if is_hit(exercise, rig, outlet, tilt) {
      ((best - now).abs(), best) <= ((tilt - now).abs(), tilt)
    }
  }
}

export fn for_miss(exercise: Drill, rig: Rig, outlet: Outlet) -> Advice {
  spec now = rig.monitor(outlet).elevation

  // Whoever tilts the way that it says comes to a hit.
  claim if result == :tilt_up {
    any tilt in now + 1..=max_elevation { is_hit(exercise, rig, outlet, tilt) }
  }

  claim if result == :tilt_down and not is_hit(exercise, rig, outlet, now) {
    any tilt in min_elevation..now { is_hit(exercise, rig, outlet, tilt) }
  }

  // That's the way to the nearest one.
  claim every best in min_elevation..=max_elevation {
    if is_nearest_hit(exercise, rig, outlet, best) { (result == :tilt_up) == (best > now) }
  }

  // It gives up just when no tilt hits, and blames the other valve just when that's the cause.
  claim (result is :tilt_up | :tilt_down) == can_hit(exercise, rig, outlet)
  claim (result == :only_if_alone)
    == (not can_hit(exercise, rig, outlet) and can_hit(exercise, alone(rig, outlet), outlet))

  if nearest_hit(exercise, rig, outlet) is some(tilt) {
    return if tilt > rig.monitor(outlet).elevation { :tilt_up } else { :tilt_down }
  }

  if not rig.monitor(outlet.other()).is_open { return :no_tilt }
  if nearest_hit(exercise, alone(rig, outlet), outlet) is none { :no_tilt } else { :only_if_alone }
}

// This runs at each move of a drag, so it works outward from the tilt that's set, and stops early.
fn nearest_hit(exercise: Drill, rig: Rig, outlet: Outlet) -> Elevation? {
  claim (result is none) == not can_hit(exercise, rig, outlet)
  claim if result is some(best) { is_nearest_hit(exercise, rig, outlet, best) }

  now = rig.monitor(outlet).elevation
  for degrees in 0..=max_elevation {
    // No nearer tilt hits.
    invariant every tilt in now - degrees + 1..now + degrees {
      not is_hit(exercise, rig, outlet, tilt)
    }

    (lower, higher) = (now - degrees, now + degrees)
    if lower >= min_elevation and hits(exercise, rig, outlet, lower) {
      prove is_hit(exercise, rig, outlet, lower)
      return lower
    }

    if higher <= max_elevation and hits(exercise, rig, outlet, higher) {
      prove is_hit(exercise, rig, outlet, higher)
      return higher
    }
  }

  none
}

pub type WindAdvice = tilt_up | tilt_down | swing_to_port | swing_to_starboard | only_if_alone | no_aim

// The aims that are worth trying in a wind. They take hundreds of flights to find, but don't depend
// on where either monitor points, so a caller can keep them until a tip or a valve changes.
export fn leads_for(exercise: Drill, rig: Rig) -> List<Aim> {
  if exercise.wind().is_still() { return [] }
  Outlet.all.flat_map(outlet => {
    as_set = sweep.hits(exercise, rig, outlet)
    is_sharing = rig.monitor(outlet.other()).is_open
    if as_set.is_empty() and is_sharing { sweep.hits(exercise, alone(rig, outlet), outlet) } else { as_set }
  })
}

// No lead is taken on trust. Each is flown again, with the rig as it's set.
export fn for_miss_in_wind(exercise: Drill, rig: Rig, outlet: Outlet, leads: [Aim]) -> WindAdvice {
  monitor = rig.monitor(outlet)
  if nearest_hit(exercise, rig, outlet) is some(tilt) {
    return if tilt > monitor.elevation { :tilt_up } else { :tilt_down }
  }

  if nearest_swing(exercise, rig, outlet, leads) is some(swing) {
    return if swing > monitor.swing { :swing_to_starboard } else { :swing_to_port }
  }

  if nearest_swing(exercise, alone(rig, outlet), outlet, leads) is none { :no_aim } else { :only_if_alone }
}

// Of the leads that do hit, the swing that's nearest to the one that's set, and to port on a tie.
fn nearest_swing(exercise: Drill, rig: Rig, outlet: Outlet, leads: [Aim]) -> Swing? {
  now = rig.monitor(outlet).swing
  leads
    .filter(lead => lead.outlet == outlet and hits(exercise, swung(rig, outlet, lead.swing), outlet, lead.tilt))
    .min_by(lead => ((lead.swing - now).abs(), lead.swing))?.swing
}

fn swung(take rig: Rig, outlet: Outlet, swing: Swing) -> Rig {
  rig.monitor(outlet).swing = swing
  rig
}

fn tilted(take rig: Rig, outlet: Outlet, tilt: Elevation) -> Rig {
  rig.monitor(outlet).elevation = tilt
  rig
}

fn alone(take rig: Rig, outlet: Outlet) -> Rig {
  rig.monitor(outlet.other()).is_open = false
  rig
}
