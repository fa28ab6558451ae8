// What tilting or swinging a monitor can do about a miss. What the page calls comes first, then
// its helpers, and last the spec functions that the claims use.
import ./aiming
import ./drill { Drill }
import ./rig { Aim, Outlet, Rig, Swing, Tilt, max_swing, max_tilt, min_tilt }
import ./stream
import ./sweep

pub type Advice =
  | tilt_up
  | tilt_down
  | swing_to_port
  | swing_to_starboard
  | too_far_to_swing
  | only_if_alone
  | no_aim

// A lead is an aim that's worth trying. Leads take hundreds of flights to find, but don't depend on
// where either monitor points, so a caller can keep them until a tip or a valve changes.
export fn leads_for(exercise: Drill, rig: Rig) -> List<Aim> {
  Outlet.all.flat_map(outlet => {
    as_set = sweep.aims_that_hit(exercise, rig, outlet)
    is_sharing = rig.monitor(outlet.other()).is_open
    if as_set.is_empty() and is_sharing {
      sweep.aims_that_hit(exercise, rig.with_shut(outlet.other()), outlet)
    } else {
      as_set
    }
  })
}

// No lead is taken on trust. Each is flown again, with the rig as it's set.
export fn for_miss(exercise: Drill, rig: Rig, outlet: Outlet, leads: [Aim]) -> Advice {
  spec now = rig.monitor(outlet)
  spec has_every_lead = loses_no_swing(leads, exercise, rig, outlet)

  // Whoever tilts the way that it says comes to a hit.
  claim if result == :tilt_up {
    any tilt in now.tilt + 1..=max_tilt { is_hit(exercise, rig, outlet, tilt) }
  }

  claim if result == :tilt_down and not is_hit(exercise, rig, outlet, now.tilt) {
    any tilt in min_tilt..now.tilt { is_hit(exercise, rig, outlet, tilt) }
  }

  // It says to tilt just when some tilt hits, and then toward the nearest one.
  claim (result is :tilt_up | :tilt_down) == can_hit(exercise, rig, outlet)
  claim every best in min_tilt..=max_tilt {
    if is_nearest_tilt(exercise, rig, outlet, best) { (result == :tilt_up) == (best > now.tilt) }
  }

  // Whatever the leads are, whoever swings the way that it says comes to a swing that can hit, and
  // the other valve is blamed only if shutting it would help.
  claim if result == :swing_to_port {
    any swing in -max_swing..now.swing { can_hit_from(exercise, rig, outlet, swing) }
  }

  claim if result == :swing_to_starboard {
    any swing in now.swing + 1..=max_swing { can_hit_from(exercise, rig, outlet, swing) }
  }

  claim if result == :only_if_alone {
    rig.monitor(outlet.other()).is_open
      and has_an_aim(exercise, rig.with_shut(outlet.other()), outlet)
  }

  // If the leads lose no swing, that's the way to the nearest, and it gives up only if no aim hits.
  claim if has_every_lead and not can_hit(exercise, rig, outlet) {
    every best in -max_swing..=max_swing {
      if is_nearest_swing(exercise, rig, outlet, best) {
        result == if best < now.swing { Advice.swing_to_port } else { Advice.swing_to_starboard }
      }
    }
  }

  claim if has_every_lead and result is :only_if_alone | :no_aim {
    not has_an_aim(exercise, rig, outlet)
  }

  claim if result == :no_aim
      and loses_no_swing(leads, exercise, rig.with_shut(outlet.other()), outlet) {
    not has_an_aim(exercise, rig.with_shut(outlet.other()), outlet)
  }

  // That's only ever said of a wide stream.
  claim result != :too_far_to_swing

  monitor = rig.monitor(outlet)
  if nearest_tilt(exercise, rig, outlet) is some(tilt) {
    return if tilt > monitor.tilt { :tilt_up } else { :tilt_down }
  }

  if nearest_swing(exercise, rig, outlet, leads) is some(swing) {
    return if swing > monitor.swing { :swing_to_starboard } else { :swing_to_port }
  }

  if not rig.monitor(outlet.other()).is_open { return :no_aim }
  if nearest_swing(exercise, rig.with_shut(outlet.other()), outlet, leads) is none {
    :no_aim
  } else {
    :only_if_alone
  }
}

// A wide stream is only sent toward the target, whether or not its tip could get there.
pub fn for_wide(exercise: Drill, rig: Rig, outlet: Outlet) -> Advice {
  bearing = aiming.bearing_of(outlet, exercise.target().center())
  if bearing.abs() > max_swing { return :too_far_to_swing }
  if bearing < rig.monitor(outlet).swing { :swing_to_port } else { :swing_to_starboard }
}

// This runs at each move of a drag, so it works outward from the tilt that's set, and stops early.
fn nearest_tilt(exercise: Drill, rig: Rig, outlet: Outlet) -> Tilt? {
  claim (result is none) == not can_hit(exercise, rig, outlet)
  claim if result is some(best) { is_nearest_tilt(exercise, rig, outlet, best) }

  (swing, now) = (rig.monitor(outlet).swing, rig.monitor(outlet).tilt)
  for degrees in 0..=max_tilt {
    // No nearer tilt hits.
    invariant every tilt in now - degrees + 1..now + degrees {
      not is_hit(exercise, rig, outlet, tilt)
    }

    (lower, higher) = (now - degrees, now + degrees)
    if lower >= min_tilt and would_hit(exercise, rig, Aim { outlet, swing, tilt: lower }) {
      prove is_hit(exercise, rig, outlet, lower)
      return lower
    }

    if higher <= max_tilt and would_hit(exercise, rig, Aim { outlet, swing, tilt: higher }) {
      prove is_hit(exercise, rig, outlet, higher)
      return higher
    }
  }

  none
}

// Of the leads that do hit, the swing that's nearest to the one that's set, and to port on a tie.
fn nearest_swing(exercise: Drill, rig: Rig, outlet: Outlet, leads: [Aim]) -> Swing? {
  claim if result is some(best) { can_hit_from(exercise, rig, outlet, best) }
  claim if loses_no_swing(leads, exercise, rig, outlet) {
    if result is some(best) {
      is_nearest_swing(exercise, rig, outlet, best)
    } else {
      not has_an_aim(exercise, rig, outlet)
    }
  }

  now = rig.monitor(outlet).swing
  var nearest: Swing? = none
  for tried, lead in leads {
    invariant if nearest is some(best) { can_hit_from(exercise, rig, outlet, best) }

    // No lead that has been tried, and that hits, is nearer.
    invariant every other in leads[..tried] {
      if is_good_lead(other, exercise, rig, outlet) {
        nearest is some(best)
          and ((best - now).abs(), best) <= ((other.swing - now).abs(), other.swing)
      }
    }

    if lead.outlet != outlet { continue }
    if nearest is some(best)
        and ((best - now).abs(), best) <= ((lead.swing - now).abs(), lead.swing) {
      continue
    }

    if would_hit(exercise, rig, lead) {
      prove is_hit_from(exercise, rig, outlet, lead.swing, lead.tilt)
      nearest = lead.swing
    }
  }

  nearest
}

// Whether an outlet's stream would hit with another aim, and all else as it's set.
fn would_hit(exercise: Drill, rig: Rig, aim: Aim) -> Bool {
  // It goes by the streams that would be drawn, as a drill does. The bow's comes first.
  claim if stream.all(rig.aimed(aim), exercise.range()) returns streams {
    own = if aim.outlet == :bow { 0 } else { streams.size - 1 }
    result == (rig.monitor(aim.outlet).is_open and exercise.target().contains(streams[own].end()))
  }

  stream.from_outlet(rig.aimed(aim), aim.outlet, exercise.range())?.landing == :target
}

spec fn is_hit_from(exercise: Drill, rig: Rig, outlet: Outlet, swing: Int, tilt: Int) -> Bool {
  opaque
  -max_swing <= swing <= max_swing
    and min_tilt <= tilt <= max_tilt
    and would_hit(exercise, rig, Aim { outlet, swing, tilt }) returns _
    and would_hit(exercise, rig, Aim { outlet, swing, tilt })
}

spec fn can_hit_from(exercise: Drill, rig: Rig, outlet: Outlet, swing: Int) -> Bool {
  opaque
  any tilt in min_tilt..=max_tilt { is_hit_from(exercise, rig, outlet, swing, tilt) }
}

// This and `can_hit` keep the swing as it's set.
spec fn is_hit(exercise: Drill, rig: Rig, outlet: Outlet, tilt: Int) -> Bool {
  is_hit_from(exercise, rig, outlet, rig.monitor(outlet).swing, tilt)
}

spec fn can_hit(exercise: Drill, rig: Rig, outlet: Outlet) -> Bool {
  any tilt in min_tilt..=max_tilt { is_hit(exercise, rig, outlet, tilt) }
}

spec fn has_an_aim(exercise: Drill, rig: Rig, outlet: Outlet) -> Bool {
  any swing in -max_swing..=max_swing { can_hit_from(exercise, rig, outlet, swing) }
}

// No other tilt that hits is nearer to the one that's set, or is as near and lower.
spec fn is_nearest_tilt(exercise: Drill, rig: Rig, outlet: Outlet, best: Int) -> Bool {
  now = rig.monitor(outlet).tilt
  is_hit(exercise, rig, outlet, best) and every tilt in min_tilt..=max_tilt {
    if is_hit(exercise, rig, outlet, tilt) {
      ((best - now).abs(), best) <= ((tilt - now).abs(), tilt)
    }
  }
}

// No other swing that can hit is nearer to the one that's set, or is as near and farther to port.
spec fn is_nearest_swing(exercise: Drill, rig: Rig, outlet: Outlet, best: Int) -> Bool {
  now = rig.monitor(outlet).swing
  can_hit_from(exercise, rig, outlet, best) and every swing in -max_swing..=max_swing {
    if can_hit_from(exercise, rig, outlet, swing) {
      ((best - now).abs(), best) <= ((swing - now).abs(), swing)
    }
  }
}

spec fn is_good_lead(lead: Aim, exercise: Drill, rig: Rig, outlet: Outlet) -> Bool {
  lead.outlet == outlet and is_hit_from(exercise, rig, outlet, lead.swing, lead.tilt)
}

// Each swing that can hit has a lead that does. That a sweep gives such leads is tested, not
// proved.
spec fn loses_no_swing(leads: [Aim], exercise: Drill, rig: Rig, outlet: Outlet) -> Bool {
  every swing in -max_swing..=max_swing {
    if can_hit_from(exercise, rig, outlet, swing) {
      any lead in leads {
        lead.swing == swing and is_good_lead(lead, exercise, rig, outlet)
      }
    }
  }
}
