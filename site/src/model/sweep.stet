// Looks for the swings from which a monitor can hit a drill's target. Flying all 20,596 aims would
// stall the page, so a stream that passes far from the target rules out the aims around its own.
import ./drill { Drill }
import ./rig { Aim, Outlet, Rig, max_swing, max_tilt, min_tilt }
import ./space { feet }
import ./stream { Range }

// A degree of swing or tilt brings a stream no nearer to the target than this. The drills' longest
// streams need 4.2, and sweep.tests flies every aim to show that no swing is lost.
const feet_per_degree = 5.0

// One aim that hits for each swing that has any.
pub fn aims_that_hit(exercise: Drill, rig: Rig, outlet: Outlet) -> List<Aim> {
  var found = List<Aim>()
  if rig.monitor(outlet).is_open {
    low = Aim { outlet, swing: -max_swing, tilt: min_tilt }
    search(edit found, exercise, rig, low, Aim { outlet, swing: max_swing, tilt: max_tilt })
  }

  found
}

// Adds those in the patch of aims that has these two corners.
fn search(edit found: List<Aim>, exercise: Drill, rig: Rig, low: Aim, high: Aim) {
  (swings, tilts) = (high.swing - low.swing, high.tilt - low.tilt)
  if found.count(hit => low.swing <= hit.swing <= high.swing) > swings { return }
  if low == high {
    flying = stream.from_outlet(rig.aimed(low), low.outlet, exercise.range())
    if flying?.landing == :target { found.push(low) }
    return
  }

  middle = Aim { ..low, swing: low.swing + swings / 2, tilt: low.tilt + tilts / 2 }
  degrees = F64(high.swing - middle.swing).hypot(F64(high.tilt - middle.tilt))
  if clearance(exercise, rig, middle) > degrees * feet_per_degree { return }
  if swings >= tilts {
    search(edit found, exercise, rig, low, Aim { ..high, swing: middle.swing })
    search(edit found, exercise, rig, Aim { ..low, swing: middle.swing + 1 }, high)
  } else {
    search(edit found, exercise, rig, low, Aim { ..high, tilt: middle.tilt })
    search(edit found, exercise, rig, Aim { ..low, tilt: middle.tilt + 1 }, high)
  }
}

// By how many feet a stream passes the target. Nothing's in its way, since the pier may stop one
// stream and not the next.
fn clearance(exercise: Drill, rig: Rig, aim: Aim) -> F64 {
  (target, open_water) = (exercise.target(), Range { wind: exercise.wind() })
  flying = stream.from_outlet(rig.aimed(aim), aim.outlet, open_water) else panic("it's open")
  feet(flying.points.map(point => target.gap_to(point)).min() else panic("a stream has points"))
}
