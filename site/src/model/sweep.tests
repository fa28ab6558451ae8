import ./aiming
import ./rig { Monitor, Tip }

// The drills have no throttle, so these are all the streams that they can have.
test "a sweep finds just the swings that flying every aim does, with any tips and valves" {
  set_time_limit(10m)
  exercise = Drill.all[each(0..7)]
  (outlet, tip, other_tip) =
    (each(Outlet.bow, Outlet.stern), Tip.all[each(0..7)], Tip.all.get(each(0..8)))
  other = if other_tip is some(fitted) {
    Monitor { tip: fitted }
  } else {
    Monitor { is_open: false }
  }

  var rig = Rig { bow: other, stern: other }, winners = List<Aim>()
  (range, target) = (exercise.range(), exercise.target())

  // In still air a stream keeps its bearing, and no target spans 8° to either side of its center.
  in_line = aiming.bearing_of(outlet, target.center())
  for swing in -135..=135 {
    if range.wind.is_still() and (swing - in_line).abs() > 12 { continue }
    for tilt in 0..=75 {
      rig.monitor(outlet) = Monitor { tip, swing, tilt }
      flying = stream.from_outlet(rig, outlet, range) else panic("it's open")
      if target.contains(flying.end()) { winners.push(Aim { outlet, swing, tilt }) }
    }
  }

  expect not range.wind.is_still() or winners.all(aim => (aim.swing - in_line).abs() <= 8)

  // The coach counts on this when it speaks of the bow in place of the stern, and when it says that
  // the stern can't swing that far.
  expect outlet == :bow or exercise == :hold_steady or winners.is_empty()

  found = aims_that_hit(exercise, rig, outlet)
  expect found.all(aim => winners.has(aim))
  expect winners.all(winner => found.count(aim => aim.swing == winner.swing) == 1)
}

expect aims_that_hit(:crosswind, Rig {}, :stern).is_empty()
