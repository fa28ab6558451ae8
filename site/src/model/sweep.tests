import ./rig { Monitor, Tip }

// The drills have no throttle, so these are all the streams that the two in a wind can have.
test "a sweep finds just the swings that flying every aim does, with any tips and valves" {
  set_time_limit(10m)
  exercise = each(Drill.crosswind, Drill.into_the_wind)
  (outlet, tip, other_tip) =
    (each(Outlet.bow, Outlet.stern), Tip.all[each(0..7)], Tip.all.get(each(0..8)))
  other = if other_tip is some(fitted) {
    Monitor { tip: fitted }
  } else {
    Monitor { is_open: false }
  }

  var rig = Rig { bow: other, stern: other }, winners = List<Aim>()
  range = exercise.range()
  for swing in -135..=135 {
    for elevation in 0..=75 {
      rig.monitor(outlet) = Monitor { tip, swing, elevation }
      flying = stream.from_outlet(rig, outlet, range) else panic("it's open")
      if exercise.target().contains(flying.end()) {
        winners.push(Aim { outlet, swing, tilt: elevation })
      }
    }
  }

  // The coach counts on this when it speaks of the bow in place of the stern.
  expect outlet == :bow or winners.is_empty()

  found = hits(exercise, rig, outlet)
  expect found.all(aim => winners.has(aim))
  expect winners.all(winner => found.count(aim => aim.swing == winner.swing) == 1)
}

expect hits(:crosswind, Rig {}, :stern).is_empty()
