import ../model/aiming
import ../model/rig { Monitor, Outlet, Rig, Tip }
import ./perspective { at }

// The camera sees a target's top, its aft end and its starboard side, so its outline has six
// corners.
fn is_drawn_within(point: Point, target: Block) -> Bool {
  Block { aft, fore, port, starboard, bottom, top } = target
  outline = [
    (aft, port, top), (fore, port, top), (fore, starboard, top),
    (fore, starboard, bottom), (aft, starboard, bottom), (aft, port, bottom),
  ].map(((ahead, across, up)) => project(at(F64(ahead), F64(across), F64(up))) - project(point))

  for i, from in outline {
    to = outline[(i + 1) % outline.size]
    if from.x * to.y - from.y * to.x < -1e-6 { return false }
  }

  true
}

test "a stream is seen to end on the target just when it's a hit" {
  set_time_limit(120s)
  (exercise, outlet) = (Drill.all[each(0..7)], each(Outlet.bow, Outlet.stern))
  target = exercise.target()
  toward = aiming.swing_toward(outlet, target.center())

  // In a wind, the streams that end near the target are aimed well upwind of it.
  spread = if exercise.wind().is_still() { 5 } else { 35 }
  for tip in Tip.all {
    for swing in max(toward - spread, -135)..=toward + spread {
      for tilt in 0..=75 {
        var alone = Rig { bow: Monitor { is_open: false } }
        alone.monitor(outlet) = Monitor { tip, swing, tilt }
        flying = stream.all(alone, exercise.range())[0]

        // The containers hide a sliver of their target, and what lands on them is seen on them.
        if exercise == :over_the_top and containers.contains(flying.end()) { continue }
        is_seen_on_target =
          is_drawn_within(flying.end(), target) and not ends_behind_target(flying, target)
        expect is_seen_on_target == (flying.landing == :target)
      }
    }
  }
}

test "no stream is drawn ending on a container, unless it struck one or fell short of them" {
  set_time_limit(120s)
  range = Drill.over_the_top.range()
  (outlet, tip) = (each(Outlet.bow, Outlet.stern), Tip.all[each(0..7)])
  toward = aiming.swing_toward(outlet, containers.center())
  for other in Tip.all.map(fitted => Monitor { tip: fitted }) + [Monitor { is_open: false }] {
    for swing in max(toward - 15, -135)..=toward + 15 {
      for tilt in 0..=75 {
        var setup = Rig { bow: other, stern: other }
        setup.monitor(outlet) = Monitor { tip, swing, tilt }
        flying = stream.from_outlet(setup, outlet, range) else panic("it's open")
        end = flying.end()
        if not is_drawn_within(end, containers) { continue }
        is_short =
          end.ahead < Int(containers.aft) * foot or end.starboard > Int(containers.starboard) * foot
        expect (layer_of(flying, :over_the_top) == :in_front)
          == (is_short or containers.contains(end))
      }
    }
  }
}
