import ../model/rig { Monitor, Outlet, Tip }

test "no wind blows a stream behind the camera" {
  set_time_limit(120s)
  (exercise, tip) = (each(Drill.crosswind, Drill.into_the_wind), Tip.all[each(0..7)])
  for outlet in Outlet.all {
    for swing in 0..=135 by 3 {
      for tilt in 0..=75 by 3 {
        var alone = Rig { bow: Monitor { is_open: false } }
        alone.monitor(outlet) = Monitor { tip, swing, tilt }
        expect stream
          .all(alone, exercise.range())[0].points
          .all(point => 0.0 < scale_at(point) < 150.0)
      }
    }
  }
}
