import ../model/rig { Monitor, Tip }

// From a spot to the nearest place on an arrow, whose head adds 22 to its shaft.
fn distance_to(arrow: Arrow, spot: Spot) -> F64 {
  (shaft, out) = (arrow.head - arrow.tail, spot - arrow.tail)
  way = shaft / shaft.length()
  (out - way * (out.x * way.x + out.y * way.y).clamp(0.0, shaft.length() + 22.0)).length()
}

fn expect_room_for_figures(setup: Rig, seconds: F64) {
  streams = stream.all(setup)
  pose = recoil.shove(streams).drift(seconds)
  (pan, middles) = (pan_for(pose, streams), figures_at(pose, streams))
  arrows = arrows_at(pose, streams).map(arrow => arrow.moved(pan))
  expect seconds > 0.0 or pan == Spot {}

  var taken = copy labels
  for i, arrow in arrows {
    expect 60.0 < arrow.head.x < 910.0 and 135.0 < arrow.head.y < 695.0
    figure = captions.around(arrow.figure, middles[i])
    (low, high) = (figure.middle - figure.half, figure.middle + figure.half)
    expect low.x >= 0.0 and high.x <= 930.0 and low.y >= 110.0 and high.y <= 720.0
    for other in taken {
      (from, to) = (other.middle - other.half, other.middle + other.half)
      expect high.x <= from.x or to.x <= low.x or high.y <= from.y or to.y <= low.y
    }

    taken.push(figure)
    own = distance_to(arrow, figure.middle)
    expect own < 110.0
    for other in arrows.filter(other => other != arrow) {
      // No place is much nearer to an arrow that lies along the other from end to end.
      is_swallowed = [arrow.tail, arrow.head].all(end => distance_to(other, end) < 25.0)
      expect own < distance_to(other, figure.middle) + if is_swallowed { 5.0 } else { 0.0 }
    }
  }
}

type Seconds = Int where 0 <= it <= 15

test "each figure has room by its own arrow, at any setting and all through her drift" (
  drawn: Rig,
  seconds: Seconds,
) {
  // The chapter has no throttle.
  expect_room_for_figures(Rig { ..drawn, throttle: 100 }, F64(seconds))
}

test "each figure has room by its own arrow, however the longest and the shortest arrows cross" {
  set_time_limit(5m)
  monitors = [
    Monitor { tip: :two_and_a_half, tilt: 0 },
    Monitor {},
    Monitor { tip: :one, tilt: 0 },
    Monitor { tip: :one, tilt: 75 },
    Monitor { is_open: false },
  ]
  (bow, stern) = (monitors[each(0..5)], monitors[each(0..5)])
  for bow_swing in -135..=135 by 9 {
    for stern_swing in -135..=135 by 9 {
      setup = Rig {
        bow: Monitor { ..bow, swing: bow_swing },
        stern: Monitor { ..stern, swing: stern_swing },
      }

      for seconds in [0.0, 15.0] { expect_room_for_figures(setup, seconds) }
    }
  }
}

test "a short arrow that lies along a long one still has its figure beside it" {
  expect_room_for_figures(
    Rig { bow: Monitor { tip: :three, swing: 1, tilt: 0 }, stern: Monitor { tip: :one, tilt: 0 } },
    1.0,
  )
}
