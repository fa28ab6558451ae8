import ../model/rig { Monitor, Outlet, Tip }
import ../model/space { Block, Point, feet, foot }

fn alone(outlet: Outlet, monitor: Monitor) -> Rig {
  var rig = Rig { bow: Monitor { is_open: false } }
  rig.monitor(outlet) = monitor
  rig
}

// The first target bears 46° to port of the bow monitor, and the last 134° to port of the stern's.
test remark {
  :first_water, alone(:bow, Monitor { swing: -60 })                   => "Wide. Swing the bow monitor toward starboard."
  :first_water, alone(:bow, Monitor { swing: -30 })                   => "Wide. Swing the bow monitor toward port."
  :hold_steady, alone(:stern, Monitor { swing: -100 })                => "Wide. Swing the stern monitor toward port."
  :first_water, alone(:stern, Monitor { swing: -135, elevation: 61 }) => "Wide. The stern monitor can’t swing that far."
}

test "a stream that only needs tilting isn't called wide" {
  expect remark(:hold_steady, alone(:bow, Monitor { swing: -71, elevation: 5 }))
    .starts_with("A hit")
  expect remark(:hold_steady, alone(:bow, Monitor { swing: -71, elevation: 30 }))
    .starts_with("Over")
  expect remark(:long_shot, alone(:bow, Monitor { swing: -26, elevation: 28 })).starts_with("A hit")
  expect remark(:long_shot, alone(:bow, Monitor { swing: -26, elevation: 23 })).starts_with("Short")
}

test "with two streams, the coach speaks of the one that lands nearer" {
  stern = Monitor { swing: -120 }
  expect remark(:hold_steady, Rig { bow: Monitor { swing: 90 }, stern })
    == "Wide. Swing the stern monitor toward port."
  expect remark(:hold_steady, Rig { bow: Monitor { swing: -75, elevation: 10 }, stern })
    == "Wide. Swing the bow monitor toward starboard."
}

test "what the coach says of a miss is true of where the stream came down" {
  set_time_limit(120s)
  (exercise, outlet) = (Drill.all[each(0..5)], each(Outlet.bow, Outlet.stern))
  for tip in [Tip.one, :two, :four] {
    for swing in -135..=135 {
      for elevation in [4, 16, 27, 61] {
        expect_true_remark(exercise, alone(outlet, Monitor { tip, swing, elevation }))
      }
    }
  }
}

// The reading of the Swing slider that would point a stream's monitor at a place.
fn sighting(flying: Stream, place: Point) -> F64 {
  outward = if flying.jet.outlet == :bow { 1.0 } else { -1.0 }
  (along, across) = (outward * feet(place.ahead - flying.points[0].ahead), feet(place.starboard))
  across.atan2(along).to_degrees()
}

// Walks onward or back along a stream's line, from its end to the target, and counts the feet.
fn pace_to(target: Block, flying: Stream, onward: F64) -> F64 {
  (tip, end) = (flying.points[0], flying.end())
  radians = feet(end.starboard).atan2(feet(end.ahead - tip.ahead))
  for hundredths in 0..30_000 {
    walked = F64(hundredths) / 100.0
    ahead = feet(end.ahead) + onward * walked * radians.cos()
    across = feet(end.starboard) + onward * walked * radians.sin()
    is_abreast = F64(target.aft) <= ahead <= F64(target.fore)
    if is_abreast and F64(target.port) <= across <= F64(target.starboard) { return walked }
  }

  panic("the target isn't that way")
}

fn expect_true_remark(exercise: Drill, rig: Rig) {
  flying = stream.all(rig, exercise.range())[0]
  end = flying.end()

  bearing = sighting(flying, end)

  // The target fills the bearings between those of its corners.
  Block { aft, fore, port, starboard, .. } = exercise.target()
  [leftmost, _, _, rightmost] = [(aft, port), (aft, starboard), (fore, port), (fore, starboard)]
      .map(((ahead, across)) => Point { ahead: Int(ahead) * foot, starboard: Int(across) * foot })
      .map(corner => sighting(flying, corner))
      .sorted()
    else panic("there are four")

  said = remark(exercise, rig)
  expect said.starts_with("A hit") == exercise.target().contains(end)
  match said.words().list() {
    ["A", ..] => return
    ["Wide.", "Swing", _, _, _, _, "port."] => expect bearing > rightmost and bearing > -134.5
    ["Wide.", "Swing", _, _, _, _, "starboard."] => expect bearing < leftmost
    ["Wide.", _, _, _, "can’t", ..] => expect rightmost < -135.0
    ["Blocked.", ..] => expect exercise == :over_the_top and drill.containers.contains(end)
    [word, "by", figure, unit] => {
      gap = figure.to_float() else panic("it isn't a number")
      paced = pace_to(exercise.target(), flying, if word == "Short" { 1.0 } else { -1.0 })
      expect leftmost <= bearing <= rightmost and gap - 1.0 < paced <= gap + 0.01
      expect unit == if gap == 1.0 { "foot." } else { "feet." }
    }
    else => panic("the coach said something new")
  }
}
