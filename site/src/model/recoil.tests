import ./hydraulics
import ./rig { Monitor, Rig }

fn shove_of(rig: Rig) -> Shove { shove(stream.all(rig)) }

// The reaction is 1.57 × 2² × 141.9 = 891 lb, and at 30° the level part of that is 772 lb.
test "a stream dead ahead pushes the boat astern, and doesn't turn her" {
  found = shove_of(Rig {})
  expect from_thousandths(found.ahead).round() == -772.0
    and found.starboard == 0
    and found.pound_feet() == 0
}

test "a bow stream to port turns her to starboard, on a lever of 24 feet" {
  found = shove_of(Rig { bow: Monitor { swing: -90 } })
  expect from_thousandths(found.starboard).round() == 772.0
    and found.turn > 0
    and found.pound_feet() == 18_500
}

test "two streams to one side only push her, and to opposite sides they only turn her" {
  same = shove_of(Rig { bow: Monitor { swing: -90 }, stern: Monitor { swing: -90 } })
  expect same.pounds() == 949 and same.pound_feet() == 200

  opposite = shove_of(Rig { bow: Monitor { swing: -90 }, stern: Monitor { swing: 90 } })
  expect opposite.pounds() == 9 and opposite.pound_feet() == 22_800
}

// Water weighs 1.94 slugs a cubic foot, and a cubic foot a second is 448.8 gallons a minute.
test "each stream's force is the momentum that its own water carries off" (rig: Rig) {
  for flying in stream.all(rig) {
    cubic_feet = F64(hydraulics.flows(rig).through(flying.jet.outlet)) / 448.8
    square_feet = 3.1416 * (rig.monitor(flying.jet.outlet).tip.inches / 24.0).powi(2)
    expected = 1.94 * cubic_feet * cubic_feet / square_feet
    Point { ahead, starboard, up } = force(flying)
    pounds = F64(ahead).hypot(F64(starboard)).hypot(F64(up)) / 1_000.0
    expect pounds.is_near(expected, expected / 50.0 + 1.0)
  }
}

test "a straight drift follows the formula for a damped mass" {
  // x = F / (m d) × (t − (1 − e^(−d t)) / d)
  expect Shove { ahead: -800_000 }.drift(15.0).ahead.is_near(-13.41, 0.15)
}

test "a boat that turns as she's pushed follows a curve" {
  pose = Shove { starboard: 772_000, turn: 18_500_000 }.drift(15.0)
  expect pose.starboard > 10.0 and pose.ahead < 0.0 and pose.radians.is_near(0.62, 0.01)
}

test "the push turns with the boat" {
  // She's pushed astern as her bow swings to starboard, so she backs off to port.
  expect Shove { ahead: -772_000, turn: 18_500_000 }.drift(15.0).starboard < -1.0
}

test "a boat with one stream never drifts after her water" (bow: Monitor, stern: Monitor) {
  streams = stream.all(Rig { bow, stern: Monitor { ..stern, is_open: not bow.is_open } })
  (tip, end) = (streams[0].points[0], streams[0].end())
  pose = shove(streams).drift(each(1.0, 15.0))
  expect pose.ahead * F64(end.ahead - tip.ahead) + pose.starboard * F64(end.starboard) < 0.0
}
