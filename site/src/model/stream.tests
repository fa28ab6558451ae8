import ./rig { Monitor, Outlet, Tip }

fn from_bow(bow: Monitor, range: Range = Range {}) -> Stream {
  fly(jet.from_outlet(Rig { bow }, :bow) else panic("the bow is open"), range)
}

// The expected figures come from a separate program, which took steps of 0.1 ms.
test "reach rises with the bore up to two inches, and then falls" {
  index = each(0..7)
  expected = [150.8, 190.9, 209.6, 203.2, 176.5, 141.6, 108.6][index]
  expect F64(from_bow(Monitor { tip: Tip.all[index] }).reach()).is_near(expected, 2.0)
}

const shed = Block { aft: 220, fore: 240, port: -5, starboard: 5, bottom: 0, top: 12 }

test "a stream that's short, wide or long is a miss" {
  range = Range { target: shed }
  expect from_bow(Monitor {}, range).landing == :target
  expect from_bow(Monitor { tip: :four }, range).landing == :water
  expect from_bow(Monitor { swing: 2 }, range).landing == :water
  expect from_bow(Monitor {}, Range { target: Block { ..shed, aft: 100, fore: 120 } }).landing
    == :water
}

test "a wall stops a stream that would have hit" {
  wall = Block { ..shed, aft: 100, fore: 102, top: 80 }
  stopped = from_bow(Monitor {}, Range { target: shed, obstacles: [wall] })
  expect stopped.landing == :obstacle

  // It ends at its first step into the wall, and a step is a foot long.
  expect 100.0 <= feet(stopped.end().ahead) < 101.0
}

test "every stream comes down, in steps of a foot" (rig: Rig, outlet: Outlet) {
  points = fly(jet.from_outlet(rig, outlet) else return, Range {}).points
  expect points.size < 400
  for i in 1..points.size {
    (from, to) = (points[i - 1], points[i])
    level = feet(to.ahead - from.ahead).hypot(feet(to.starboard - from.starboard))
    expect level.hypot(feet(to.up - from.up)).is_near(1.0, 0.002)
  }
}
