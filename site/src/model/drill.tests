import ./aiming
import ./rig { Tip }

fn aimed(drill: Drill, tip: Tip) -> Rig {
  Rig { bow: aiming.laid_on(Rig { bow: Monitor { tip } }, :bow, drill.target().center()) }
}

fn winning_tips(drill: Drill) -> List<Tip> {
  Tip.all.filter(tip => drill.judge(aimed(drill, tip)) == :dousing)
}

test "each drill starts with its own mistake" {
  expect Drill.all.map(drill => drill.judge(drill.starting_rig()))
    == [:miss, :miss, :too_little, :miss, :turning, :miss, :miss]
}

test "pointing at the target wins only with the right tip" {
  expect winning_tips(:first_water).has(:two)
  expect winning_tips(:long_shot) == [:two, :two_and_a_half]
  expect winning_tips(:big_fire) == [:three]
  expect winning_tips(:over_the_top).is_empty()
  expect winning_tips(:hold_steady).is_empty()
  expect winning_tips(:crosswind).is_empty() and winning_tips(:into_the_wind).is_empty()
}

test "a lob clears the containers" {
  expect Drill.over_the_top.judge(Rig { bow: Monitor { swing: -38, tilt: 58 } }) == :dousing
}

test "the stern cancels the turn from the same side, and doubles it from the other" {
  bow = Monitor { swing: -68, tilt: 10 }
  expect Drill.hold_steady.judge(Rig { bow, stern: Monitor { swing: -70, tilt: 10 } }) == :dousing
  expect Drill.hold_steady.judge(Rig { bow, stern: Monitor { swing: 70, tilt: 10 } }) == :turning
}

test "only the water that lands on the target counts, from either outlet" {
  var both = Rig { stern: Monitor {} }
  center = Drill.hold_steady.target().center()
  both.bow = aiming.laid_on(both, :bow, center)
  expect Drill.hold_steady.flow_on_target(both, :gallons) == 1_114
  expect Drill.hold_steady.flow_on_target(both, :liters) == 4_216
  both.stern = aiming.laid_on(both, :stern, center)
  expect Drill.hold_steady.flow_on_target(both, :gallons) == 2_219
  expect Drill.hold_steady.flow_on_target(both, :liters) == 4_216 + 4_182
}

test "a stream that clips an edge of the containers doesn't get through to the fire" {
  (swing, tilt) = each((-38, 55), (-36, 36))
  expect Drill.over_the_top.judge(Rig { bow: Monitor { tip: :three, swing, tilt } }) == :miss
}

test "a stream that clips an edge of the target, or strikes its very foot, is a hit" {
  (swing, tilt) = each((-48, 65), (-45, 4))
  bow = Monitor { tip: :one_and_a_half, swing, tilt }
  expect Drill.first_water.judge(Rig { bow }) == :dousing
}

test "the wind drills start from settings that hit the same targets in still air" {
  (windy, still) =
    each((Drill.crosswind, Drill.long_shot), (Drill.into_the_wind, Drill.first_water))
  expect windy.target() == still.target() and still.judge(windy.starting_rig()) == :dousing
  expect not windy.starting_rig().stern.is_open
}
