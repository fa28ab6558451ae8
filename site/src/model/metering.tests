import ./hydraulics
import ./rig { Monitor, Rig }

test "gallons go to the nearest liter, and a half goes up" {
  // These are exactly 0, 3.785, 378.5, 1,135.5, 4,216.49 and 7,570 liters.
  expect [0, 1, 100, 300, 1_114, 2_000].map(gpm => FlowUnit.liters.convert(gpm))
    == [0, 4, 379, 1_136, 4_216, 7_570]
}

test "the pump's liters are the sum of the outlets', even where its gallons round another way" {
  flows = hydraulics.flows(Rig { stern: Monitor {} })
  expect FlowUnit.gallons.read(flows) == Readings { pump: 2_219, bow: 1_114, stern: 1_105 }
  expect FlowUnit.liters.read(flows) == Readings { pump: 8_398, bow: 4_216, stern: 4_182 }
  expect FlowUnit.liters.convert(flows.pump) == 8_399
}

test "a flow is written with its unit" {
  expect FlowUnit.all.map(unit => unit.show(1_415)) == ["1,415 gpm", "1,415 L/min"]
  expect FlowUnit.all.map(unit => unit.spell_out(1_415))
    == ["1,415 gallons a minute", "1,415 liters a minute"]
}
