import ../model/aiming
import ../model/rig { Monitor, Tip, max_swing }
import ../model/space { Block, Point, feet, foot }
import ../model/stream { Stream }

// A rig whose other outlet is shut.
fn rig_with_only(outlet: Outlet, monitor: Monitor) -> Rig {
  var rig = Rig { bow: Monitor { is_open: false } }
  rig.monitor(outlet) = monitor
  rig
}

// The leads are found as the page finds them, from the tips and valves alone.
fn coached(exercise: Drill, rig: Rig) -> Text {
  remark(exercise, rig, advice.leads_for(exercise, rig.unaimed()))
}

// The first target bears 46° to port of the bow monitor, and the last 134° to port of the stern's.
test coached {
  :first_water, rig_with_only(:bow, Monitor { swing: -60 })              => "Wide. Swing the bow monitor toward starboard."
  :first_water, rig_with_only(:bow, Monitor { swing: -30 })              => "Wide. Swing the bow monitor toward port."
  :hold_steady, rig_with_only(:stern, Monitor { swing: -100 })           => "Wide. Swing the stern monitor toward port."
  :first_water, rig_with_only(:stern, Monitor { swing: -135, tilt: 61 }) => "Wide. The stern monitor can’t swing that far."
}

test "a stream that only needs tilting isn't called wide" {
  expect coached(:hold_steady, rig_with_only(:bow, Monitor { swing: -71, tilt: 5 }))
    .starts_with("A hit")
  expect coached(:hold_steady, rig_with_only(:bow, Monitor { swing: -71, tilt: 30 }))
    .starts_with("Over")
  expect coached(:long_shot, rig_with_only(:bow, Monitor { swing: -26, tilt: 28 }))
    .starts_with("A hit")
  expect coached(:long_shot, rig_with_only(:bow, Monitor { swing: -26, tilt: 23 }))
    .starts_with("Short")
}

test "with two streams, the coach speaks of the one that lands nearer" {
  stern = Monitor { swing: -120 }
  expect coached(:hold_steady, Rig { bow: Monitor { swing: 90 }, stern })
    == "Wide. Swing the stern monitor toward port."
  expect coached(:hold_steady, Rig { bow: Monitor { swing: -75, tilt: 10 }, stern })
    == "Wide. Swing the bow monitor toward starboard."
}

test "what the coach says of a miss is true of where the stream came down" {
  set_time_limit(120s)
  (exercise, outlet) = (Drill.all[each(0..5)], each(Outlet.bow, Outlet.stern))
  for tip in [Tip.one, :two, :four] {
    leads = advice.leads_for(exercise, rig_with_only(outlet, Monitor { tip }))
    for swing in -135..=135 {
      for tilt in [4, 16, 27, 61] {
        expect_true_remark(exercise, rig_with_only(outlet, Monitor { tip, swing, tilt }), leads)
      }
    }
  }
}

// The reading of the Swing slider that would point a stream's monitor at a place.
fn sighting(flying: Stream, place: Point) -> F64 {
  outward = if flying.jet.outlet == :bow { 1.0 } else { -1.0 }
  (along, across) = (outward * feet(place.ahead - flying.points[0].ahead), feet(place.starboard))
  across.atan2(along).to_degrees()
}

// Walks onward or back along a stream's line, from its end to the target, and counts the feet.
fn pace_to(target: Block, flying: Stream, onward: F64) -> F64 {
  (tip, end) = (flying.points[0], flying.end())
  radians = feet(end.starboard).atan2(feet(end.ahead - tip.ahead))
  for hundredths in 0..30_000 {
    walked = F64(hundredths) / 100.0
    ahead = feet(end.ahead) + onward * walked * radians.cos()
    across = feet(end.starboard) + onward * walked * radians.sin()
    is_abreast = F64(target.aft) <= ahead <= F64(target.fore)
    if is_abreast and F64(target.port) <= across <= F64(target.starboard) { return walked }
  }

  panic("the target isn't that way")
}

fn expect_true_remark(exercise: Drill, rig: Rig, leads: [Aim]) {
  flying = stream.all(rig, exercise.range())[0]
  end = flying.end()

  bearing = sighting(flying, end)

  // The target fills the bearings between those of its corners.
  Block { aft, fore, port, starboard, .. } = exercise.target()
  [leftmost, _, _, rightmost] = [(aft, port), (aft, starboard), (fore, port), (fore, starboard)]
      .map(((ahead, across)) => Point { ahead: Int(ahead) * foot, starboard: Int(across) * foot })
      .map(corner => sighting(flying, corner))
      .sorted()
    else panic("there are four")

  said = remark(exercise, rig, leads)
  expect said.starts_with("A hit") == exercise.target().contains(end)
  match said.words().list() {
    ["A", ..] => return
    ["Wide.", "Swing", _, _, _, _, "port."] => expect bearing > rightmost and bearing > -134.5
    ["Wide.", "Swing", _, _, _, _, "starboard."] => expect bearing < leftmost
    ["Wide.", _, _, _, "can’t", ..] => expect rightmost < -135.0
    ["Blocked.", ..] => expect exercise == :over_the_top and drill.containers.contains(end)
    [word, "by", figure, unit, ..] => {
      gap = figure.to_float() else panic("it isn't a number")
      paced = pace_to(exercise.target(), flying, if word == "Short" { 1.0 } else { -1.0 })
      expect leftmost <= bearing <= rightmost and gap - 1.0 < paced <= gap + 0.01
      expect unit == if gap == 1.0 { "foot." } else { "feet." }
    }
    else => panic("the coach said something new")
  }
}

// Moves one Tilt slider through all of its positions, and notes where the drill counts a hit.
fn winning_tilts(exercise: Drill, rig: Rig, outlet: Outlet) -> List<Int> {
  var found = List<Int>(), trial = copy rig
  for tilt in 0..=75 {
    trial.monitor(outlet).tilt = tilt
    if exercise.judge(trial) != :miss { found.push(tilt) }
  }

  found
}

// The swings that have such a tilt, from port to starboard. In still air, all are near the target's
// bearing.
fn winning_swings(exercise: Drill, rig: Rig, outlet: Outlet) -> List<Int> {
  in_line = aiming.swing_toward(outlet, exercise.target().center())
  var found = List<Int>(), trial = copy rig
  for swing in max(in_line - 8, -max_swing)..=in_line + 8 {
    trial.monitor(outlet).swing = swing
    if not winning_tilts(exercise, trial, outlet).is_empty() { found.push(swing) }
  }

  found
}

fn expect_helpful_remark(exercise: Drill, rig: Rig) {
  said = coached(exercise, rig)
  if ["A hit", "Wide.", "No water."].any(start => said.starts_with(start)) { return }

  center = exercise.target().center()
  nearest = stream.all(rig, exercise.range()).min_by(flying => flying.end().distance_to(center))
    else panic("there's water")
  outlet = nearest.jet.outlet
  (name, other) = if outlet == :bow { ("bow", "stern") } else { ("stern", "bow") }
  monitor = rig.monitor(outlet)
  no_aim = "No aim gets the {name}’s {monitor.tip.bore}\u{2033} tip there"

  // The list runs upward, so of two that are as near, this finds the lower.
  best = winning_tilts(exercise, rig, outlet).min_by(tilt => (tilt - monitor.tilt).abs())
  advice = if best is some(tilt) {
    "Tilt the {name} monitor {if tilt > monitor.tilt { "up" } else { "down" }}."
  } else if winning_swings(exercise, rig, outlet).min_by(swing => (swing - monitor.swing).abs())
      is some(swing) {
    "Swing the {name} monitor toward {if swing < monitor.swing { "port" } else { "starboard" }}."
  } else if winning_swings(exercise, rig_with_only(outlet, monitor), outlet).is_empty() {
    "{no_aim}."
  } else {
    "{no_aim} while the {other} is open."
  }

  expect said.ends_with(". {advice}")
  expect said.split('.').list().size == if said.starts_with("Blocked.") { 4 } else { 3 }
}

test "the coach's advice is what trying every aim shows, for each tip in each drill" {
  set_time_limit(120s)
  (exercise, outlet) = (Drill.all[each(0..5)], each(Outlet.bow, Outlet.stern))
  swing = aiming.swing_toward(outlet, exercise.target().center())
  for tip in Tip.all {
    for is_open in [false, true] {
      other = Monitor { is_open, tip: :four, swing: 90 }
      var rig = Rig { bow: other, stern: other }
      for tilt in [0, 20, 45, 75] {
        rig.monitor(outlet) = Monitor { tip, swing, tilt }
        expect_helpful_remark(exercise, rig)
      }
    }
  }
}

test "midway between a flat hit and a lob, the coach says down" {
  // The hits are at 4° to 12°, and at 68° to 71°.
  (tilt, way) = each((39, "down"), (40, "down"), (41, "up"))
  expect coached(:first_water, rig_with_only(:bow, Monitor { swing: -46, tilt }))
    .ends_with("feet. Tilt the bow monitor {way}.")
}

type StillDrill = Int where 0 <= it < 5
type Offset = Int where -6 <= it <= 6

test "the coach's advice is what trying every aim shows, for any streams that are nearly in line" (
  in_still_air: StillDrill,
  drawn: Rig,
  offsets: (Offset, Offset),
) {
  set_time_limit(5m)
  exercise = Drill.all[in_still_air]

  // The drills have no throttle.
  var rig = Rig { ..drawn, throttle: 100 }
  for (outlet, offset) in [(Outlet.bow, offsets.0), (Outlet.stern, offsets.1)] {
    in_line = aiming.swing_toward(outlet, exercise.target().center())
    rig.monitor(outlet).swing = max(in_line + offset, -max_swing)
  }

  expect_helpful_remark(exercise, rig)
}

// Moves the bow's two sliders through all of their positions, and notes where its stream hits.
fn winning_aims(exercise: Drill, rig: Rig) -> List<(Int, Int)> {
  var found = List<(Int, Int)>(), trial = copy rig
  for swing in -135..=135 {
    for tilt in 0..=75 {
      trial.bow = Monitor { ..rig.bow, swing, tilt }
      flying = stream.from_outlet(trial, :bow, exercise.range()) else panic("the bow is open")
      if exercise.target().contains(flying.end()) { found.push((swing, tilt)) }
    }
  }

  found
}

// What the coach should say of the bow's stream, given the aims that hit.
fn expected_in_wind(bow: Monitor, as_set: [(Int, Int)], when_alone: [(Int, Int)]) -> Text {
  // The list runs upward and toward starboard, so of two that are as near, this finds the first.
  best =
    as_set.min_by(((swing, tilt)) => ((swing - bow.swing).abs(), swing, (tilt - bow.tilt).abs()))
  (swing, tilt) = best else {
    blame = if when_alone.is_empty() { "" } else { " while the stern is open" }
    return "No aim gets the bow’s {bow.tip.bore}\u{2033} tip there{blame}."
  }

  if swing == bow.swing {
    return "Tilt the bow monitor {if tilt > bow.tilt { "up" } else { "down" }}."
  }

  "Swing the bow monitor toward {if swing < bow.swing { "port" } else { "starboard" }}."
}

fn feet_off(target: Block, end: Point) -> Int {
  ahead = feet(end.ahead).clamp(F64(target.aft), F64(target.fore))
  across = feet(end.starboard).clamp(F64(target.port), F64(target.starboard))
  distance = (feet(end.ahead) - ahead).hypot(feet(end.starboard) - across)
  (distance - 1e-9).ceil().to_int_clamped()
}

test "in a wind, the coach's remark is what trying every aim shows, for each tip" {
  set_time_limit(5m)
  (exercise, tip) = (each(Drill.crosswind, Drill.into_the_wind), Tip.all[each(0..7)])
  when_alone = winning_aims(exercise, Rig { bow: Monitor { tip } })

  for stern in [Monitor { is_open: false }, Monitor { tip: :one_and_a_half, swing: 20 }] {
    var rig = Rig { bow: Monitor { tip }, stern }
    as_set = if stern.is_open { winning_aims(exercise, rig) } else { when_alone }
    leads = advice.leads_for(exercise, rig.unaimed())
    for swing in -60..=10 {
      for tilt in [0, 20, 45] {
        rig.bow = Monitor { tip, swing, tilt }
        said = remark(exercise, rig, leads)
        expect said.starts_with("A hit") == as_set.has((swing, tilt))
        if said.starts_with("A hit") { continue }
        off = feet_off(exercise.target(), stream.all(rig, exercise.range())[0].end())
        distance = if off == 1 { "1 foot" } else { "{off} feet" }
        expect off > 0
        expect said == "Missed by {distance}. {expected_in_wind(rig.bow, as_set, when_alone)}"
      }
    }
  }
}

test "in a wind, a recruit who does as the coach says comes to a hit, from any aim" (
  is_crosswind: Bool,
  bow: Monitor,
) {
  set_time_limit(120s)
  exercise = if is_crosswind { Drill.crosswind } else { Drill.into_the_wind }
  able: List<Tip> = if is_crosswind {
    [:one_and_a_half, :two, :two_and_a_half]
  } else {
    [:two, :two_and_a_half, :three]
  }

  var rig = Rig { bow: Monitor { ..bow, is_open: true } }
  expect is_coached_to_a_hit(exercise, rig, :bow) or not able.has(bow.tip)
}

// Moves one monitor's sliders a degree at a time, for as long as the coach says to.
fn is_coached_to_a_hit(exercise: Drill, take rig: Rig, outlet: Outlet) -> Bool {
  leads = advice.leads_for(exercise, rig.unaimed())
  for _ in 0..271 + 76 {
    said = remark(exercise, rig, leads)
    edit monitor = rig.monitor(outlet)
    match said.words().list() {
      ["A", "hit,", ..] => return true
      [.., "up."] => monitor.tilt += 1
      [.., "down."] => monitor.tilt -= 1
      [.., "starboard."] => monitor.swing += 1
      [.., "port."] => monitor.swing -= 1
      else => return false
    }
  }

  panic("the coach goes round in circles")
}

test "in still air, a recruit who does as the coach says comes to a hit if any aim would" {
  set_time_limit(5m)
  (exercise, tip) = (Drill.all[each(0..5)], Tip.all[each(0..7)])
  for outlet in Outlet.all {
    in_line = aiming.swing_toward(outlet, exercise.target().center())
    for is_open in [false, true] {
      other = Monitor { is_open, tip: :four, swing: 90 }
      var rig = Rig { bow: other, stern: other }
      rig.monitor(outlet) = Monitor { tip }
      can_hit = not winning_swings(exercise, rig, outlet).is_empty()
      for swing in [max(in_line - 8, -max_swing), in_line + 8] {
        rig.monitor(outlet).swing = swing
        expect is_coached_to_a_hit(exercise, rig, outlet) == can_hit
      }
    }
  }
}

test "in a wind, the coach speaks of the bow whenever it's open, even if the stern lands nearer" {
  stern = Monitor { swing: -135 }
  expect coached(:into_the_wind, Rig { bow: Monitor { swing: 135 }, stern })
    .ends_with("feet. No aim gets the bow’s 2\u{2033} tip there while the stern is open.")
  expect coached(:into_the_wind, rig_with_only(:stern, stern))
    .ends_with("feet. No aim gets the stern’s 2\u{2033} tip there.")
  expect coached(:into_the_wind, Rig { bow: Monitor { swing: -36 }, stern })
    .ends_with("feet. No aim gets the bow’s 2\u{2033} tip there while the stern is open.")
  expect coached(:crosswind, rig_with_only(:bow, Monitor { is_open: false }))
    == "No water. Open a valve."
}

test "in a wind, where the stern points makes no difference to what's said of an open bow" (
  is_crosswind: Bool,
  bow: Monitor,
  stern: Monitor,
) {
  set_time_limit(120s)
  exercise = if is_crosswind { Drill.crosswind } else { Drill.into_the_wind }
  rig = Rig { bow: Monitor { ..bow, is_open: true }, stern }
  leads = advice.leads_for(exercise, rig.unaimed())
  said = remark(exercise, rig, leads)
  expect said.starts_with("A hit") or said.contains("the bow")
  expect said == remark(exercise, Rig { ..rig, stern: rig.unaimed().stern }, leads)
}

test "in liters, the coach says just the same, but for the flow" (
  exercise: Drill,
  drawn: Rig,
  offset: Offset,
) {
  set_time_limit(120s)
  var rig = Rig { ..drawn, throttle: 100 }
  rig.bow = aiming.laid_on(rig, :bow, exercise.target().center())
  rig.bow.swing += offset
  leads = advice.leads_for(exercise, rig.unaimed())
  (gpm, liters) = (exercise.flow_on_target(rig, :gallons), exercise.flow_on_target(rig, :liters))
  expect remark(exercise, rig, leads, unit: :liters) == remark(exercise, rig, leads)
    .replace("{gpm.with_commas()} gpm", "{liters.with_commas()} L/min")
}
