// What the instructor says about each drill, and about each attempt at it.
import ../model/aiming
import ../model/drill { Drill }
import ../model/recoil
import ../model/rig { Rig, max_swing }
import ../model/stream { Stream }

pub data Briefing { name: Text, order: Text, moral: Text }

pub fn briefing(exercise: Drill) -> Briefing {
  match exercise {
    :first_water => Briefing {
      name: "First water",
      order: "Drag in the picture, or use the sliders, and hold the stream on the target for two seconds.",
      moral: "At this range, aim matters more than the tip.",
    }
    :long_shot => Briefing {
      name: "The long shot",
      order: "The fire is at the end of the pier, and somebody has fitted the biggest tip on board.",
      moral: "To throw farther, you needed a smaller tip.",
    }
    :big_fire => Briefing {
      name: "The big one",
      order: "This fire shrugs off anything less than {exercise.least_gpm.with_commas()} gallons a minute.",
      moral: "Use the widest tip that still gets there.",
    }
    :over_the_top => Briefing {
      name: "Over the top",
      order: "A stack of containers is in the way. You’ll need the Tilt slider for this one.",
      moral: "A lob gets where a flat stream can’t.",
    }
    :hold_steady => Briefing {
      name: "Hold her steady",
      order: "Land {exercise.least_gpm.with_commas()} gpm on the target, with no more than {(exercise.most_turn else 0).with_commas()} lb·ft of turn on the boat.",
      moral: "The stern’s recoil balanced the bow’s.",
    }
  }
}

pub fn remark(exercise: Drill, rig: Rig) -> Text {
  landed = exercise.gpm_on_target(rig).with_commas()
  match exercise.judge(rig) {
    :miss => why_missed(exercise, rig)
    :too_little => "A hit, but {landed} gpm isn’t enough."
    :turning => "A hit, but she’s swinging to {recoil.shove(stream.all(rig)).side()}. Balance her with the other monitor."
    :dousing => "A hit, with {landed} gpm. Hold it there!"
  }
}

fn why_missed(exercise: Drill, rig: Rig) -> Text {
  center = exercise.target().center()
  nearest = stream.all(rig, exercise.range()).min_by(flying => flying.end().distance_to(center))
    else return "No water. Open a valve."

  outlet = nearest.jet.outlet
  bearing = aiming.bearing_of(outlet, center)
  if bearing.abs() > max_swing {
    return "Wide. The {outlet.name} monitor can’t swing that far."
  }

  error = bearing - rig.monitor(outlet).swing
  shortfall = nearest.points[0].level_feet_to(center).round().to_int_clamped() - nearest.reach()
  if error.abs() > 2 or (error != 0 and shortfall.abs() < 10) {
    return "Wide. Swing the {outlet.name} monitor toward {if error < 0 { "port" } else { "starboard" }}."
  }

  if is_blocked(exercise, nearest) { return "Blocked. The containers are taking all of it." }
  if shortfall > 0 { "Short by {shortfall} feet." } else { "Over by {-shortfall} feet." }
}

fn is_blocked(exercise: Drill, flying: Stream) -> Bool {
  exercise.range().obstacles.has(drill.containers) and drill.containers.contains(flying.end())
}
