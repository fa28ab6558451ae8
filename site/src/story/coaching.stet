// What the instructor says about each drill, and about each attempt at it.
import ../model/advice { Advice }
import ../model/drill { Drill }
import ../model/metering { FlowUnit }
import ../model/miss { Miss }
import ../model/recoil
import ../model/rig { Aim, Outlet, Rig }
import ../model/stream

pub data Briefing { name: Text, order: Text, moral: Text }

pub fn briefing(exercise: Drill, unit: FlowUnit) -> Briefing {
  least = unit.convert(exercise.least_gpm)
  match exercise {
    :first_water => Briefing {
      name: "First water",
      order: "Drag in the picture, or use the sliders, and hold the stream on the target for two seconds.",
      moral: "At this range, aim matters more than the tip.",
    }
    :long_shot => Briefing {
      name: "The long shot",
      order: "The fire is at the end of the pier, and somebody has fitted the biggest tip on board.",
      moral: "To throw farther, you needed a smaller tip.",
    }
    :big_fire => Briefing {
      name: "The big one",
      order: "This fire shrugs off anything less than {unit.spell_out(least)}.",
      moral: "Use the widest tip that still gets there.",
    }
    :over_the_top => Briefing {
      name: "Over the top",
      order: "A stack of containers is in the way. Lob the water over it. The Tilt slider goes steeper than a drag does.",
      moral: "A lob gets where a flat stream can’t.",
    }
    :hold_steady => Briefing {
      name: "Hold her steady",
      order: "Land {unit.show(least)} on the target, with no more than {(exercise.most_turn else 0).with_commas()} lb·ft of turn on the boat.",
      moral: "The stern’s recoil balanced the bow’s.",
    }
    :crosswind => Briefing {
      name: "Crosswind",
      order: "The long shot again, in {exercise.wind().label()}. A drag aims as if the air were still, so allow for the wind yourself.",
      moral: "In a crosswind, aim upwind of the fire.",
    }
    :into_the_wind => Briefing {
      name: "Into the wind",
      order: "The first fire again, in {exercise.wind().label()}. You start with a tip and an aim that would do in still air.",
      moral: "A thick stream holds its own against the wind.",
    }
  }
}

// `leads` are from `advice.leads_for`.
pub fn remark(exercise: Drill, rig: Rig, leads: [Aim], unit: FlowUnit = :gallons) -> Text {
  landed = unit.show(exercise.flow_on_target(rig, unit))
  match exercise.judge(rig) {
    :miss => why_missed(exercise, rig, leads)
    :too_little => "A hit, but {landed} isn’t enough."
    :turning => "A hit, but she’s swinging to {recoil.shove(stream.all(rig)).side()}. Balance her with the other monitor."
    :dousing => "A hit, with {landed}. Hold it there!"
  }
}

fn why_missed(exercise: Drill, rig: Rig, leads: [Aim]) -> Text {
  flying = miss.stream_to_coach(exercise, rig) else return "No water. Open a valve."
  (outlet, how) = (flying.jet.outlet, miss.measure(exercise, flying))
  remedy = if how is :wide {
    advice.for_wide(exercise, rig, outlet)
  } else {
    advice.for_miss(exercise, rig, outlet, leads)
  }

  "{miss_in_words(how)} {advice_in_words(remedy, rig, outlet)}"
}

fn miss_in_words(how: Miss) -> Text {
  match how {
    :wide => "Wide."
    :blocked => "Blocked. The containers are taking all of it."
    :short(feet) => "Short by {rounded_up(feet)}."
    :over(feet) => "Over by {rounded_up(feet)}."
    :off(feet) => "Missed by {rounded_up(feet)}."
  }
}

fn rounded_up(feet: F64) -> Text { feet.ceil().to_int_clamped().with_noun("foot", "feet") }

fn advice_in_words(remedy: Advice, rig: Rig, outlet: Outlet) -> Text {
  no_aim = "No aim gets the {outlet.name}’s {rig.monitor(outlet).tip.label()} tip there"
  match remedy {
    :tilt_up => "Tilt the {outlet.name} monitor up."
    :tilt_down => "Tilt the {outlet.name} monitor down."
    :swing_to_port => "Swing the {outlet.name} monitor toward port."
    :swing_to_starboard => "Swing the {outlet.name} monitor toward starboard."
    :too_far_to_swing => "The {outlet.name} monitor can’t swing that far."
    :only_if_alone => "{no_aim} while the {outlet.other().name} is open."
    :no_aim => "{no_aim}."
  }
}
