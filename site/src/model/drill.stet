// The practice targets on the pier, and what it takes to put each one out.
import ./hydraulics
import ./metering { FlowUnit, Readings }
import ./recoil
import ./rig { Monitor, Rig }
import ./space { Block }
import ./stream { Range, Stream }
import ./wind { Wind }

// A drill may ask for a least flow on the target, and may limit the turn in pound-feet.
pub table Drill | least_gpm: Int | most_turn: Int? | has_containers: Bool {
  first_water   | 0              | none            | false
  long_shot     | 0              | none            | false
  big_fire      | 2_000          | none            | false
  over_the_top  | 0              | none            | true
  hold_steady   | 1_000          | 1_000           | false
  crosswind     | 0              | none            | false
  into_the_wind | 0              | none            | false
}

pub const pier = Block { aft: -400, fore: 232, port: -114, starboard: -75, bottom: 0, top: 6 }
pub const containers = Block { aft: 98, fore: 136, port: -93, starboard: -77, bottom: 6, top: 42 }

pub fn Drill.target(self) -> Block {
  match self {
    :first_water | :into_the_wind => target_at(100, -80)
    :long_shot | :crosswind => target_at(200, -80)
    :big_fire => target_at(148, -80)
    :over_the_top => target_at(146, -96)
    :hold_steady => target_at(52, -80)
  }
}

fn target_at(aft: i16, starboard: i16) -> Block {
  Block {
    aft,
    fore: aft + 14,
    port: starboard - 12,
    starboard,
    bottom: pier.top,
    top: pier.top + 14,
  }
}

pub fn Drill.wind(self) -> Wind {
  match self {
    :crosswind => Wind { knots: 15, from: :starboard }
    :into_the_wind => Wind { knots: 25, from: :ahead }
    else => Wind {}
  }
}

pub fn Drill.range(self) -> Range {
  // The first five are in still air, so all that's claimed of still air holds in them.
  claim result.wind.is_still() == (Int(self) < 5)

  Range {
    target: @target(),
    obstacles: if @has_containers { [pier, containers] } else { [pier] },
    wind: @wind(),
  }
}

// Each drill starts from the mistake that it's there to cure.
pub fn Drill.starting_rig(self) -> Rig {
  bow = match self {
    :first_water => Monitor { tilt: 6 }
    :long_shot => Monitor { tip: :four, swing: -25, tilt: 35 }
    :big_fire => Monitor { swing: -33, tilt: 15 }
    :over_the_top => Monitor { swing: -38, tilt: 16 }
    :hold_steady => Monitor { swing: -68, tilt: 6 }
    :crosswind => Monitor { swing: -25, tilt: 25 }
    :into_the_wind => Monitor { tip: :one_and_a_half, swing: -46, tilt: 6 }
  }

  Rig { bow, stern: Monitor { is_open: false, swing: -100 } }
}

pub type Verdict = miss | too_little | turning | dousing

spec fn flow_ending_in(target: Block, streams: [Stream], flows: Readings) -> Int {
  from_bow = any flying in streams { flying.jet.outlet == :bow and target.contains(flying.end()) }
  from_stern = any flying in streams {
    flying.jet.outlet == :stern and target.contains(flying.end())
  }

  Int(from_bow) * flows.bow + Int(from_stern) * flows.stern
}

// How much water is landing on the target. It's the sum of those streams' figures.
pub fn Drill.flow_on_target(self, rig: Rig, unit: FlowUnit) -> Int {
  claim result
    == flow_ending_in(@target(), stream.all(rig, @range()), unit.read(hydraulics.flows(rig)))

  flows = hydraulics.flows(rig)
  stream.all(rig, @range()).sum(flying => if flying.landing == :target {
    unit.convert(flows.through(flying.jet.outlet))
  } else {
    0
  })
}

pub fn Drill.judge(self, rig: Rig) -> Verdict {
  spec is_reached = any flying in stream.all(rig, @range()) { @target().contains(flying.end()) }
  spec has_enough = @flow_on_target(rig, :gallons) >= @least_gpm

  // The turn is judged as the reader sees it, to the nearest hundred pound-feet.
  spec turn = recoil.drawn_turn(stream.all(rig, @range())).abs()
  spec is_steady = if @most_turn is some(most) { turn < (most + 50) * 1_000 } else { true }

  // It counts as a hit just when a stream's last point is in the target.
  claim (result != :miss) == is_reached

  // It douses the fire when all of the drill's terms are met, and only then.
  claim (result == :dousing) == (is_reached and has_enough and is_steady)
  claim (result == :too_little) == (is_reached and not has_enough)

  // No fire goes out with the valves shut, or on more water than the pump is moving.
  claim if result == :dousing { hydraulics.flows(rig).pump >= max(@least_gpm, 1) }

  // Whatever the table says, nobody is told that she's steady while she swings.
  claim if self == :hold_steady and result == :dousing { turn < 1_050_000 }

  streams = stream.all(rig, @range())
  if not streams.any(flying => flying.landing == :target) { return :miss }
  if @flow_on_target(rig, :gallons) < @least_gpm { return :too_little }
  if @most_turn is some(limit) and recoil.shove(streams).pound_feet() > limit { return :turning }
  :dousing
}

// A drill is judged in gallons. Even so, nobody is told that a flow isn't enough when it reads as
// much as the order asks for, or passes with one that reads less.
pub proof fn figures_bear_out_the_verdict(drill: Drill, rig: Rig, unit: FlowUnit) {
  spec ordered = unit.convert(drill.least_gpm)
  claim if drill.judge(rig) returns verdict and drill.flow_on_target(rig, unit) returns landed {
    (if verdict == :too_little { landed < ordered })
      and (if verdict == :dousing { landed >= ordered })
  }
}
