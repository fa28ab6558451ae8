// How the streams push and turn the boat.
import ./rig { Rig }
import ./space { Point, foot }
import ./stream { Range, Stream }

// The force that a stream puts on its monitor, in thousandths of a pound.
pub fn force(stream: Stream) -> Point {
  spec tip = stream.points[0]
  spec next = stream.points[1]

  // It's the first step of the drawn stream, reversed, times a reaction that's always positive.
  claim result.ahead == (tip.ahead - next.ahead) * stream.jet.reaction
  claim result.starboard == (tip.starboard - next.starboard) * stream.jet.reaction
  claim result.up == (tip.up - next.up) * stream.jet.reaction

  // So the boat is never pulled along after its water.
  claim result.ahead * (next.ahead - tip.ahead) <= 0
  claim result.starboard * (next.starboard - tip.starboard) <= 0

  // Only a wind can turn a later step back the way that the boat is pushed.
  claim if stream.wind.is_still() {
    every i in 1..stream.points.size {
      (from, to) = (stream.points[i - 1], stream.points[i])
      result.ahead * (to.ahead - from.ahead) <= 0
        and result.starboard * (to.starboard - from.starboard) <= 0
    }
  }

  (way, pounds) = (stream.jet.direction, stream.jet.reaction)
  Point { ahead: -way.ahead * pounds, starboard: -way.starboard * pounds, up: -way.up * pounds }
}

// How hard a stream turns the bow to starboard, in thousandths of a pound-foot.
fn moment(stream: Stream) -> Int {
  // The end of the boat that the stream comes from swings away from it.
  claim if stream.points[1].starboard < 0 {
    if stream.jet.outlet == :bow { result > 0 } else { result < 0 }
  }

  claim if stream.points[1].starboard > 0 {
    if stream.jet.outlet == :bow { result < 0 } else { result > 0 }
  }

  claim if stream.points[1].starboard == 0 { result == 0 }

  stream.jet.outlet.feet_ahead * force(stream).starboard
}

// What the streams do to the boat between them, in thousandths of a pound and of a pound-foot. The
// hull's buoyancy takes the part that presses down.
pub data Shove { ahead: Int = 0, starboard: Int = 0, turn: Int = 0 }

pub fn from_thousandths(amount: Int) -> F64 { F64(amount) / 1_000.0 }

// How hard the streams turn her bow to starboard, going by how each is drawn: its lever, times how
// far its first step goes to port, times its force.
pub spec fn drawn_turn(streams: [Stream]) -> Int {
  streams.sum(
    stream => stream.points[0].ahead / foot * -stream.points[1].starboard * stream.jet.reaction
  )
}

pub fn shove(streams: [Stream]) -> Shove {
  // The arrows, the figures and the drift all come from this. No stream is left out or reversed.
  claim result.ahead == streams.sum(stream => -stream.jet.direction.ahead * stream.jet.reaction)
  claim result.starboard
    == streams.sum(stream => -stream.jet.direction.starboard * stream.jet.reaction)
  claim result.turn == drawn_turn(streams)

  Shove {
    ahead: streams.sum(stream => force(stream).ahead),
    starboard: streams.sum(stream => force(stream).starboard),
    turn: streams.sum(moment),
  }
}

// The boat is pushed and turned just as she would be in still air, whatever her streams then meet.
pub proof fn wind_changes_no_shove(rig: Rig, range: Range) {
  claim if stream.all(rig, range) returns blown and stream.all(rig) returns still {
    shove(blown) == shove(still)
  }
}

pub fn Shove.pounds(self) -> Int {
  from_thousandths(@ahead).hypot(from_thousandths(@starboard)).round().to_int_clamped()
}

// Rounded to a hundred, since the model is no finer than that.
pub fn Shove.pound_feet(self) -> Int {
  claim result % 100 == 0 and (result - 50) * 1_000 <= @turn.abs() < (result + 50) * 1_000

  (@turn.abs() + 50_000) / 100_000 * 100
}

// The way that her bow turns.
pub fn Shove.side(self) -> Str {
  if @turn > 0 { "starboard" } else { "port" }
}

// Where the boat is, in feet from where she was let go, and how far she has turned to starboard.
pub data Pose { ahead: F64 = 0.0, starboard: F64 = 0.0, radians: F64 = 0.0 }
Pose is vector

// These suit a boat of some fifty tons, with the water that she drags along. They're in slugs, feet
// and seconds.
const mass = 4_000.0
const turning_inertia = 2_000_000.0
const damping = 0.12

// Where a steady shove takes the boat if nobody holds her. The monitors turn with her.
pub fn Shove.drift(self, seconds: F64) -> Pose {
  (ahead, starboard) = (from_thousandths(@ahead), from_thousandths(@starboard))
  steps = 100
  step = seconds / F64(steps)
  var pose = Pose {}, speed = Pose {}
  for _ in 0..steps {
    (sine, cosine) = (pose.radians.sin(), pose.radians.cos())
    acceleration = Pose {
      ahead: (ahead * cosine - starboard * sine) / mass,
      starboard: (ahead * sine + starboard * cosine) / mass,
      radians: from_thousandths(@turn) / turning_inertia,
    }

    gain = (acceleration - speed * damping) * step
    pose = pose + (speed + gain / 2.0) * step
    speed = speed + gain
  }

  pose
}
