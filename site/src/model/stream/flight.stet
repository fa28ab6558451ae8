// How the air and gravity move the water, a step at a time.
part of stream

const gravity = 32.17

// The air slows a stream by a factor of e over this many feet of it for each inch of bore, so a
// thick stream keeps its speed for longer than a thin one does.
const carry_per_inch = 85.0

// In feet a second: along the barrel's bearing, to the right of it, and up. Only a wind moves a
// stream out of the upright plane that it starts in.
data Velocity { level: F64 = 0.0, right: F64 = 0.0, up: F64 = 0.0 }
Velocity is vector

fn launch_velocity(source: Jet) -> Velocity {
  way = source.direction
  Velocity { level: level_feet(way), up: feet(way.up) } * source.feet_per_second
}

fn Velocity.speed(self) -> F64 { (@level * @level + @right * @right + @up * @up).sqrt() }

// The air as one jet meets it.
data Air { velocity: Velocity, speed: F64, carry: F64 }

fn air_around(source: Jet, blowing: Wind) -> Air {
  (bearing, from, speed) = (bearing_of(source.direction), blowing.from, blowing.feet_per_second())
  way = Velocity {
    level: from.to_ahead * bearing.ahead + from.to_starboard * bearing.starboard,
    right: from.to_starboard * bearing.ahead - from.to_ahead * bearing.starboard,
  }

  Air { velocity: way * speed, speed, carry: carry_per_inch * source.tip.inches }
}

// A step lasts until the water or the wind has gone a foot. Going by the water alone wouldn't do,
// since a head wind can bring a lob to a standstill.
fn Velocity.steps_per_second(self, air: Air) -> F64 { max(@speed(), air.speed) }

fn Velocity.after_a_step(self, air: Air) -> Velocity {
  (rate, through_air) = (@steps_per_second(air), self - air.velocity)
  kept = 1.0 - through_air.speed() / rate / air.carry
  air.velocity + through_air * kept - Velocity { up: gravity / rate }
}

// The next step of a stream in a wind.
fn Velocity.bent_step(self, bearing: Bearing, air: Air) -> Direction {
  way = self / @steps_per_second(air)
  Point {
    ahead: from_feet(way.level * bearing.ahead - way.right * bearing.starboard),
    starboard: from_feet(way.level * bearing.starboard + way.right * bearing.ahead),
    up: from_feet(way.up),
  }
}

// How much farther a step goes over the water than the first one did, in parts of `same_length`.
// The steepest stream needs almost four times. The range keeps a browser's arithmetic in 32 bits.
const stretch_bits = 18
const same_length = 1 << stretch_bits
type Stretch = Int where 0 <= it <= 8 * same_length

// The next foot of a stream in still air, whose first step went `first_level` feet over the water.
fn Velocity.straight_step(self, first: Direction, first_level: F64) -> Direction {
  claim keeps_bearing(result.ahead, result.starboard, first, roundings: 1)

  speed = @speed()
  stretch =
    (@level / (speed * first_level) * F64(same_length) + 0.5).to_int_clamped(0, 8 * same_length)
  proof stretching_keeps_bearing(first, stretch)
  Point {
    ahead: stretched(first.ahead, stretch),
    starboard: stretched(first.starboard, stretch),
    up: from_feet(@up / speed),
  }
}

fn stretched(length: Int, stretch: Stretch) -> Int {
  require -foot <= length <= foot

  (length * stretch + same_length / 2) >> stretch_bits
}

// A level foot, in the way that a barrel points.
data Bearing { ahead: F64, starboard: F64 }

fn bearing_of(way: Direction) -> Bearing {
  level = level_feet(way)
  Bearing { ahead: feet(way.ahead) / level, starboard: feet(way.starboard) / level }
}

fn level_feet(way: Direction) -> F64 { feet(way.ahead).hypot(feet(way.starboard)) }
