// Flies a jet through the air until it meets something. The pictures draw these very points, so
// there's no second calculation of a hit that could disagree with them.
import ./jet { Direction, Jet }
import ./rig { Rig }
import ./space { Block, Point, feet, foot, from_feet }

const gravity = 32.17

// The air slows a stream by a factor of e over this many feet for each inch of bore, so a thick
// stream keeps its speed for longer than a thin one does.
const carry_per_inch = 85.0

// What there is to hit. With nothing in it, it's open water.
pub data Range { target: Block? = none, obstacles: List<Block> = [] }

pub type Landing = target | obstacle | water

pub fn Range.is_on_target(self, point: Point) -> Bool {
  @target is some(block) and block.contains(point)
}

fn Range.what_is_at(self, point: Point) -> Landing? {
  if @is_on_target(point) { return :target }
  if @obstacles.any(block => block.contains(point)) { return :obstacle }
  if point.up <= 0 { :water } else { none }
}

spec fn is_in_target(point: Point, range: Range) -> Bool {
  range.target is some(block) and block.contains(point)
}

spec fn is_in_open_air(point: Point, range: Range) -> Bool {
  point.up > 0
    and not is_in_target(point, range)
    and every block in range.obstacles { not block.contains(point) }
}

// It stops at the first thing that it meets, and no sooner. It's a hit if that's the target.
spec fn stops_at_first_thing(stream: Stream, range: Range) -> Bool {
  last = stream.points.size - 1
  (every i in 1..last { is_in_open_air(stream.points[i], range) })
    and not is_in_open_air(stream.points[last], range)
    and (stream.landing == :target) == is_in_target(stream.points[last], range)
}

// A place along a step, in thousandths of the way.
const whole_step = 1_000

// How deep rounding alone can put a line in something, in thousandths of a foot.
const skin = 3

spec fn is_between(low: Int, high: Int, from: Int, to: Int, part: Int) -> Bool {
  place = from * whole_step + (to - from) * part
  (low * foot + skin) * whole_step < place < (high * foot - skin) * whole_step
}

spec fn is_inside(block: Block, from: Point, to: Point, part: Int) -> Bool {
  is_between(block.aft, block.fore, from.ahead, to.ahead, part)
    and is_between(block.port, block.starboard, from.starboard, to.starboard, part)
    and is_between(block.bottom, block.top, from.up, to.up, part)
}

// The line that's drawn between two points never goes into the target, an obstacle or the sea.
spec fn goes_through_nothing(from: Point, to: Point, range: Range) -> Bool {
  every part in 0..=whole_step {
    from.up * whole_step + (to.up - from.up) * part >= -skin * whole_step
      and not (range.target is some(target) and is_inside(target, from, to, part))
      and every block in range.obstacles { not is_inside(block, from, to, part) }
  }
}

// Seen from above, a step doesn't turn back from the first one, and strays from its line by no more
// than rounding to a thousandth of a foot can.
spec fn keeps_bearing(ahead: Int, starboard: Int, first: Point) -> Bool {
  stray = ahead * first.starboard - starboard * first.ahead
  ahead * first.ahead >= 0
    and starboard * first.starboard >= 0
    and 2 * stray.abs() <= first.ahead.abs() + first.starboard.abs()
}

// The points are a foot apart.
pub type Stream {
  pub readonly jet: Jet,
  pub readonly points: List<Point>,
  pub readonly landing: Landing,
}
  // It starts at its monitor, and sets off the way that the jet points.
  claim @points.size >= 2 and @points[0] == jet.origin(@jet.outlet)
  claim @points[1].ahead - @points[0].ahead == @jet.direction.ahead
  claim @points[1].starboard - @points[0].starboard == @jet.direction.starboard
  claim @points[1].up - @points[0].up == @jet.direction.up
  // The rest of it follows that first step.
  claim every i in 1..@points.size {
    (from, to) = (@points[i - 1], @points[i])
    keeps_bearing(to.ahead - from.ahead, to.starboard - from.starboard, @jet.direction)
  }

pub fn Stream.end(self) -> Point { @points[@points.size - 1] }

// How many feet it covers over the water.
pub fn Stream.reach(self) -> Int { @points[0].level_feet_to(@end()).round().to_int_clamped() }

// One stream for each outlet that's open, with the bow's first.
pub fn all(rig: Rig, range: Range = Range {}) -> List<Stream> {
  claim every stream in result { rig.monitor(stream.jet.outlet).is_open }
  claim result.size == Int(rig.bow.is_open) + Int(rig.stern.is_open)
  claim every stream in result {
    (stream.landing == :target) == range.is_on_target(stream.end())
  }

  claim if rig.bow.is_open { result[0].jet.outlet == :bow }
  claim if rig.stern.is_open { result[result.size - 1].jet.outlet == :stern }
  claim every stream in result { stops_at_first_thing(stream, range) }

  // This leaves out the first step, which is still inside the barrel.
  claim every stream in result {
    every i in 2..stream.points.size {
      goes_through_nothing(stream.points[i - 1], stream.points[i], range)
    }
  }

  // Its first step is the way that the reader has swung and tilted its own monitor.
  claim every stream in result {
    monitor = if stream.jet.outlet == :bow { rig.bow } else { rig.stern }
    jet.is_aimed_as(stream.jet.direction, monitor, stream.jet.outlet)
  }

  var streams = List<Stream>()
  if jet.from_outlet(rig, :bow) is some(bow) { streams.push(fly(bow, range)) }
  if jet.from_outlet(rig, :stern) is some(stern) { streams.push(fly(stern, range)) }
  streams
}

fn fly(source: Jet, range: Range) -> Stream {
  claim identical(result.jet, source)

  // It's a hit if the stream ends in the target, and not otherwise.
  claim (result.landing == :target) == range.is_on_target(result.end())

  // On its way it doesn't pass through the target, an obstacle or the sea.
  claim stops_at_first_thing(result, range)

  start = jet.origin(source.outlet)
  first_level = level_feet(source.direction)
  var points: List<Point> = [start, moved(start, source.direction)]
  var velocity = launch_velocity(source)
  loop {
    here = points[points.size - 1]
    if range.what_is_at(here) is some(landing) { return Stream { jet: source, points, landing } }
    velocity = velocity.after_a_foot(carry_per_inch * source.tip.inches)
    points.push(moved(here, velocity.step(source.direction, first_level)))
  }
}

fn moved(point: Point, step: Point) -> Point {
  Point {
    ahead: point.ahead + step.ahead,
    starboard: point.starboard + step.starboard,
    up: point.up + step.up,
  }
}

// In feet a second. With no wind, a stream stays in the upright plane that it starts in.
data Velocity { level: F64 = 0.0, up: F64 = 0.0 }
Velocity is vector

fn launch_velocity(source: Jet) -> Velocity {
  way = source.direction
  Velocity { level: level_feet(way), up: feet(way.up) } * source.feet_per_second
}

fn level_feet(way: Direction) -> F64 { feet(way.ahead).hypot(feet(way.starboard)) }

fn Velocity.speed(self) -> F64 { (@level * @level + @up * @up).sqrt() }

fn Velocity.after_a_foot(self, carry: F64) -> Velocity {
  self * (1.0 - 1.0 / carry) - Velocity { up: gravity / @speed() }
}

// How much farther a step goes over the water than the first one did, in parts of `same_length`.
// The steepest stream needs almost four times. The range keeps a browser's arithmetic in 32 bits.
const stretch_bits = 18
const same_length = 1 << stretch_bits
type Stretch = Int where 0 <= it <= 8 * same_length

// The next foot of a stream whose first step went `first_level` feet over the water.
fn Velocity.step(self, first: Direction, first_level: F64) -> Point {
  claim keeps_bearing(result.ahead, result.starboard, first)

  speed = @speed()
  stretch =
    (@level / (speed * first_level) * F64(same_length) + 0.5).to_int_clamped(0, 8 * same_length)
  proof stretching_keeps_bearing(first, stretch)
  Point {
    ahead: stretched(first.ahead, stretch),
    starboard: stretched(first.starboard, stretch),
    up: from_feet(@up / speed),
  }
}

fn stretched(length: Int, stretch: Stretch) -> Int {
  require -foot <= length <= foot

  (length * stretch + same_length / 2) >> stretch_bits
}

proof fn stretching_keeps_bearing(way: Direction, stretch: Stretch) {
  spec ahead = stretched(way.ahead, stretch)
  spec starboard = stretched(way.starboard, stretch)
  claim keeps_bearing(ahead, starboard, way)

  spec ahead_error = ahead * same_length - way.ahead * stretch
  spec starboard_error = starboard * same_length - way.starboard * stretch
  prove 2 * (ahead_error * way.starboard).abs() <= same_length * way.starboard.abs()
  prove 2 * (starboard_error * way.ahead).abs() <= same_length * way.ahead.abs()

  // All that it strays is what the two roundings leave over.
  prove same_length * (ahead * way.starboard - starboard * way.ahead)
    == ahead_error * way.starboard - starboard_error * way.ahead
}
