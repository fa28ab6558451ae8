// Flies a jet through the air until it meets something. The pictures draw these very points, so
// there's no second calculation of a hit that could disagree with them.
import ./jet { Direction, Jet }
import ./rig { Outlet, Rig }
import ./space { Block, Point, feet, foot, from_feet }
import ./wind { Wind }

const gravity = 32.17

// The air slows a stream by a factor of e over this many feet of it for each inch of bore, so a
// thick stream keeps its speed for longer than a thin one does.
const carry_per_inch = 85.0

// What there is to hit, and the wind over it. With nothing in it, it's open water in still air.
pub data Range { target: Block? = none, obstacles: List<Block> = [], wind: Wind = Wind {} }

pub type Landing = target | obstacle | water

pub fn Range.is_on_target(self, point: Point) -> Bool {
  @target is some(block) and block.contains(point)
}

fn Range.what_is_at(self, point: Point) -> Landing? {
  if @is_on_target(point) { return :target }
  if @obstacles.any(block => block.contains(point)) { return :obstacle }
  if point.up <= 0 { :water } else { none }
}

spec fn is_in_target(point: Point, range: Range) -> Bool {
  range.target is some(block) and block.contains(point)
}

spec fn is_in_open_air(point: Point, range: Range) -> Bool {
  point.up > 0
    and not is_in_target(point, range)
    and every block in range.obstacles { not block.contains(point) }
}

// It stops at the first thing that it meets, and no sooner. It's a hit if that's the target.
spec fn stops_at_first_thing(stream: Stream, range: Range) -> Bool {
  last = stream.points.size - 1
  (every i in 1..last { is_in_open_air(stream.points[i], range) })
    and not is_in_open_air(stream.points[last], range)
    and (stream.landing == :target) == is_in_target(stream.points[last], range)
}

// A place along a step, in thousandths of the way.
const whole_step = 1_000
type Part = Int where 0 <= it <= whole_step

// How deep rounding alone can put a line in something, in thousandths of a foot.
const skin = 3

spec fn is_between(low: Int, high: Int, from: Int, to: Int, part: Int) -> Bool {
  place = from * whole_step + (to - from) * part
  (low * foot + skin) * whole_step < place < (high * foot - skin) * whole_step
}

spec fn is_inside(block: Block, from: Point, to: Point, part: Int) -> Bool {
  is_between(block.aft, block.fore, from.ahead, to.ahead, part)
    and is_between(block.port, block.starboard, from.starboard, to.starboard, part)
    and is_between(block.bottom, block.top, from.up, to.up, part)
}

spec fn is_clear(from: Point, to: Point, part: Int, range: Range) -> Bool {
  from.up * whole_step + (to.up - from.up) * part >= -skin * whole_step
    and not (range.target is some(target) and is_inside(target, from, to, part))
    and every block in range.obstacles { not is_inside(block, from, to, part) }
}

// The line that's drawn between two points never goes into the target, an obstacle or the sea.
spec fn goes_through_nothing(from: Point, to: Point, range: Range) -> Bool {
  opaque
  every part in 0..=whole_step { is_clear(from, to, part, range) }
}

// Seen from above, a step doesn't turn back from the first one, and strays from its line by no more
// than so many roundings to a thousandth of a foot can.
spec fn keeps_bearing(ahead: Int, starboard: Int, first: Point, roundings: Int) -> Bool {
  stray = ahead * first.starboard - starboard * first.ahead
  ahead * first.ahead >= 0
    and starboard * first.starboard >= 0
    and 2 * stray.abs() <= roundings * (first.ahead.abs() + first.starboard.abs())
}

spec fn holds_course(from: Point, to: Point, first: Point, roundings: Int) -> Bool {
  opaque
  keeps_bearing(to.ahead - from.ahead, to.starboard - from.starboard, first, roundings)
}

// The points are a foot apart, except that the last step is cut short where it meets something, and
// that they're closer wherever the water is slower than the wind.
pub type Stream {
  pub readonly jet: Jet,
  pub readonly wind: Wind,
  pub readonly points: List<Point>,
  pub readonly landing: Landing,
}
  // It starts at its monitor, and sets off the way that the jet points.
  claim @points.size >= 2 and @points[0] == jet.origin(@jet.outlet)
  claim @points[1].ahead - @points[0].ahead == @jet.direction.ahead
  claim @points[1].starboard - @points[0].starboard == @jet.direction.starboard
  claim @points[1].up - @points[0].up == @jet.direction.up
  // In still air, the rest of it follows that first step.
  claim if @wind.is_still() {
    every i in 1..@points.size {
      roundings = if i == @points.size - 1 { 2 } else { 1 }
      holds_course(@points[i - 1], @points[i], @jet.direction, roundings)
    }
  }

pub fn Stream.end(self) -> Point { @points[@points.size - 1] }

// How many feet out it comes down, along its barrel's bearing. That's negative if it's blown back
// behind its monitor.
pub fn Stream.reach(self) -> Int {
  (tip, end, bearing) = (@points[0], @end(), bearing_of(@jet.direction))
  out = feet(end.ahead - tip.ahead) * bearing.ahead
    + feet(end.starboard - tip.starboard) * bearing.starboard
  out.round().to_int_clamped()
}

// One stream for each outlet that's open, with the bow's first.
pub fn all(rig: Rig, range: Range = Range {}) -> List<Stream> {
  claim every stream in result { rig.monitor(stream.jet.outlet).is_open }
  claim result.size == Int(rig.bow.is_open) + Int(rig.stern.is_open)
  claim every stream in result {
    (stream.landing == :target) == range.is_on_target(stream.end())
  }

  claim if rig.bow.is_open { result[0].jet.outlet == :bow }
  claim if rig.stern.is_open { result[result.size - 1].jet.outlet == :stern }
  claim every stream in result { stops_at_first_thing(stream, range) }

  // It flies in the range's wind, but leaves its tip as a jet that knows nothing of any wind.
  claim every stream in result {
    stream.wind == range.wind
      and identical(jet.from_outlet(rig, stream.jet.outlet), some(stream.jet))
  }

  // This leaves out the first step, which is still inside the barrel.
  claim every stream in result {
    every i in 2..stream.points.size {
      goes_through_nothing(stream.points[i - 1], stream.points[i], range)
    }
  }

  // Its first step is the way that the reader has swung and tilted its own monitor.
  claim every stream in result {
    monitor = if stream.jet.outlet == :bow { rig.bow } else { rig.stern }
    jet.is_aimed_as(stream.jet.direction, monitor, stream.jet.outlet)
  }

  // Flying one outlet by itself gives the very same stream.
  claim every stream in result {
    identical(from_outlet(rig, stream.jet.outlet, range), some(stream))
  }

  var streams = List<Stream>()
  if from_outlet(rig, :bow, range) is some(bow) { streams.push(bow) }
  if from_outlet(rig, :stern, range) is some(stern) { streams.push(stern) }
  streams
}

// A shut outlet has no stream.
pub fn from_outlet(rig: Rig, outlet: Outlet, range: Range = Range {}) -> Stream? {
  claim (result is none) == not rig.monitor(outlet).is_open

  fly(try jet.from_outlet(rig, outlet), range)
}

fn fly(source: Jet, range: Range) -> Stream {
  claim identical(result.jet, source) and result.wind == range.wind

  // It's a hit if the stream ends in the target, and not otherwise.
  claim (result.landing == :target) == range.is_on_target(result.end())

  // On its way it doesn't pass through the target, an obstacle or the sea.
  claim stops_at_first_thing(result, range)
  claim every i in 2..result.points.size {
    goes_through_nothing(result.points[i - 1], result.points[i], range)
  }

  start = jet.origin(source.outlet)
  (first_level, bearing) = (level_feet(source.direction), bearing_of(source.direction))
  air = air_around(source, range.wind)
  var points: List<Point> = [start, partway(start, source.direction, whole_step)]
  var velocity = launch_velocity(source)
  loop {
    spec last = points.size - 1

    // Only a step that has met something is cut short, and so rounded twice.
    invariant if range.wind.is_still() {
      (every i in 1..last { holds_course(points[i - 1], points[i], source.direction, 1) })
        and holds_course(points[last - 1], points[last], source.direction, 2)
    }

    invariant if range.wind.is_still() and is_in_open_air(points[last], range) {
      holds_course(points[last - 1], points[last], source.direction, 1)
    }

    here = points[points.size - 1]
    if range.what_is_at(here) is some(landing) {
      return Stream { jet: source, wind: range.wind, points, landing }
    }

    velocity = velocity.after_a_step(air)
    step = if range.wind.is_still() {
      velocity.straight_step(source.direction, first_level)
    } else {
      velocity.bent_step(bearing, air)
    }

    free = range.free_part(here, step)
    proof if range.wind.is_still() { cutting_keeps_bearing(step, free, source.direction) }
    proof free_part_goes_through_nothing(range, here, step, free)
    points.push(partway(here, step, free))
  }
}

spec fn is_free(from: Point, step: Direction, part: Part, range: Range) -> Bool {
  opaque
  is_in_open_air(partway(from, step, part), range)
}

// How far along a step the water first meets something, or the whole step if it meets nothing.
fn Range.free_part(self, from: Point, step: Direction) -> Part {
  claim every part in 0..result { is_free(from, step, part, self) }
  claim result == whole_step or not is_free(from, step, result, self)

  // One part moves a point by at most one unit each way, so it's safe to skip as many parts as
  // there's room for. Most steps are nowhere near anything, and take one try.
  var tried = 0
  while tried < whole_step {
    invariant every part in 0..min(tried, whole_step) { is_free(from, step, part, self) }

    room = @room_around(partway(from, step, tried))
    if room <= 0 { return tried }
    prove every part in tried..min(tried + room, whole_step) {
      is_free(from, step, part, self)
    } by {
      skipped_part_is_free(self, from, step, tried, part)
    }

    tried += room
  }

  whole_step
}

// The gap to the nearest thing.
fn Range.room_around(self, point: Point) -> Int {
  claim (result > 0) == is_in_open_air(point, self)
  claim result <= point.up
  claim if @target is some(block) { result <= block.gap_to(point) }
  claim every block in @obstacles { result <= block.gap_to(point) }

  var room = point.up
  if @target is some(block) { room = min(room, block.gap_to(point)) }
  for block in @obstacles { room = min(room, block.gap_to(point)) }
  room
}

fn partway(from: Point, step: Direction, part: Part) -> Point {
  Point {
    ahead: from.ahead + cut(step.ahead, part),
    starboard: from.starboard + cut(step.starboard, part),
    up: from.up + cut(step.up, part),
  }
}

fn cut(length: Int, part: Part) -> Int {
  require -foot <= length <= foot

  (length * part + whole_step / 2).floor_div(whole_step)
}

// A level foot, in the way that a barrel points.
data Bearing { ahead: F64, starboard: F64 }

fn bearing_of(way: Direction) -> Bearing {
  level = level_feet(way)
  Bearing { ahead: feet(way.ahead) / level, starboard: feet(way.starboard) / level }
}

// In feet a second: along the barrel's bearing, to the right of it, and up. Only a wind moves a
// stream out of the upright plane that it starts in.
data Velocity { level: F64 = 0.0, right: F64 = 0.0, up: F64 = 0.0 }
Velocity is vector

fn launch_velocity(source: Jet) -> Velocity {
  way = source.direction
  Velocity { level: level_feet(way), up: feet(way.up) } * source.feet_per_second
}

fn level_feet(way: Direction) -> F64 { feet(way.ahead).hypot(feet(way.starboard)) }

fn Velocity.speed(self) -> F64 { (@level * @level + @right * @right + @up * @up).sqrt() }

// The air as one jet meets it.
data Air { velocity: Velocity, speed: F64, carry: F64 }

fn air_around(source: Jet, blowing: Wind) -> Air {
  (bearing, from, speed) = (bearing_of(source.direction), blowing.from, blowing.feet_per_second())
  way = Velocity {
    level: from.to_ahead * bearing.ahead + from.to_starboard * bearing.starboard,
    right: from.to_starboard * bearing.ahead - from.to_ahead * bearing.starboard,
  }

  Air { velocity: way * speed, speed, carry: carry_per_inch * source.tip.inches }
}

// A step lasts until the water or the wind has gone a foot. Going by the water alone wouldn't do,
// since a head wind can bring a lob to a standstill.
fn Velocity.steps_per_second(self, air: Air) -> F64 { max(@speed(), air.speed) }

fn Velocity.after_a_step(self, air: Air) -> Velocity {
  (rate, through_air) = (@steps_per_second(air), self - air.velocity)
  kept = 1.0 - through_air.speed() / rate / air.carry
  air.velocity + through_air * kept - Velocity { up: gravity / rate }
}

// The next step of a stream in a wind.
fn Velocity.bent_step(self, bearing: Bearing, air: Air) -> Direction {
  way = self / @steps_per_second(air)
  Point {
    ahead: from_feet(way.level * bearing.ahead - way.right * bearing.starboard),
    starboard: from_feet(way.level * bearing.starboard + way.right * bearing.ahead),
    up: from_feet(way.up),
  }
}

// How much farther a step goes over the water than the first one did, in parts of `same_length`.
// The steepest stream needs almost four times. The range keeps a browser's arithmetic in 32 bits.
const stretch_bits = 18
const same_length = 1 << stretch_bits
type Stretch = Int where 0 <= it <= 8 * same_length

// The next foot of a stream in still air, whose first step went `first_level` feet over the water.
fn Velocity.straight_step(self, first: Direction, first_level: F64) -> Direction {
  claim keeps_bearing(result.ahead, result.starboard, first, roundings: 1)

  speed = @speed()
  stretch =
    (@level / (speed * first_level) * F64(same_length) + 0.5).to_int_clamped(0, 8 * same_length)
  proof stretching_keeps_bearing(first, stretch)
  Point {
    ahead: stretched(first.ahead, stretch),
    starboard: stretched(first.starboard, stretch),
    up: from_feet(@up / speed),
  }
}

fn stretched(length: Int, stretch: Stretch) -> Int {
  require -foot <= length <= foot

  (length * stretch + same_length / 2) >> stretch_bits
}

proof fn stretching_keeps_bearing(way: Direction, stretch: Stretch) {
  spec ahead = stretched(way.ahead, stretch)
  spec starboard = stretched(way.starboard, stretch)
  claim keeps_bearing(ahead, starboard, way, roundings: 1)

  spec ahead_error = ahead * same_length - way.ahead * stretch
  spec starboard_error = starboard * same_length - way.starboard * stretch
  prove 2 * (ahead_error * way.starboard).abs() <= same_length * way.starboard.abs()
  prove 2 * (starboard_error * way.ahead).abs() <= same_length * way.ahead.abs()

  // All that it strays is what the two roundings leave over.
  prove same_length * (ahead * way.starboard - starboard * way.ahead)
    == ahead_error * way.starboard - starboard_error * way.ahead
}

proof fn cutting_keeps_bearing(step: Direction, part: Part, first: Direction) {
  require keeps_bearing(step.ahead, step.starboard, first, roundings: 1)

  spec ahead = cut(step.ahead, part)
  spec starboard = cut(step.starboard, part)
  claim keeps_bearing(ahead, starboard, first, roundings: 2)

  spec ahead_error = ahead * whole_step - step.ahead * part
  spec starboard_error = starboard * whole_step - step.starboard * part
  spec stray = step.ahead * first.starboard - step.starboard * first.ahead
  product_is_bounded(ahead_error, whole_step / 2, first.starboard)
  product_is_bounded(starboard_error, whole_step / 2, first.ahead)
  product_is_bounded(part, whole_step, stray)

  // It strays by its share of what the whole step did, and by what its own roundings leave over.
  prove whole_step * (ahead * first.starboard - starboard * first.ahead)
    == stray * part + ahead_error * first.starboard - starboard_error * first.ahead
}

proof fn product_is_bounded(factor: Int, bound: Int, other: Int) {
  require factor.abs() <= bound
  claim (factor * other).abs() <= bound * other.abs()
}

proof fn skipped_part_is_free(range: Range, from: Point, step: Direction, tried: Part, part: Part) {
  require tried <= part < tried + range.room_around(partway(from, step, tried))
  claim is_free(from, step, part, range)

  cut_grows_slowly(step.ahead, tried, part)
  cut_grows_slowly(step.starboard, tried, part)
  cut_grows_slowly(step.up, tried, part)
}

proof fn cut_grows_slowly(length: Int, less: Part, more: Part) {
  require -foot <= length <= foot and less <= more
  claim (cut(length, more) - cut(length, less)).abs() <= more - less
}

proof fn free_part_goes_through_nothing(range: Range, from: Point, step: Direction, free: Part) {
  require free > 0 and every part in 0..free { is_free(from, step, part, range) }
  claim goes_through_nothing(from, partway(from, step, free), range)

  // Each place on the line is within rounding of one that was tried, and found to be open air.
  prove every part in 0..=whole_step { is_clear(from, partway(from, step, free), part, range) } by {
    place_is_clear(range, from, step, free, part)
  }
}

spec fn tried_near(part: Int, free: Int) -> Int { (free - 1) * part / whole_step }

proof fn place_is_clear(range: Range, from: Point, step: Direction, free: Part, part: Part) {
  require free > 0 and every tried in 0..free { is_free(from, step, tried, range) }
  claim is_clear(from, partway(from, step, free), part, range)

  cuts_are_near(step.ahead, free, part)
  cuts_are_near(step.starboard, free, part)
  cuts_are_near(step.up, free, part)
  prove is_free(from, step, tried_near(part, free), range)
}

proof fn cuts_are_near(length: Int, free: Part, part: Part) {
  require -foot <= length <= foot and free > 0

  spec tried = tried_near(part, free)
  claim 0 <= tried < free
  claim (cut(length, free) * part - cut(length, tried) * whole_step).abs() <= skin * whole_step

  spec error = cut(length, free) * whole_step - length * free
  spec lag = free * part - tried * whole_step
  prove 2 * (error * part).abs() <= whole_step * whole_step

  // They differ by a share of the cut's rounding, and by how far the tried place lags behind.
  prove whole_step * (cut(length, free) * part - length * tried) == error * part + length * lag
}
