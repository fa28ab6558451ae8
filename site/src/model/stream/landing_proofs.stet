// What it means for a stream to stop at the first thing that it meets and to cut no corner, and the
// lemmas that prove it does.
part of stream

spec fn is_in_target(point: Point, range: Range) -> Bool {
  range.target is some(block) and block.contains(point)
}

spec fn is_in_open_air(point: Point, range: Range) -> Bool {
  point.up > 0
    and not is_in_target(point, range)
    and every block in range.obstacles { not block.contains(point) }
}

// It stops at the first thing that it meets, and no sooner. It's a hit if that's the target.
spec fn stops_at_first_thing(stream: Stream, range: Range) -> Bool {
  last = stream.points.size - 1
  (every i in 1..last { is_in_open_air(stream.points[i], range) })
    and not is_in_open_air(stream.points[last], range)
    and (stream.landing == :target) == is_in_target(stream.points[last], range)
}

// How deep rounding alone can put a line in something, in thousandths of a foot.
const skin = 3

spec fn is_between(low: Int, high: Int, from: Int, to: Int, part: Int) -> Bool {
  place = from * whole_step + (to - from) * part
  (low * foot + skin) * whole_step < place < (high * foot - skin) * whole_step
}

spec fn is_inside(block: Block, from: Point, to: Point, part: Int) -> Bool {
  is_between(block.aft, block.fore, from.ahead, to.ahead, part)
    and is_between(block.port, block.starboard, from.starboard, to.starboard, part)
    and is_between(block.bottom, block.top, from.up, to.up, part)
}

spec fn is_clear(from: Point, to: Point, part: Int, range: Range) -> Bool {
  from.up * whole_step + (to.up - from.up) * part >= -skin * whole_step
    and not (range.target is some(target) and is_inside(target, from, to, part))
    and every block in range.obstacles { not is_inside(block, from, to, part) }
}

// The line that's drawn between two points never goes into the target, an obstacle or the sea.
spec fn goes_through_nothing(from: Point, to: Point, range: Range) -> Bool {
  opaque
  every part in 0..=whole_step { is_clear(from, to, part, range) }
}

spec fn is_free(from: Point, step: Direction, part: Part, range: Range) -> Bool {
  opaque
  is_in_open_air(partway(from, step, part), range)
}

proof fn skipped_part_is_free(range: Range, from: Point, step: Direction, tried: Part, part: Part) {
  require tried <= part < tried + range.room_around(partway(from, step, tried))
  claim is_free(from, step, part, range)

  cut_grows_slowly(step.ahead, tried, part)
  cut_grows_slowly(step.starboard, tried, part)
  cut_grows_slowly(step.up, tried, part)
}

proof fn cut_grows_slowly(length: Int, less: Part, more: Part) {
  require -foot <= length <= foot and less <= more
  claim (cut(length, more) - cut(length, less)).abs() <= more - less
}

proof fn free_part_goes_through_nothing(range: Range, from: Point, step: Direction, free: Part) {
  require free > 0 and every part in 0..free { is_free(from, step, part, range) }
  claim goes_through_nothing(from, partway(from, step, free), range)

  // Each place on the line is within rounding of one that was tried, and found to be open air.
  prove every part in 0..=whole_step { is_clear(from, partway(from, step, free), part, range) } by {
    place_is_clear(range, from, step, free, part)
  }
}

spec fn tried_near(part: Int, free: Int) -> Int { (free - 1) * part / whole_step }

proof fn place_is_clear(range: Range, from: Point, step: Direction, free: Part, part: Part) {
  require free > 0 and every tried in 0..free { is_free(from, step, tried, range) }
  claim is_clear(from, partway(from, step, free), part, range)

  cuts_are_near(step.ahead, free, part)
  cuts_are_near(step.starboard, free, part)
  cuts_are_near(step.up, free, part)
  prove is_free(from, step, tried_near(part, free), range)
}

proof fn cuts_are_near(length: Int, free: Part, part: Part) {
  require -foot <= length <= foot and free > 0

  spec tried = tried_near(part, free)
  claim 0 <= tried < free
  claim (cut(length, free) * part - cut(length, tried) * whole_step).abs() <= skin * whole_step

  spec error = cut(length, free) * whole_step - length * free
  spec lag = free * part - tried * whole_step
  prove 2 * (error * part).abs() <= whole_step * whole_step

  // They differ by a share of the cut's rounding, and by how far the tried place lags behind.
  prove whole_step * (cut(length, free) * part - length * tried) == error * part + length * lag
}
