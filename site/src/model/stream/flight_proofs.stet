// What it means for a stream in still air to keep its bearing, and the lemmas that prove it does.
part of stream

// Seen from above, a step doesn't turn back from the first one, and strays from its line by no more
// than so many roundings to a thousandth of a foot can.
spec fn keeps_bearing(ahead: Int, starboard: Int, first: Point, roundings: Int) -> Bool {
  stray = ahead * first.starboard - starboard * first.ahead
  ahead * first.ahead >= 0
    and starboard * first.starboard >= 0
    and 2 * stray.abs() <= roundings * (first.ahead.abs() + first.starboard.abs())
}

spec fn holds_course(from: Point, to: Point, first: Point, roundings: Int) -> Bool {
  opaque
  keeps_bearing(to.ahead - from.ahead, to.starboard - from.starboard, first, roundings)
}

proof fn stretching_keeps_bearing(way: Direction, stretch: Stretch) {
  spec ahead = stretched(way.ahead, stretch)
  spec starboard = stretched(way.starboard, stretch)
  claim keeps_bearing(ahead, starboard, way, roundings: 1)

  spec ahead_error = ahead * same_length - way.ahead * stretch
  spec starboard_error = starboard * same_length - way.starboard * stretch
  prove 2 * (ahead_error * way.starboard).abs() <= same_length * way.starboard.abs()
  prove 2 * (starboard_error * way.ahead).abs() <= same_length * way.ahead.abs()

  // All that it strays is what the two roundings leave over.
  prove same_length * (ahead * way.starboard - starboard * way.ahead)
    == ahead_error * way.starboard - starboard_error * way.ahead
}

proof fn cutting_keeps_bearing(step: Direction, part: Part, first: Direction) {
  require keeps_bearing(step.ahead, step.starboard, first, roundings: 1)

  spec ahead = cut(step.ahead, part)
  spec starboard = cut(step.starboard, part)
  claim keeps_bearing(ahead, starboard, first, roundings: 2)

  spec ahead_error = ahead * whole_step - step.ahead * part
  spec starboard_error = starboard * whole_step - step.starboard * part
  spec stray = step.ahead * first.starboard - step.starboard * first.ahead
  product_is_bounded(ahead_error, whole_step / 2, first.starboard)
  product_is_bounded(starboard_error, whole_step / 2, first.ahead)
  product_is_bounded(part, whole_step, stray)

  // It strays by its share of what the whole step did, and by what its own roundings leave over.
  prove whole_step * (ahead * first.starboard - starboard * first.ahead)
    == stray * part + ahead_error * first.starboard - starboard_error * first.ahead
}

proof fn product_is_bounded(factor: Int, bound: Int, other: Int) {
  require factor.abs() <= bound
  claim (factor * other).abs() <= bound * other.abs()
}
