// What a stream can meet, and how a step is cut short where it does.
part of stream

// What there is to hit, and the wind over it. With nothing in it, it's open water in still air.
pub data Range { target: Block? = none, obstacles: List<Block> = [], wind: Wind = Wind {} }

pub type Landing = target | obstacle | water

pub fn Range.is_on_target(self, point: Point) -> Bool {
  @target is some(block) and block.contains(point)
}

fn Range.what_is_at(self, point: Point) -> Landing? {
  if @is_on_target(point) { return :target }
  if @obstacles.any(block => block.contains(point)) { return :obstacle }
  if point.up <= 0 { :water } else { none }
}

// A place along a step, in thousandths of the way.
const whole_step = 1_000
type Part = Int where 0 <= it <= whole_step

// How far along a step the water first meets something, or the whole step if it meets nothing.
fn Range.free_part(self, from: Point, step: Direction) -> Part {
  claim every part in 0..result { is_free(from, step, part, self) }
  claim result == whole_step or not is_free(from, step, result, self)

  // One part moves a point by at most one unit each way, so it's safe to skip as many parts as
  // there's room for. Most steps are nowhere near anything, and take one try.
  var tried = 0
  while tried < whole_step {
    invariant every part in 0..min(tried, whole_step) { is_free(from, step, part, self) }

    room = @room_around(partway(from, step, tried))
    if room <= 0 { return tried }
    prove every part in tried..min(tried + room, whole_step) {
      is_free(from, step, part, self)
    } by {
      skipped_part_is_free(self, from, step, tried, part)
    }

    tried += room
  }

  whole_step
}

// The gap to the nearest thing.
fn Range.room_around(self, point: Point) -> Int {
  claim (result > 0) == is_in_open_air(point, self)
  claim result <= point.up
  claim if @target is some(block) { result <= block.gap_to(point) }
  claim every block in @obstacles { result <= block.gap_to(point) }

  var room = point.up
  if @target is some(block) { room = min(room, block.gap_to(point)) }
  for block in @obstacles { room = min(room, block.gap_to(point)) }
  room
}

fn partway(from: Point, step: Direction, part: Part) -> Point {
  Point {
    ahead: from.ahead + cut(step.ahead, part),
    starboard: from.starboard + cut(step.starboard, part),
    up: from.up + cut(step.up, part),
  }
}

fn cut(length: Int, part: Part) -> Int {
  require -foot <= length <= foot

  (length * part + whole_step / 2).floor_div(whole_step)
}
