// Places in the harbor. They're in whole thousandths of a foot, so that rules about them are exact.

pub const foot = 1_000

// Measured from the middle of the boat, at the waterline. It also serves for a direction or a
// force.
pub data Point { ahead: Int = 0, starboard: Int = 0, up: Int = 0 }

pub fn feet(length: Int) -> F64 { F64(length) / F64(foot) }

pub fn from_feet(length: F64) -> Int { (length * F64(foot)).round().to_int_clamped() }

pub fn Point.distance_to(self, other: Point) -> Int {
  from_feet(@level_feet_to(other).hypot(feet(other.up - @up)))
}

// The distance as it would be measured on a chart.
pub fn Point.level_feet_to(self, other: Point) -> F64 {
  feet(other.ahead - @ahead).hypot(feet(other.starboard - @starboard))
}

// A box whose sides are square to the boat. Its limits are in whole feet.
pub data Block { aft: i16, fore: i16, port: i16, starboard: i16, bottom: i16, top: i16 }

pub fn Block.contains(self, point: Point) -> Bool {
  Int(@aft) * foot <= point.ahead <= Int(@fore) * foot
    and Int(@port) * foot <= point.starboard <= Int(@starboard) * foot
    and Int(@bottom) * foot <= point.up <= Int(@top) * foot
}

// How far a point is outside it, along the axis where that's farthest. It's zero on a face, and
// negative within.
pub fn Block.gap_to(self, point: Point) -> Int {
  level = max(gap(@aft, @fore, point.ahead), gap(@port, @starboard, point.starboard))
  max(level, gap(@bottom, @top, point.up))
}

fn gap(low: i16, high: i16, place: Int) -> Int {
  max(Int(low) * foot - place, place - Int(high) * foot)
}

// The distance to its nearest part, as it would be measured on a chart.
pub fn Block.level_feet_to(self, point: Point) -> F64 {
  (along, across) = (gap(@aft, @fore, point.ahead), gap(@port, @starboard, point.starboard))
  feet(max(along, 0)).hypot(feet(max(across, 0)))
}

pub fn Block.center(self) -> Point {
  Point {
    ahead: midway(@aft, @fore),
    starboard: midway(@port, @starboard),
    up: midway(@bottom, @top),
  }
}

fn midway(low: Int, high: Int) -> Int { (low + high) * foot / 2 }

test "a block contains its faces, and nothing beyond them" {
  block = Block { aft: 1, fore: 2, port: 3, starboard: 4, bottom: 5, top: 6 }
  low = Point { ahead: 1_000, starboard: 3_000, up: 5_000 }
  high = Point { ahead: 2_000, starboard: 4_000, up: 6_000 }
  expect block.contains(low) and block.contains(high)

  (corner, outward) = each((low, -1), (high, 1))
  expect not block.contains(Point { ..corner, ahead: corner.ahead + outward })
  expect not block.contains(Point { ..corner, starboard: corner.starboard + outward })
  expect not block.contains(Point { ..corner, up: corner.up + outward })
}

test "from above, a block's nearest part is a side or a corner" {
  block = Block { aft: 10, fore: 20, port: -5, starboard: 5, bottom: 0, top: 1 }
  expect block.level_feet_to(Point { ahead: 12_000, starboard: -9_000, up: 50_000 }) == 4.0
  expect block.level_feet_to(Point { ahead: 23_000, starboard: 9_000 }) == 5.0
}
