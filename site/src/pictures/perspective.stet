// The harbor as it's seen from above the boat's starboard quarter.
import ../model/space { Block, Point, feet, from_feet }
import ../model/wind { Wind }
import ./sketch { Spot, points }

pub const horizon = 170.0

const focal_length = 1150.0

// The camera is turned a little toward the bow. Its place is in feet, along its own axes.
const yaw = 0.31
const eye_right = 65.0
const eye_back = 260.0
const eye_up = 95.0

// How far a point is to the camera's right, and how far in front of it.
fn from_eye(point: Point) -> (F64, F64) {
  turned = Spot { x: feet(point.ahead), y: feet(point.starboard) }.turned(-yaw)
  (turned.x - eye_right, eye_back - turned.y)
}

// How long a foot is drawn at a point.
pub fn scale_at(point: Point) -> F64 { focal_length / from_eye(point).1 }

pub fn project(point: Point) -> Spot {
  seen = Spot { x: from_eye(point).0, y: eye_up - feet(point.up) }
  Spot { x: sketch.width / 2.0, y: horizon } + seen * scale_at(point)
}

// The point at a given height that's drawn at a spot. A spot in the sky counts as very far away.
pub fn place_under(spot: Spot, up: Int) -> Point {
  scale = max(spot.y - horizon, 20.0) / (eye_up - feet(up))
  right = (spot.x - sketch.width / 2.0) / scale
  place = Spot { x: eye_right + right, y: eye_back - focal_length / scale }.turned(yaw)
  Point { ahead: from_feet(place.x), starboard: from_feet(place.y), up }
}

pub fn at(ahead: F64, starboard: F64, up: F64) -> Point {
  Point { ahead: from_feet(ahead), starboard: from_feet(starboard), up: from_feet(up) }
}

// How far something seems to move as the wind carries it from a point for a second, in feet at that
// point's scale.
pub fn carried_from(point: Point, wind: Wind) -> Spot {
  downwind = Point {
    ahead: point.ahead + from_feet(wind.from.to_ahead * wind.feet_per_second()),
    starboard: point.starboard + from_feet(wind.from.to_starboard * wind.feet_per_second()),
    up: point.up,
  }

  (project(downwind) - project(point)) / scale_at(point)
}

// A transform that stands a flat drawing, in feet, on a point.
pub fn standing_on(point: Point) -> Text {
  "translate({project(point).x} {project(point).y}) scale({scale_at(point)})"
}

// A solid with upright sides. Its outline is in feet, and runs forward along its starboard side.
pub view Prism(outline: [(F64, F64)], bottom: F64, top: F64, color: Literal) {
  live low = outline.map(corner => project(at(corner.0, corner.1, bottom)))
  live high = outline.map(corner => project(at(corner.0, corner.1, top)))

  for i in 0..outline.size {
    next = (i + 1) % outline.size

    // A side that runs from right to left is facing away.
    if @low[i].x < @low[next].x {
      face = points([@low[i], @low[next], @high[next], @high[i]])
      run = Spot { x: outline[next].0 - outline[i].0, y: outline[next].1 - outline[i].1 }
      <polygon points={face} fill={color}/>
      <polygon points={face} fill="#0b1230" opacity={0.16 + 0.3 * run.y.abs() / run.length()}/>
    }
  }
  <polygon points={points(@high)} fill={color}/>
}

pub view Solid(block: Block, color: Literal) {
  (aft, fore) = (F64(block.aft), F64(block.fore))
  (port, starboard) = (F64(block.port), F64(block.starboard))

  <Prism
    outline={[(aft, starboard), (fore, starboard), (fore, port), (aft, port)]}
    bottom={F64(block.bottom)}
    top={F64(block.top)}
    color={color}
  />
}

// The outline of a block on the pier, of which the camera sees the top, the aft end and the
// starboard side.
pub fn silhouette(block: Block) -> List<Spot> {
  Block { aft, fore, port, starboard, bottom, top } = block
  [
    (aft, port, top), (fore, port, top), (fore, starboard, top),
    (fore, starboard, bottom), (aft, starboard, bottom), (aft, port, bottom),
  ].map(((ahead, across, up)) => project(at(F64(ahead), F64(across), F64(up))))
}

test "pointing at where a place is drawn finds that place" (ahead: u8, starboard: i8) {
  place = at(F64(ahead), F64(starboard), 13.0)
  expect place_under(project(place), place.up) == place
}
