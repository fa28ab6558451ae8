// The geometry that the pictures share.
import ../model/space { Point, feet }

// Every picture on the stage has a viewBox of this size, and paints its background well beyond it.
pub const width = 1000.0
pub const height = 720.0

// In a picture that has labels, stage.css keeps the box of figures above this.
pub const headroom = 110.0

// The chapters' dots can lie over whatever is to the right of this.
pub const right_margin = 930.0

// A place in a picture, with y pointing down.
pub data Spot { x: F64 = 0.0, y: F64 = 0.0 }
pub Spot is vector

pub fn Spot.length(self) -> F64 { @x.hypot(@y) }

// Its direction, clockwise from the right.
pub fn Spot.degrees(self) -> F64 { @y.atan2(@x).to_degrees() }

// Turns clockwise about the origin.
pub fn Spot.turned(self, radians: F64) -> Spot {
  (sine, cosine) = (radians.sin(), radians.cos())
  Spot { x: @x * cosine - @y * sine, y: @x * sine + @y * cosine }
}

// For the `points` of a polyline or a polygon.
pub fn points(spots: [Spot]) -> Text {
  spots.map(spot => "{spot.x.to_fixed(2)},{spot.y.to_fixed(2)}").join(" ")
}

// A point as it's seen from the starboard side, in feet.
pub fn from_side(point: Point) -> Spot { Spot { x: feet(point.ahead), y: -feet(point.up) } }

// A line that runs beside another, and strays from it by `offset` of how far along it is, from 0
// to 1.
pub fn alongside(line: [Spot], offset: fn(F64) -> F64) -> List<Spot> {
  var beside = List<Spot>()
  for i, spot in line {
    way = line[min(i + 1, line.size - 1)] - line[max(i - 1, 0)]
    across = Spot { x: -way.y, y: way.x } / max(way.length(), 1e-6)
    beside.push(spot + across * offset(F64(i) / F64(max(line.size - 1, 1))))
  }

  beside
}

// A number from 0 to 1 that looks random, and is the same each time that the scenery is drawn.
pub fn scatter(index: Int, salt: Int) -> F64 {
  ((F64(index) * 12.9898 + F64(salt) * 78.233).sin() * 43758.5453).floor_mod(1.0)
}

expect points(alongside([Spot {}, Spot { x: 4.0 }], along => along)) == "0.00,0.00 4.00,1.00"
