import ../model/wind { Wind }
import ./sketch { Spot }

// The middle of the arrow. The words follow it on the same line.
pub const place = Spot { x: 64.0, y: 682.0 }

// Gives the wind in words and by an arrow, at the foot of a picture. `way` is the way that it blows
// in that picture.
pub view WindVane(wind: Wind, way: Spot) {
  <g class="vane" transform="translate({place.x} {place.y})">
    if not wind.is_still() {
      <path transform="rotate({way.degrees()})" d="M34 0L10 16V5H-32V-5H10V-16Z"/>
    }
    <text x="50">{wind.label()}</text>
  </g>
}
