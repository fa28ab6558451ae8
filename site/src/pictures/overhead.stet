// The parts that the recoil's picture and the wind's share. Both look straight down on the boat,
// with her bow to the right.
import ../model/recoil { from_thousandths }
import ../model/rig { Outlet, Rig }
import ../model/space { Point, feet }
import ../model/stream { Stream }
import ./captions { Arrow, head_half_width, head_length }
import ./sketch { Spot }

pub fn from_above(point: Point, scale: F64) -> Spot {
  Spot { x: feet(point.ahead), y: feet(point.starboard) } * scale
}

// The sea, with `count` rings around a spot to show the scale. They're `feet_apart` feet apart.
pub view Water(around: Spot, scale: F64, feet_apart: Int, count: Int) {
  <rect class="water" x="-2000" y="-2000" width="5000" height="5000"/>
  for ring in 1..=count {
    <circle class="ring" cx={around.x} cy={around.y} r={F64(ring * feet_apart) * scale}/>
  }
}

// How far a side's name has its baseline below its middle.
const baseline_drop = 10.0

// Each name is centered on its spot, or with `is_flush_right` ends there.
pub view SideNames(port: Spot, starboard: Spot, is_flush_right: Bool = false) {
  for (name, spot) in [("PORT", port), ("STARBOARD", starboard)] key name {
    <text class="side" class.flush-right={is_flush_right} x={spot.x} y={spot.y + baseline_drop}>
      {name}
    </text>
  }
}

// Words with a dark edge, so that they can be read over spray or an arrow.
pub view Caption(children: view(), ...text) {<text class="caption" ...>children()</text>}

// In feet, from her middle.
pub const hull = "M-33-9H10Q28-9 37 0Q28 9 10 9H-33Q-35.5 9-35.5 0T-33-9Z"

pub view Deck(rig: Rig, scale: F64) {
  <g transform="scale({scale})">
    <path class="deck" d={hull}/>
    <rect class="cabin" x="-17" y="-5.5" width="31" height="11" rx="2"/>
    <rect class="roof" x="-6" y="-4.4" width="17" height="8.8" rx="1.5"/>
    <ellipse class="funnel" cx="-11.5" rx="2.5" ry="1.8"/>
    <circle class="cabin" r="0.9"/>
    for outlet in Outlet.all {
      <g
        data-barrel={outlet.name}
        transform="translate({outlet.feet_ahead} 0) scale({outlet.feet_ahead.sign()} 1) rotate({rig.monitor(outlet).swing})"
      >
        <circle class="cannon" r="2"/>
        <path class="cannon" d="M0-1L6-.5V.5L0 1Z"/>
      </g>
    }
  </g>
}

// The arrow shows the level part of the recoil. It's measured from the middle of the boat.
pub fn arrow_of(flying: Stream, scale: F64) -> Arrow {
  (push, tail) = (recoil.shove([flying]), from_above(flying.points[0], scale))
  shaft = Spot { x: from_thousandths(push.ahead), y: from_thousandths(push.starboard) } * 0.22
  Arrow { tail, head: tail + shaft, figure: "{push.pounds().with_commas()} lb" }
}

// The figure stays upright, whatever the boat's heading in radians.
pub view RecoilArrow(of: Arrow, figure_at: Spot, heading: F64 = 0.0) {
  <g class="recoil">
    <StraightArrow tail={of.tail} head={of.head}/>
    <Caption transform="translate({figure_at.x} {figure_at.y}) rotate({-heading.to_degrees()})">
      {of.figure}
    </Caption>
  </g>
}

pub view StraightArrow(tail: Spot, head: Spot) {
  <line x1={tail.x} y1={tail.y} x2={head.x} y2={head.y}/>
  <ArrowHead at={head} way={head - tail}/>
}

pub view ArrowHead(at: Spot, way: Spot) {
  <path
    class="head"
    transform="translate({at.x} {at.y}) rotate({way.degrees()})"
    d="M-2-{head_half_width}L{head_length} 0L-2 {head_half_width}Z"
  />
}
