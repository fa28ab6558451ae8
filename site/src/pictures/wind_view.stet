// The wind's picture: the bow's stream from above, as it's bent, and as it would be in still air.
import ../model/jet
import ../model/rig { Rig }
import ../model/space { Point, feet, from_feet }
import ../model/stream { Stream }
import ../model/wind { Wind }
import ./aimable { Aimable, Drag, Line }
import ./captions
import ./overhead { Caption, Deck, RecoilArrow, SideNames, Water, arrow_of, from_above }
import ./plume { Plume }
import ./sketch { Spot, points }
import ./wind_vane { WindVane }

// The picture zooms about the monitor, so the bearing under a drag doesn't change as it does.
const monitor = Spot { x: 475.0, y: 400.0 }
const closest_zoom = 2.0

// The streams stay in an oval with these radii, which leaves the edges to the figures and labels.
const room = Spot { x: 410.0, y: 205.0 }

// The recoil's figure keeps off the row that has the wind's words and the starboard side's name. It
// never comes near the port side's.
const foot_row = captions.row(Spot { y: wind_vane.place.y }, sketch.width)
const starboard_name = Spot { x: sketch.right_margin, y: foot_row.middle.y }
const port_name = Spot { x: sketch.right_margin, y: 140.0 }

fn zoom_to_fit(places: [Point]) -> F64 {
  var zoom = closest_zoom
  for place in places {
    offset = from_above(place, 1.0) - from_above(jet.origin(:bow), 1.0)
    needed = (offset.x / room.x).hypot(offset.y / room.y)
    if needed * zoom > 1.0 { zoom = 1.0 / needed }
  }

  zoom
}

// A place that has the same bearing from the monitor as a spot has, at any zoom.
pub fn place_toward(spot: Spot) -> Point {
  offset = spot - monitor
  Point { ahead: jet.origin(:bow).ahead + from_feet(offset.x), starboard: from_feet(offset.y) }
}

pub view WindView(rig: Rig, bent: Stream, still: Stream, on.aim: Drag) {
  live zoom = zoom_to_fit(bent.points + still.points)
  live middle = monitor - from_above(jet.origin(:bow), @zoom)
  live line = bent.points.map(point => from_above(point, @zoom))
  live downwind = Spot { x: bent.wind.from.to_ahead, y: bent.wind.from.to_starboard }
  live arrow = arrow_of(bent, @zoom)
  live label = still_label_at(still, @zoom, @downwind)
  live taken = [captions.around(still_label, @middle + @label), foot_row]
  live figure = captions.place([@arrow.moved(@middle)], @taken)[0]

  <Aimable
    label="The fireboat from above, with her stream, its recoil, and a dashed stream for still air. {bent.wind.label()}."
    lines={[Line { outlet: :bow, spots: @line.map(spot => @middle + spot) }]}
    has_labels={true}
    on.aim={on.aim(value)}
  >
    <Water around={monitor} scale={@zoom} feet_apart={50} count={8}/>
    <SideNames port={port_name} starboard={starboard_name} is_flush_right={true}/>
    if not bent.wind.is_still() { <Gusts wind={bent.wind} way={@downwind}/> }
    <g transform="translate({@middle.x} {@middle.y})">
      <Deck rig={rig} scale={@zoom}/>
      <g data-outlet="bow">
        <RecoilArrow of={@arrow} figure_at={@figure - @middle}/>
        <Plume line={@line} tip={bent.jet.tip} foot={3.5}/>
        <circle class="landing" cx={@line[@line.size - 1].x} cy={@line[@line.size - 1].y} r="8"/>
      </g>
      <StillAir of={still} zoom={@zoom} label={@label}/>
    </g>
    <WindVane wind={bent.wind} way={@downwind}/>
  </Aimable>
}

// Faint arrows over the water, which are longer the harder it blows.
view Gusts(wind: Wind, way: Spot) {
  for row in 0..4 {
    for column in 0..6 {
      <path
        class="gust"
        transform="translate({70 + column * 160 + row % 2 * 60} {200 + row * 125}) rotate({way.degrees()})"
        d="M{-wind.knots - 4} 0H{wind.knots + 4}m-8-6l8 6-8 6"
      />
    }
  }
}

const still_label = "Still air"

// The label is on the upwind side, where the bent stream never is.
fn still_label_at(still: Stream, zoom: F64, downwind: Spot) -> Spot {
  (tip, end) = (from_above(still.points[0], zoom), from_above(still.end(), zoom))
  left = Spot { x: end.y - tip.y, y: tip.x - end.x } / (end - tip).length()
  aside = if left.x * downwind.x + left.y * downwind.y > 0.0 { left * -1.0 } else { left }

  // The words are wider than they're tall, so they stand farther off to the side than above.
  end + aside * (32.0 + 56.0 * aside.x.abs())
}

view StillAir(of: Stream, zoom: F64, label: Spot) {
  (tip, end) = (from_above(of.points[0], zoom), from_above(of.end(), zoom))

  <g class="still-air">
    <polyline points={points([tip, end])}/>
    <circle cx={end.x} cy={end.y} r="8"/>
    <Caption x={label.x} y={label.y}>{still_label}</Caption>
  </g>
}
