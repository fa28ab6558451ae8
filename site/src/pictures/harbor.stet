// The drill ground: the boat, her streams, and a target on the pier.
import ../model/drill { Drill }
import ../model/jet
import ../model/rig { Outlet, Rig }
import ../model/space { Block, Point, foot }
import ../model/stream { Stream }
import ./aimable { Aimable, Drag, Line }
import ./backdrop { Backdrop }
import ./perspective { Prism, Solid, at, carried_from, project, scale_at, silhouette, standing_on }
import ./pier { Containers, Fire, Pier, Target }
import ./plume { Plume, Splash }
import ./sketch { points }
import ./wind_vane { WindVane }

pub view Harbor(exercise: Drill, fire: Fire, rig: Rig, streams: [Stream], on.aim: Drag) {
  live lines =
    streams.map(flying => Line { outlet: flying.jet.outlet, spots: flying.points.map(project) })
  live wind = exercise.wind()
  live weather = if @wind.is_still() { "" } else { ", in {@wind.label()}" }

  <Aimable
    label="The fireboat off a pier, on which there’s a practice target{@weather}"
    lines={@lines}
    on.aim={on.aim(value)}
  >
    <g transform="translate(0 {perspective.horizon})"><Backdrop/></g>
    <Shadows streams={streams}/>
    <Pier/>
    <Shadows streams={streams} deck={drill.pier}/>

    <Waters streams={streams} exercise={exercise} layer={:behind_target}/>
    <Target key={exercise} block={exercise.target()} fire={fire} wind={@wind}/>
    <Boat rig={rig}/>
    <Waters streams={streams} exercise={exercise} layer={:behind_stack}/>
    if has_stack(exercise) {
      <Containers/>
      <Approaches streams={streams}/>
    }
    <Waters streams={streams} exercise={exercise} layer={:in_front}/>

    // The arrow is drawn by the boat, so it points the way that the wind crosses her.
    if not @wind.is_still() {
      <WindVane wind={@wind} way={carried_from(Point {}, @wind)}/>
    }
  </Aimable>
}

// A stream is drawn behind whatever it lands beyond, so that a miss can't look like a hit, nor a
// lob that has cleared the containers like one that they've stopped.
type Layer = behind_target | behind_stack | in_front

fn layer_of(flying: Stream, exercise: Drill) -> Layer {
  if lands_beyond(flying, exercise.target()) { return :behind_target }
  if has_stack(exercise) and is_past_stack(flying.end()) { :behind_stack } else { :in_front }
}

fn has_stack(exercise: Drill) -> Bool { exercise.range().obstacles.has(drill.containers) }

// Whether a point is beyond one of the two sides of the stack that the camera can't see.
fn is_past_stack(point: Point) -> Bool {
  Block { fore, port, starboard, .. } = drill.containers
  point.starboard < Int(port) * foot
    or (point.ahead > Int(fore) * foot and point.starboard < Int(starboard) * foot)
}

fn lands_beyond(flying: Stream, target: Block) -> Bool {
  end = flying.end()
  if end.starboard < Int(target.port) * foot { return true }

  // The target also hides a wedge of the deck past its forward end.
  corner = Point { ahead: Int(target.fore) * foot, starboard: Int(target.starboard) * foot }
  flying.landing != :target
    and end.starboard <= corner.starboard
    and end.ahead >= Int(target.aft) * foot
    and project(end).x <= project(corner).x
}

// Shadows show where the streams are passing. They fall on the deck if there is one, or on the sea.
view Shadows(streams: [Stream], deck: Block? = none) {
  for flying in streams key flying.jet.outlet {
    below = flying.points.map(point => Point { ..point, up: Int(deck?.top else 0) * foot })
    cast = below.filter(point => deck?.contains(point) else true)
    <polyline class="shadow" points={points(cast.map(project))}/>
  }
}

view Waters(streams: [Stream], exercise: Drill, layer: Layer) {
  for flying in streams key flying.jet.outlet {
    if layer_of(flying, exercise) == layer {
      (tip, scale) = (flying.jet.tip, spray_scale(flying))
      <Plume
        data-outlet={flying.jet.outlet.name}
        line={flying.points.map(project)}
        tip={tip}
        foot={scale}
      />
      <Splash at={project(flying.end())} tip={tip} foot={scale * 0.8}/>
    }
  }
}

fn spray_scale(flying: Stream) -> F64 { min(scale_at(flying.end()), 6.0) }

// A stream may cross in front of the stack before it goes behind. The stack has been painted over
// that stretch too, so this paints it back.
view Approaches(streams: [Stream]) {
  <clipPath id="stack"><polygon points={points(silhouette(drill.containers))}/></clipPath>
  for flying in streams key flying.jet.outlet {
    if flying.points.find_where(is_past_stack) is some(first_past) {
      <Plume
        clip-path="url(#stack)"
        line={flying.points.map(project)}
        until={first_past}
        tip={flying.jet.tip}
        foot={spray_scale(flying)}
      />
    }
  }
}

const hull = [
  (-35.0, 7.0), (-32.0, 9.0), (10.0, 9.0), (21.0, 7.8), (30.0, 4.6), (37.0, 0.0), (30.0, -4.6),
  (21.0, -7.8), (10.0, -9.0), (-32.0, -9.0), (-35.0, -7.0),
]

view Boat(rig: Rig) {
  <polygon
    class="wash"
    points={points(hull.map(corner => project(at(corner.0 * 1.05, corner.1 * 1.25, 0.0))))}
  />
  <Prism outline={hull} bottom={0.0} top={5.5} color="#ee4438"/>
  <polygon
    fill="#59616f"
    points={points(hull.map(corner => project(at(corner.0 * 0.96, corner.1 * 0.82, 5.5))))}
  />
  <Cannon rig={rig} outlet={:bow}/>
  <Solid
    block={Block { aft: -17, fore: 14, port: -5, starboard: 5, bottom: 5, top: 12 }}
    color="#fff4e6"
  />
  <Solid
    block={Block { aft: -6, fore: 10, port: -4, starboard: 4, bottom: 12, top: 18 }}
    color="#fff4e6"
  />
  <Solid
    block={Block { aft: -7, fore: 11, port: -5, starboard: 5, bottom: 18, top: 19 }}
    color="#ee4438"
  />
  <Solid
    block={Block { aft: -14, fore: -10, port: -2, starboard: 2, bottom: 12, top: 17 }}
    color="#ee4438"
  />
  for ahead in [-3, 2, 7] {
    <path
      fill="#ffbe55"
      transform={standing_on(at(F64(ahead), 4.0, 15.0))}
      d="M-2-1.2L2-1.6V1.2L-2 1.6Z"
    />
  }
  for ahead in -13..=11 by 6 {
    <circle fill="#ffbe55" transform={standing_on(at(F64(ahead), 5.0, 9.0))} r="0.9"/>
  }
  <g transform={standing_on(at(2.0, 0.0, 19.0))}>
    <path class="mast" d="M0 0V-10M-3-6H3"/>
    <circle cy="-10" r="3.4" fill="url(#glow)"/>
  </g>
  <Cannon rig={rig} outlet={:stern}/>
}

view Cannon(rig: Rig, outlet: Outlet) {
  pivot = jet.origin(outlet)
  way = jet.direction(rig.monitor(outlet), outlet)
  mouth = Point {
    ahead: pivot.ahead + 4 * way.ahead,
    starboard: 4 * way.starboard,
    up: pivot.up + 4 * way.up,
  }

  <polyline
    class="cannon"
    stroke="#b9c4d0"
    points={points([project(Point { ..pivot, up: 6 * foot }), project(pivot)])}
  />
  <polyline
    class="cannon"
    data-barrel={outlet.name}
    stroke="#f2bd5b"
    points={points([project(pivot), project(mouth)])}
  />
}
