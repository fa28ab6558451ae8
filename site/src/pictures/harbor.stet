// The drill ground: the boat, her streams, and a target on the pier.
import ../model/drill { Drill }
import ../model/rig { Rig }
import ../model/space { Block, Point, foot }
import ../model/stream { Stream }
import ./aimable { Aimable, Drag, Line }
import ./backdrop { Backdrop }
import ./harbor_boat { Boat }
import ./hiding { Layer }
import ./perspective { carried_from, project, scale_at, silhouette }
import ./pier { Containers, Fire, Pier, Target }
import ./plume { Plume, Splash }
import ./sketch { points }
import ./wind_vane { WindVane }

// Whatever is painted later covers what came before, so this goes from back to front:
//
// 1. The sea and the pier, each with the shadows that fall on it.
// 2. The streams that end behind the target, and then the target, so that a miss can't look like a
//    hit. The boat follows.
// 3. The streams that end behind the containers, and then the containers, so that a lob that has
//    cleared them can't look stopped by them.
// 4. Any stretch of a stream that crosses in front of the containers on its way behind them. Each
//    stream is painted whole, so they've covered that stretch too, and it has to be painted again.
// 5. All other streams.
pub view Harbor(exercise: Drill, fire: Fire, rig: Rig, streams: [Stream], on.aim: Drag) {
  live lines =
    streams.map(flying => Line { outlet: flying.jet.outlet, spots: flying.points.map(project) })
  live wind = exercise.wind()
  live weather = if @wind.is_still() { "" } else { ", in {@wind.label()}" }

  <Aimable
    label="The fireboat off a pier, on which there’s a practice target{@weather}"
    lines={@lines}
    on.aim={on.aim(value)}
  >
    <g transform="translate(0 {perspective.horizon})"><Backdrop/></g>
    <Shadows streams={streams}/>
    <Pier/>
    <Shadows streams={streams} deck={drill.pier}/>

    <Streams streams={streams} exercise={exercise} layer={:behind_target}/>
    <Target key={exercise} block={exercise.target()} fire={fire} wind={@wind}/>
    <Boat rig={rig}/>
    <Streams streams={streams} exercise={exercise} layer={:behind_containers}/>
    if exercise.has_containers {
      <Containers/>
      <WaterBeforeContainers streams={streams}/>
    }
    <Streams streams={streams} exercise={exercise} layer={:in_front}/>

    // The arrow is drawn by the boat, so it points the way that the wind crosses her.
    if not @wind.is_still() {
      <WindVane wind={@wind} way={carried_from(Point {}, @wind)}/>
    }
  </Aimable>
}

// Shadows show where the streams are passing. They fall on the deck if there is one, or on the sea.
view Shadows(streams: [Stream], deck: Block? = none) {
  for flying in streams key flying.jet.outlet {
    below = flying.points.map(point => Point { ..point, up: Int(deck?.top else 0) * foot })
    cast = below.filter(point => deck?.contains(point) else true)
    <polyline class="shadow" points={points(cast.map(project))}/>
  }
}

view Streams(streams: [Stream], exercise: Drill, layer: Layer) {
  for flying in streams key flying.jet.outlet {
    if hiding.layer_of(flying, exercise) == layer {
      (tip, scale) = (flying.jet.tip, spray_scale(flying))
      <Plume
        data-outlet={flying.jet.outlet.name}
        line={flying.points.map(project)}
        tip={tip}
        foot={scale}
      />
      <Splash at={project(flying.end())} tip={tip} foot={scale * 0.8}/>
    }
  }
}

// Each stream as far as where it goes behind the containers, and only within their outline.
view WaterBeforeContainers(streams: [Stream]) {
  <clipPath id="containers"><polygon points={points(silhouette(drill.containers))}/></clipPath>
  for flying in streams key flying.jet.outlet {
    if hiding.points_before_containers(flying) is some(count) {
      <Plume
        clip-path="url(#containers)"
        line={flying.points.map(project)}
        until={count}
        tip={flying.jet.tip}
        foot={spray_scale(flying)}
      />
    }
  }
}

fn spray_scale(flying: Stream) -> F64 { min(scale_at(flying.end()), 6.0) }
