// The recoil's picture: the boat from above, the forces on her, and where they take her.
import ../model/recoil { Pose, from_thousandths }
import ../model/rig { Rig }
import ../model/space { Point, from_feet }
import ../model/stream { Stream }
import ./aimable { Aimable, Drag, Line }
import ./captions { Arrow, Patch }
import ./overhead {
  ArrowHead, Caption, Deck, RecoilArrow, SideNames, StraightArrow, Water, arrow_of, from_above,
  hull,
}
import ./plume { Plume }
import ./sketch { Spot }

const zoom = 4.6
const middle = Spot { x: 480.0, y: 380.0 }

pub fn place_under(spot: Spot) -> Point {
  offset = (spot - middle) / zoom
  Point { ahead: from_feet(offset.x), starboard: from_feet(offset.y) }
}

fn center_of(pose: Pose) -> Spot { middle + Spot { x: pose.ahead, y: pose.starboard } * zoom }

// Her arrows as they're drawn, before the picture pans.
fn arrows_at(pose: Pose, streams: [Stream]) -> List<Arrow> {
  streams.map(flying => arrow_of(flying, zoom).turned(pose.radians).moved(center_of(pose)))
}

// Once she's adrift, the picture pans up or down by as much as keeps her arrows in view.
fn pan_for(pose: Pose, streams: [Stream]) -> Spot {
  margin = captions.head_length + 8.0
  var down = 0.0
  for arrow in arrows_at(pose, streams) {
    down += max(sketch.headroom + margin - down - arrow.head.y, 0.0)
    down -= max(arrow.head.y + down + margin - sketch.height, 0.0)
  }

  Spot { y: down }
}

// The sides' names and the key stay put as the picture pans. An entry of the key is placed by the
// middle of its sample.
const port_name = middle + Spot { y: -210.0 }
const starboard_name = middle + Spot { y: 310.0 }
const turn_entry = Spot { x: 60.0, y: 628.0 }
const ghost_entry = Spot { x: 60.0, y: 674.0 }

// The room that those take up, which the figures avoid.
const labels: List<Patch> = [
  Patch { middle: port_name, half: Spot { x: 62.0, y: 20.0 } },
  Patch { middle: starboard_name, half: Spot { x: 130.0, y: 20.0 } },
  room_for_entry(turn_entry, 160.0),
  room_for_entry(ghost_entry, 320.0),
]

fn room_for_entry(at: Spot, width: F64) -> Patch {
  half_sample = 30.0
  captions.row(at - Spot { x: half_sample }, width)
}

// Where each arrow's figure goes in the picture. It avoids the water, where it would be hard to
// read, and the turn's arrow, whose figure it would seem to be.
fn figures_at(pose: Pose, streams: [Stream]) -> List<Spot> {
  var marks = List<(Spot, F64)>()
  for flying in streams {
    for i in 0..flying.points.size by 8 { marks.push((from_above(flying.points[i], zoom), 3.0)) }
  }

  if arrowed_turn(streams) is some(turn) {
    for tenth in 0..10 { marks.push((along_arc(turn * F64(tenth) / 10.0), 12.0)) }
    marks.push((along_arc(turn), 40.0))
  }

  pan = pan_for(pose, streams)
  busy = marks.map(((spot, radius)) => Patch {
    middle: pan + center_of(pose) + spot.turned(pose.radians),
    half: Spot { x: radius, y: radius },
  })

  captions.place(arrows_at(pose, streams).map(arrow => arrow.moved(pan)), labels, busy: busy)
}

fn placement(pose: Pose) -> Text {
  "translate({center_of(pose).x} {center_of(pose).y}) rotate({pose.radians.to_degrees()})"
}

// A smaller turn, in pound-feet, has no arrow.
const least_turn = 1_000.0

fn arrowed_turn(streams: [Stream]) -> F64? {
  turn = from_thousandths(recoil.shove(streams).turn)
  if turn.abs() >= least_turn { turn } else { none }
}

// The boat is drawn at `pose`, and her outline at `ghost`.
pub view RecoilView(
  rig: Rig,
  streams: [Stream],
  pose: Pose,
  ghost: Pose,
  ghost_label: Text?,
  on.aim: Drag,
) {
  live turn = arrowed_turn(streams)
  live pan = pan_for(pose, streams)
  live lines = streams.map(flying => Line {
    outlet: flying.jet.outlet,
    spots: flying.points.map(
      point => @pan + center_of(pose) + from_above(point, zoom).turned(pose.radians)
    ),
  })

  <Aimable
    label="The fireboat from above, with an arrow for each stream’s recoil"
    lines={@lines}
    has_labels={true}
    on.aim={on.aim(value)}
  >
    <Water around={middle + @pan} scale={zoom} feet_apart={25} count={6}/>
    <SideNames port={port_name} starboard={starboard_name}/>
    <g transform="translate(0 {@pan.y})">
      <path class="ghost" transform="{placement(ghost)} scale({zoom})" d={hull}/>
      <g class="boat" transform={placement(pose)}>
        <Deck rig={rig} scale={zoom}/>
        for flying in streams key flying.jet.outlet {
          <Plume
            data-outlet={flying.jet.outlet.name}
            line={flying.points.map(point => from_above(point, zoom))}
            tip={flying.jet.tip}
            foot={zoom}
          />
        }
        if @turn is some(turn) { <TurnArrow turn={turn}/> }

        // These come last, so that nothing is painted over a figure.
        figures = figures_at(pose, streams)
        for i, flying in streams key flying.jet.outlet {
          <g data-outlet={flying.jet.outlet.name}>
            <RecoilArrow
              of={arrow_of(flying, zoom)}
              figure_at={(figures[i] - @pan - center_of(pose)).turned(-pose.radians)}
              heading={pose.radians}
            />
          </g>
        }
      </g>
    </g>
    if @turn is not none {
      <KeyEntry at={turn_entry} label="Turn">
        <g class="turn-sample">
          <StraightArrow tail={Spot { x: -22.0 }} head={Spot { x: 4.0 }}/>
        </g>
      </KeyEntry>
    }
    if ghost_label is some(label) and sticks_out(ghost, pose) {
      <KeyEntry at={ghost_entry} label={label}>
        <path class="ghost-sample" transform="scale(0.75 1.1)" d={hull}/>
      </KeyEntry>
    }
  </Aimable>
}

// The deck's red edge hides an outline whose stern and bow are both within a foot of hers.
fn sticks_out(ghost: Pose, pose: Pose) -> Bool {
  [-35.0, 37.0].any(ahead => {
    end = Spot { x: ahead * zoom }
    gap = center_of(ghost) + end.turned(ghost.radians) - center_of(pose) - end.turned(pose.radians)
    gap.length() > zoom
  })
}

// The children are a sample of the mark that's named.
view KeyEntry(at: Spot, label: Str, children: view()) {
  <g class="key" transform="translate({at.x} {at.y})">
    children() <Caption x="42">{label}</Caption>
  </g>
}

// The turn's arrow is an arc off the bow, whose length goes by the turning moment.
fn along_arc(turn: F64) -> Spot { Spot { x: 50.0 * zoom }.turned(turn / 30_000.0) }

view TurnArrow(turn: F64) {
  live start = along_arc(0.0)
  live end = along_arc(turn)

  <g class="turn">
    <path
      class="arc"
      d="M{@start.x} 0A{@start.x} {@start.x} 0 0 {Int(turn > 0.0)} {@end.x} {@end.y}"
    />
    <ArrowHead at={@end} way={Spot { x: -@end.y, y: @end.x } * turn}/>
  </g>
}
