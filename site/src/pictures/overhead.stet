// The boat from above, with her bow to the right, and the forces on her.
import ../model/recoil { Pose, from_thousandths }
import ../model/rig { Outlet, Rig }
import ../model/space { Point, feet, from_feet }
import ../model/stream { Stream }
import ./aimable { Aimable, Drag, Line }
import ./plume { Plume }
import ./sketch { Spot }

const zoom = 4.6
const middle = Spot { x: 480.0, y: 380.0 }

pub fn from_above(point: Point, scale: F64) -> Spot {
  Spot { x: feet(point.ahead), y: feet(point.starboard) } * scale
}

pub fn place_under(spot: Spot) -> Point {
  offset = (spot - middle) / zoom
  Point { ahead: from_feet(offset.x), starboard: from_feet(offset.y) }
}

fn center_of(pose: Pose) -> Spot { middle + Spot { x: pose.ahead, y: pose.starboard } * zoom }

fn placement(pose: Pose) -> Text {
  "translate({center_of(pose).x} {center_of(pose).y}) rotate({pose.radians.to_degrees()})"
}

// A smaller turn, in pound-feet, has no arrow.
const least_turn = 1_000.0

// The boat is drawn at `pose`, and her outline at `ghost`.
pub view Overhead(
  rig: Rig,
  streams: [Stream],
  pose: Pose,
  ghost: Pose,
  ghost_label: Text?,
  on.aim: Drag,
) {
  live turn = from_thousandths(recoil.shove(streams).turn)
  live has_turn = @turn.abs() >= least_turn
  live lines = streams.map(flying => Line {
    outlet: flying.jet.outlet,
    spots: flying.points.map(
      point => center_of(pose) + from_above(point, zoom).turned(pose.radians)
    ),
  })

  <Aimable
    label="The fireboat from above, with an arrow for each stream’s recoil"
    lines={@lines}
    on.aim={on.aim(value)}
  >
    <Water/>
    <path class="ghost" transform="{placement(ghost)} scale({zoom})" d={hull}/>
    <g class="boat" transform={placement(pose)}>
      <Deck rig={rig} scale={zoom}/>
      for flying in streams key flying.jet.outlet {
        <g data-outlet={flying.jet.outlet.name}>
          <Plume
            line={flying.points.map(point => from_above(point, zoom))}
            tip={flying.jet.tip}
            foot={zoom}
          />
          <RecoilArrow of={flying} scale={zoom}/>
        </g>
      }
      if @has_turn { <TurnArrow turn={@turn}/> }
    </g>
    if @has_turn {
      <KeyEntry y={628} label="Turn">
        <g class="turn-sample">
          <line x1="-22" x2="4"/><ArrowHead at={Spot { x: 4.0 }} way={Spot { x: 1.0 }}/>
        </g>
      </KeyEntry>
    }
    if ghost_label is some(label) and sticks_out(ghost, pose) {
      <KeyEntry y={674} label={label}>
        <path class="ghost-sample" transform="scale(0.75 1.1)" d={hull}/>
      </KeyEntry>
    }
  </Aimable>
}

// The deck's red edge hides an outline whose stern and bow are both within a foot of hers.
fn sticks_out(ghost: Pose, pose: Pose) -> Bool {
  [-35.0, 37.0].any(ahead => {
    end = Spot { x: ahead * zoom }
    gap = center_of(ghost) + end.turned(ghost.radians) - center_of(pose) - end.turned(pose.radians)
    gap.length() > zoom
  })
}

// The children are a sample of the mark that's named.
view KeyEntry(y: Int, label: Str, children: view()) {
  <g class="key" transform="translate(60 {y})">children() <text x="42">{label}</text></g>
}

view Water() {
  <rect class="water" x="-2000" y="-2000" width="5000" height="5000"/>
  for radius in 25..=150 by 25 {
    <circle class="ring" cx={middle.x} cy={middle.y} r={F64(radius) * zoom}/>
  }
  <text class="side" x={middle.x} y={middle.y - 200.0}>"PORT"</text>
  <text class="side" x={middle.x} y={middle.y + 320.0}>"STARBOARD"</text>
}

const hull = "M-33-9H10Q28-9 37 0Q28 9 10 9H-33Q-35.5 9-35.5 0T-33-9Z"

pub view Deck(rig: Rig, scale: F64) {
  <g transform="scale({scale})">
    <path class="deck" d={hull}/>
    <rect class="cabin" x="-17" y="-5.5" width="31" height="11" rx="2"/>
    <rect class="roof" x="-6" y="-4.4" width="17" height="8.8" rx="1.5"/>
    <ellipse class="funnel" cx="-11.5" rx="2.5" ry="1.8"/>
    <circle class="cabin" r="0.9"/>
    for outlet in Outlet.all {
      <g
        data-barrel={outlet.name}
        transform="translate({outlet.feet_ahead} 0) scale({outlet.feet_ahead.sign()} 1) rotate({rig.monitor(outlet).swing})"
      >
        <circle class="cannon" r="2"/>
        <path class="cannon" d="M0-1L6-.5V.5L0 1Z"/>
      </g>
    }
  </g>
}

// The arrow shows the level part of the recoil.
pub view RecoilArrow(of: Stream, scale: F64) {
  live push = recoil.shove([of])
  live tail = from_above(of.points[0], scale)
  live shaft =
    Spot { x: from_thousandths(@push.ahead), y: from_thousandths(@push.starboard) } * 0.22
  live head = @tail + @shaft
  live label = @head + Spot { y: if @shaft.y < 0.0 { -44.0 } else { 60.0 } }

  <g class="recoil">
    <line x1={@tail.x} y1={@tail.y} x2={@head.x} y2={@head.y}/>
    <ArrowHead at={@head} way={@shaft}/>
    <text x={@label.x} y={@label.y}>"{@push.pounds().with_commas()} lb"</text>
  </g>
}

// An arc off the bow, whose length goes by the turning moment.
view TurnArrow(turn: F64) {
  live start = Spot { x: 50.0 * zoom }
  live radians = turn / 30_000.0
  live end = @start.turned(@radians)

  <g class="turn">
    <path
      class="arc"
      d="M{@start.x} 0A{@start.x} {@start.x} 0 0 {Int(turn > 0.0)} {@end.x} {@end.y}"
    />
    <ArrowHead at={@end} way={Spot { y: turn }.turned(@radians)}/>
  </g>
}

view ArrowHead(at: Spot, way: Spot) {
  <path
    class="head"
    transform="translate({at.x} {at.y}) rotate({way.degrees()})"
    d="M-2-13L22 0L-2 13Z"
  />
}
