import ../model/rig { Outlet }
import ./sketch { Spot }

// A stream as it's drawn.
pub data Line { outlet: Outlet, spots: List<Spot> }

pub data Drag { outlet: Outlet, to: Spot }

data Grip { pointer: Int, outlet: Outlet }

// A picture in which a press takes hold of the nearest stream, and drags it until it's let go.
pub view Aimable(
  label: Str,
  lines: [Line],
  on.aim: Drag,
  children: view(),
  has_labels: Bool = false,
) {
  var grip: Grip? = none

  fn take_hold(event: PointerEvent) {
    if event.button != 0 { return }
    nearest = lines.min_by(line => distance(line, spot_under(event))) else return
    @grip = Grip { pointer: event.id, outlet: nearest.outlet }
    drag(event)
  }

  fn drag(event: PointerEvent) {
    if @grip is some(held) and held.pointer == event.id {
      on.aim(Drag { outlet: held.outlet, to: spot_under(event) })
    }
  }

  fn let_go(event: PointerEvent) {
    if @grip?.pointer == event.id { @grip = none }
  }

  <svg
    class="picture aimable"
    class.labeled={has_labels}
    viewBox="0 0 {sketch.width} {sketch.height}"
    role="img"
    aria-label={label}
    on.pointerdown={take_hold(event)}
    on.pointermove={drag(event)}
    on.pointerup={let_go(event)}
    on.pointercancel={let_go(event)}
  >
    children()
  </svg>
}

// The viewBox is centered in its element, which is seldom the same shape.
fn spot_under(event: PointerEvent) -> Spot {
  scale = min(event.width / sketch.width, event.height / sketch.height)
  Spot {
    x: (event.x - event.width / 2.0) / scale + sketch.width / 2.0,
    y: (event.y - event.height / 2.0) / scale + sketch.height / 2.0,
  }
}

fn distance(line: Line, to: Spot) -> Int {
  line.spots.map(spot => (spot - to).length().to_int_clamped()).min() else Int.max_value()
}
