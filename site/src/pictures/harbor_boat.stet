// The fireboat as the drills' camera sees her.
import ../model/jet
import ../model/rig { Outlet, Rig }
import ../model/space { Block, Point, foot }
import ./perspective { Prism, Solid, at, project, standing_on }
import ./sketch { points }

const hull = [
  (-35.0, 7.0), (-32.0, 9.0), (10.0, 9.0), (21.0, 7.8), (30.0, 4.6), (37.0, 0.0), (30.0, -4.6),
  (21.0, -7.8), (10.0, -9.0), (-32.0, -9.0), (-35.0, -7.0),
]

pub view Boat(rig: Rig) {
  <polygon
    class="wash"
    points={points(hull.map(corner => project(at(corner.0 * 1.05, corner.1 * 1.25, 0.0))))}
  />
  <Prism outline={hull} bottom={0.0} top={5.5} color="#ee4438"/>
  <polygon
    fill="#59616f"
    points={points(hull.map(corner => project(at(corner.0 * 0.96, corner.1 * 0.82, 5.5))))}
  />
  <Cannon rig={rig} outlet={:bow}/>
  <Solid
    block={Block { aft: -17, fore: 14, port: -5, starboard: 5, bottom: 5, top: 12 }}
    color="#fff4e6"
  />
  <Solid
    block={Block { aft: -6, fore: 10, port: -4, starboard: 4, bottom: 12, top: 18 }}
    color="#fff4e6"
  />
  <Solid
    block={Block { aft: -7, fore: 11, port: -5, starboard: 5, bottom: 18, top: 19 }}
    color="#ee4438"
  />
  <Solid
    block={Block { aft: -14, fore: -10, port: -2, starboard: 2, bottom: 12, top: 17 }}
    color="#ee4438"
  />
  for ahead in [-3, 2, 7] {
    <path
      fill="#ffbe55"
      transform={standing_on(at(F64(ahead), 4.0, 15.0))}
      d="M-2-1.2L2-1.6V1.2L-2 1.6Z"
    />
  }
  for ahead in -13..=11 by 6 {
    <circle fill="#ffbe55" transform={standing_on(at(F64(ahead), 5.0, 9.0))} r="0.9"/>
  }
  <g transform={standing_on(at(2.0, 0.0, 19.0))}>
    <path class="mast" d="M0 0V-10M-3-6H3"/>
    <circle cy="-10" r="3.4" fill="url(#glow)"/>
  </g>
  <Cannon rig={rig} outlet={:stern}/>
}

view Cannon(rig: Rig, outlet: Outlet) {
  pivot = jet.origin(outlet)
  way = jet.direction(rig.monitor(outlet), outlet)
  mouth = Point {
    ahead: pivot.ahead + 4 * way.ahead,
    starboard: 4 * way.starboard,
    up: pivot.up + 4 * way.up,
  }

  <polyline
    class="cannon"
    stroke="#b9c4d0"
    points={points([project(Point { ..pivot, up: 6 * foot }), project(pivot)])}
  />
  <polyline
    class="cannon"
    data-barrel={outlet.name}
    stroke="#f2bd5b"
    points={points([project(pivot), project(mouth)])}
  />
}
