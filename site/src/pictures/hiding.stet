// Works out which water the target and the containers hide. harbor.stet paints by the answers.
import ../model/drill { Drill, containers }
import ../model/space { Block, Point, foot }
import ../model/stream { Stream }
import ./perspective { project }

// Where a stream comes down, as the camera sees it.
pub type Layer = behind_target | behind_containers | in_front

pub fn layer_of(flying: Stream, exercise: Drill) -> Layer {
  if ends_behind_target(flying, exercise.target()) { return :behind_target }
  if exercise.has_containers and is_behind_containers(flying.end()) { return :behind_containers }
  :in_front
}

// How many of a stream's points come before it goes behind the containers, if it ever does.
pub fn points_before_containers(flying: Stream) -> Int? {
  flying.points.find_where(is_behind_containers)
}

fn ends_behind_target(flying: Stream, target: Block) -> Bool {
  end = flying.end()
  if end.starboard < Int(target.port) * foot { return true }

  // The target also hides a wedge of the deck past its forward end.
  corner = Point { ahead: Int(target.fore) * foot, starboard: Int(target.starboard) * foot }
  flying.landing != :target
    and end.starboard <= corner.starboard
    and end.ahead >= Int(target.aft) * foot
    and project(end).x <= project(corner).x
}

// Whether a point is beyond one of the two sides of the containers that the camera can't see.
fn is_behind_containers(point: Point) -> Bool {
  Block { fore, port, starboard, .. } = containers
  point.starboard < Int(port) * foot
    or (point.ahead > Int(fore) * foot and point.starboard < Int(starboard) * foot)
}
