// Which stream the coach speaks of when a drill is missed, and how that stream missed.
import ./aiming
import ./drill { Drill }
import ./rig { Rig }
import ./stream { Stream }

// This is none if both valves are shut.
pub fn stream_to_coach(exercise: Drill, rig: Rig) -> Stream? {
  streams = stream.all(rig, exercise.range())
  if exercise.wind().is_still() {
    streams.min_by(flying => flying.end().distance_to(exercise.target().center()))
  } else {
    // The bow's comes first. No aim gets the stern to a target in a wind, so it's spoken of only
    // when the bow is shut.
    streams.first()
  }
}

// A stream in still air has a line, seen from above, to be wide, short or over along. One that a
// wind has bent doesn't, and is just `off` by its distance from the target.
pub type Miss = wide | blocked | short(feet: F64) | over(feet: F64) | off(feet: F64)

pub fn measure(exercise: Drill, flying: Stream) -> Miss {
  if exercise.wind().is_still() {
    along_its_line(exercise, flying)
  } else {
    :off(exercise.target().level_feet_to(flying.end()))
  }
}

fn along_its_line(exercise: Drill, flying: Stream) -> Miss {
  (near, far) = aiming.span_over(flying, exercise.target()) else return :wide
  if exercise.has_containers and drill.containers.contains(flying.end()) { return :blocked }
  thrown = flying.points[0].level_feet_to(flying.end())
  if thrown < near { :short(near - thrown) } else { :over(thrown - far) }
}
