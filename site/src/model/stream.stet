// Flies a jet through the air until it meets something. The pictures draw these very points, so
// there's no second calculation of a hit that could disagree with them.
import ./jet { Direction, Jet }
import ./rig { Outlet, Rig }
import ./space { Block, Point, feet, foot, from_feet }
import ./wind { Wind }

part stream/flight, stream/flight_proofs, stream/landing, stream/landing_proofs

// The points are a foot apart, except that the last step is cut short where it meets something, and
// that they're closer wherever the water is slower than the wind.
pub type Stream {
  pub readonly jet: Jet,
  pub readonly wind: Wind,
  pub readonly points: List<Point>,
  pub readonly landing: Landing,
}
  // It starts at its monitor, and sets off the way that the jet points.
  claim @points.size >= 2 and @points[0] == jet.origin(@jet.outlet)
  claim @points[1].ahead - @points[0].ahead == @jet.direction.ahead
  claim @points[1].starboard - @points[0].starboard == @jet.direction.starboard
  claim @points[1].up - @points[0].up == @jet.direction.up
  // In still air, the rest of it follows that first step.
  claim if @wind.is_still() {
    every i in 1..@points.size {
      roundings = if i == @points.size - 1 { 2 } else { 1 }
      holds_course(@points[i - 1], @points[i], @jet.direction, roundings)
    }
  }

pub fn Stream.end(self) -> Point { @points[@points.size - 1] }

// How many feet out it comes down, along its barrel's bearing. That's negative if it's blown back
// behind its monitor.
pub fn Stream.reach(self) -> Int {
  (tip, end, bearing) = (@points[0], @end(), bearing_of(@jet.direction))
  out = feet(end.ahead - tip.ahead) * bearing.ahead
    + feet(end.starboard - tip.starboard) * bearing.starboard
  out.round().to_int_clamped()
}

// One stream for each outlet that's open, with the bow's first.
pub fn all(rig: Rig, range: Range = Range {}) -> List<Stream> {
  claim every stream in result { rig.monitor(stream.jet.outlet).is_open }
  claim result.size == Int(rig.bow.is_open) + Int(rig.stern.is_open)
  claim every stream in result {
    (stream.landing == :target) == range.is_on_target(stream.end())
  }

  claim if rig.bow.is_open { result[0].jet.outlet == :bow }
  claim if rig.stern.is_open { result[result.size - 1].jet.outlet == :stern }
  claim every stream in result { stops_at_first_thing(stream, range) }

  // It flies in the range's wind, but leaves its tip as a jet that knows nothing of any wind.
  claim every stream in result {
    stream.wind == range.wind
      and identical(jet.from_outlet(rig, stream.jet.outlet), some(stream.jet))
  }

  // This leaves out the first step, which is still inside the barrel.
  claim every stream in result {
    every i in 2..stream.points.size {
      goes_through_nothing(stream.points[i - 1], stream.points[i], range)
    }
  }

  // Its first step is the way that the reader has swung and tilted its own monitor.
  claim every stream in result {
    monitor = if stream.jet.outlet == :bow { rig.bow } else { rig.stern }
    jet.is_aimed_as(stream.jet.direction, monitor, stream.jet.outlet)
  }

  // Flying one outlet by itself gives the very same stream.
  claim every stream in result {
    identical(from_outlet(rig, stream.jet.outlet, range), some(stream))
  }

  var streams = List<Stream>()
  if from_outlet(rig, :bow, range) is some(bow) { streams.push(bow) }
  if from_outlet(rig, :stern, range) is some(stern) { streams.push(stern) }
  streams
}

// A shut outlet has no stream.
pub fn from_outlet(rig: Rig, outlet: Outlet, range: Range = Range {}) -> Stream? {
  claim (result is none) == not rig.monitor(outlet).is_open

  fly(try jet.from_outlet(rig, outlet), range)
}

fn fly(source: Jet, range: Range) -> Stream {
  claim identical(result.jet, source) and result.wind == range.wind

  // It's a hit if the stream ends in the target, and not otherwise.
  claim (result.landing == :target) == range.is_on_target(result.end())

  // On its way it doesn't pass through the target, an obstacle or the sea.
  claim stops_at_first_thing(result, range)
  claim every i in 2..result.points.size {
    goes_through_nothing(result.points[i - 1], result.points[i], range)
  }

  start = jet.origin(source.outlet)
  (first_level, bearing) = (level_feet(source.direction), bearing_of(source.direction))
  air = air_around(source, range.wind)
  var points: List<Point> = [start, partway(start, source.direction, whole_step)]
  var velocity = launch_velocity(source)
  loop {
    spec last = points.size - 1

    // Only a step that has met something is cut short, and so rounded twice.
    invariant if range.wind.is_still() {
      (every i in 1..last { holds_course(points[i - 1], points[i], source.direction, 1) })
        and holds_course(points[last - 1], points[last], source.direction, 2)
    }

    invariant if range.wind.is_still() and is_in_open_air(points[last], range) {
      holds_course(points[last - 1], points[last], source.direction, 1)
    }

    here = points[points.size - 1]
    if range.what_is_at(here) is some(landing) {
      return Stream { jet: source, wind: range.wind, points, landing }
    }

    velocity = velocity.after_a_step(air)

    // A bent step would come to nearly the same in still air, but it's turned to its bearing in
    // floats, which a proof can't follow. A straight step scales the first one in whole numbers, so
    // that the stream is proved to keep its bearing, and the recoil to oppose all of it.
    step = if range.wind.is_still() {
      velocity.straight_step(source.direction, first_level)
    } else {
      velocity.bent_step(bearing, air)
    }

    free = range.free_part(here, step)
    proof if range.wind.is_still() { cutting_keeps_bearing(step, free, source.direction) }
    proof free_part_goes_through_nothing(range, here, step, free)
    points.push(partway(here, step, free))
  }
}
