// Finds room beside each recoil arrow for its figure. All of this is in a picture's own frame.
import ./sketch { Spot }

// `head` is the end of the shaft, where the arrowhead starts.
pub data Arrow { tail: Spot, head: Spot, figure: Text }

pub fn Arrow.moved(self, by: Spot) -> Arrow { Arrow { ..self, tail: @tail + by, head: @head + by } }

pub fn Arrow.turned(self, radians: F64) -> Arrow {
  Arrow { ..self, tail: @tail.turned(radians), head: @head.turned(radians) }
}

pub const head_length = 22.0
pub const head_half_width = 13.0

// A place along an arrowhead, from 0 at its base to 1 at its point.
fn Arrow.on_head(self, part: F64) -> Spot {
  @head + (@head - @tail) * (part * head_length / (@head - @tail).length())
}

// A figure keeps this far from the line of every arrow.
const clearance = 7.0

// An upright rectangle.
pub data Patch { middle: Spot, half: Spot }

// Words take up the most room at a phone's larger type, so that's what these allow for.
const half_line = 22.0
const half_letter = 9.5

pub fn around(words: Str, middle: Spot) -> Patch {
  Patch { middle, half: Spot { x: half_letter * F64(words.char_count()), y: half_line } }
}

// A line of words that runs to the right from `start`.
pub fn row(start: Spot, width: F64) -> Patch {
  Patch { middle: start + Spot { x: width / 2.0 }, half: Spot { x: width / 2.0, y: half_line } }
}

fn Patch.touches(self, others: [Patch]) -> Bool {
  others.any(other => {
    (apart, reach) = (other.middle - @middle, other.half + @half)
    apart.x.abs() < reach.x and apart.y.abs() < reach.y
  })
}

fn Patch.is_in_view(self) -> Bool {
  (low, high) = (@middle - @half, @middle + @half)
  low.x >= 0.0
    and high.x <= sketch.right_margin
    and low.y >= sketch.headroom
    and high.y <= sketch.height
}

fn Patch.gap_to(self, arrow: Arrow) -> F64 {
  whole = arrow.on_head(1.0) - arrow.tail
  var least = F64.infinity()
  for step in 0..=30 {
    apart = arrow.tail + whole * (F64(step) / 30.0) - @middle
    least = min(least, max(apart.x.abs() - @half.x, 0.0).hypot(max(apart.y.abs() - @half.y, 0.0)))
  }

  least
}

// How much nearer a figure should be to its own arrow than to the other. An arrow that lies along a
// longer one may have no such place, and then its color has to tell.
const nearer_at_least = 10
const nearer_at_best = 40

// What's wrong with a place for a figure. These are compared in order, so the worst comes first.
data Faults {
  // It's cut off, or is on an arrow or on other words.
  is_obstructed: Bool,

  // How far it is from being plainly its own arrow's.
  short_of_least: Int,

  is_on_something_busy: Bool,
  short_of_best: Int,
}

Faults is Ordered

// The middle of each arrow's figure. It's kept off all that's `taken`, and off what's `busy` if it
// can be.
pub fn place(arrows: [Arrow], take taken: List<Patch>, busy: [Patch] = []) -> List<Spot> {
  for arrow in arrows {
    taken.push(Patch { middle: arrow.on_head(0.5), half: Spot { x: 18.0, y: 18.0 } })
  }

  var middles = List<Spot>()
  for own in arrows {
    best = choices_for(own).min_by(choice => {
      nearer = choice.nearer_to(own, arrows)
      Faults {
        is_obstructed: not choice.is_clear(arrows, taken),
        short_of_least: max(nearer_at_least - nearer, 0),
        is_on_something_busy: choice.touches(busy),
        short_of_best: nearer_at_best - nearer,
      }
    })

    chosen = best else panic("there are always choices")
    taken.push(chosen)
    middles.push(chosen.middle)
  }

  middles
}

fn Patch.is_clear(self, arrows: [Arrow], taken: [Patch]) -> Bool {
  @is_in_view() and not @touches(taken) and arrows.all(arrow => @gap_to(arrow) >= clearance)
}

// How much nearer it is to one arrow than to the rest, up to `nearer_at_best`. That goes for its
// middle too, which is all that a laptop's smaller type fills.
fn Patch.nearer_to(self, own: Arrow, arrows: [Arrow]) -> Int {
  var least = nearer_at_best
  for patch in [self, Patch { ..self, half: Spot {} }] {
    for other in arrows.filter(other => other != own) {
      least = min(least, (patch.gap_to(other) - patch.gap_to(own)).to_int_clamped())
    }
  }

  least
}

// The places to try, of which the earlier wins a tie. They're around the head, and then around
// places farther back along the shaft.
fn choices_for(arrow: Arrow) -> List<Patch> {
  half = around(arrow.figure, Spot {}).half

  // This clears the point of an arrow that's aimed straight at the figure, with one to spare.
  over_or_under = (0.0, half.y + head_length + clearance + 1.0)

  // This clears the side of the head of an upright arrow.
  beside = (half.x + head_half_width + clearance, 0.0)

  // This puts the figure's nearest corner a head's length away, for an arrow that slants.
  diagonal = (half.x, half.y + head_length)

  // Each is tried first on the side that the arrow points to, and then on the others.
  shaft = arrow.head - arrow.tail
  (right, down) = (if shaft.x < 0.0 { -1.0 } else { 1.0 }, if shaft.y < 0.0 { -1.0 } else { 1.0 })
  offsets = [over_or_under, beside, diagonal].flat_map(((x, y)) => {
    [(x, y), (-x, y), (x, -y), (-x, -y)].map(way => Spot { x: way.0 * right, y: way.1 * down })
  })

  [1.0, 0.75, 0.5, 0.25, 0.0].flat_map(part => {
    offsets.map(offset => around(arrow.figure, arrow.tail + shaft * part + offset))
  })
}
