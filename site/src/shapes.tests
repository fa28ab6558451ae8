// Reads shapes back from a picture's markup. None of this shares code with the pictures.
import test_tabs { BoundingBox, BrowserTab, css }

pub data Place { x: F64, y: F64 }

pub fn Place.distance_to(self, other: Place) -> F64 { (other.x - @x).hypot(other.y - @y) }

// Something that starts at one place and points at another.
pub data Ray { from: Place, to: Place }

pub fn Ray.length(self) -> F64 { @from.distance_to(@to) }

// Clockwise from the picture's right.
pub fn Ray.degrees(self) -> F64 { (@to.y - @from.y).atan2(@to.x - @from.x).to_degrees() }

pub fn Ray.degrees_off(self, degrees: F64) -> F64 {
  ((@degrees() - degrees + 180.0).floor_mod(360.0) - 180.0).abs()
}

pub fn number(tab: BrowserTab, selector: Str, attribute: Str) -> F64 {
  tab.attribute(css(selector), attribute)?.to_float() else panic("the attribute isn't a number")
}

// The points of a polyline or a polygon, as it's drawn.
pub fn drawn(tab: BrowserTab, selector: Str) -> List<Place> {
  points = tab.attribute(css(selector), "points") else panic("the shape has no points")
  points.split(' ').list().map(pair => {
    (x, y) = pair.cut(',')
    Place {
      x: x.to_float() else panic("x is a number"),
      y: y?.to_float() else panic("y is a number"),
    }
  })
}

// From a polyline's first point to its last.
pub fn span_of(tab: BrowserTab, selector: Str) -> Ray {
  [from, .., to] = drawn(tab, selector) else panic("a line has two ends")
  Ray { from, to }
}

// From where a stream starts to where it is after so many steps.
pub fn stream_ray(tab: BrowserTab, outlet: Str, steps: Int) -> Ray {
  line = drawn(tab, "#stage [data-outlet={outlet}] .core")
  Ray { from: line[0], to: line[steps] }
}

// Where an outlet's stream comes down.
pub fn stream_end(tab: BrowserTab, outlet: Str) -> Place {
  span_of(tab, "#stage [data-outlet={outlet}] .core").to
}

// The shaft of an outlet's recoil arrow, from its tail to where its head starts.
pub fn recoil_arrow(tab: BrowserTab, outlet: Str) -> Ray {
  shaft = "#stage [data-outlet={outlet}] .recoil line"
  Ray {
    from: Place { x: number(tab, shaft, "x1"), y: number(tab, shaft, "y1") },
    to: Place { x: number(tab, shaft, "x2"), y: number(tab, shaft, "y2") },
  }
}

// From the middle of the wind's arrow to the corner that's farthest from that, which is its point.
pub fn vane(tab: BrowserTab) -> Ray {
  (arrow, from) = ("#stage .vane path", Place { x: 0.0, y: 0.0 })
  point = corners(tab, arrow).max_by(corner => from.distance_to(corner).to_int_clamped())
    else panic("it has corners")
  Ray { from, to: transformed(tab, arrow, point) }
}

// How far the only splash on the stage is from the end of the only stream.
pub fn splash_error(tab: BrowserTab) -> F64 {
  end = span_of(tab, "#stage .core").to
  transformed(tab, "#stage .splash", Place { x: 0.0, y: 0.0 }).distance_to(end)
}

// Where the `transform` of an element puts a place.
pub fn transformed(tab: BrowserTab, selector: Str, place: Place) -> Place {
  transform = tab.attribute(css(selector), "transform") else panic("there's no transform")
  var x = place.x, y = place.y
  for step in transform.split(')').list().reversed() {
    (name, some(arguments)) = step.cut('(') else continue
    amounts = numbers_in(arguments)
    (x, y) = match name.trim() {
      "translate" => (x + amounts[0], y + amounts[1])
      "scale" => (x * amounts[0], y * amounts[amounts.size - 1])
      "rotate" => {
        (radius, radians) = (x.hypot(y), y.atan2(x) + amounts[0].to_radians())
        (radius * radians.cos(), radius * radians.sin())
      }
      else => panic("the transform has another form")
    }
  }

  Place { x, y }
}

// Each command of a path, with its numbers.
pub fn commands(tab: BrowserTab, selector: Str) -> List<(Text, List<F64>)> {
  var path = tab.attribute(css(selector), "d") else panic("it isn't a path")
  for letter in ["M", "L", "H", "V", "A", "Z"] { path = path.replace(letter, "|{letter}") }
  path.split('|')
    .list()[1..]
    .map(part => (Text(part[..1]), numbers_in(part[1..].replace("-", " -"))))
}

// The corners of a path of straight lines, before any transform.
pub fn corners(tab: BrowserTab, selector: Str) -> List<Place> {
  var found = List<Place>()
  for (letter, amounts) in commands(tab, selector) {
    found.push(match letter {
      "M" | "L" => Place { x: amounts[0], y: amounts[1] }
      "H" => Place { ..found[found.size - 1], x: amounts[0] }
      "V" => Place { ..found[found.size - 1], y: amounts[0] }
      "Z" => continue
      else => panic("the path isn't straight")
    })
  }

  found
}

// Where a place in a picture is in the window. The picture is 1,000 by 720, and is centered in the
// box that the browser has given it.
pub fn on_screen(place: Place, picture: BoundingBox) -> Place {
  (middle, scale) = (center(picture), min(picture.width / 1000.0, picture.height / 720.0))
  Place { x: middle.x + (place.x - 500.0) * scale, y: middle.y + (place.y - 360.0) * scale }
}

pub fn is_within(inner: BoundingBox, outer: BoundingBox) -> Bool {
  outer.x <= inner.x
    and inner.x + inner.width <= outer.x + outer.width
    and outer.y <= inner.y
    and inner.y + inner.height <= outer.y + outer.height
}

// Whether a line comes within a pixel of any text on the stage. `line` is as the markup has it, and
// is stretched to fit where the browser has put its element. Each piece is short or square-on.
pub fn crosses_a_label(tab: BrowserTab, selector: Str, line: [Place]) -> Bool {
  (shown, labels) = (tab.bounding_box(css(selector)), tab.bounding_boxes(css("#stage svg text")))
  expect not labels.is_empty()
  xs = stretched(line.map(place => place.x), shown.x, shown.width)
  ys = stretched(line.map(place => place.y), shown.y, shown.height)
  for i in 1..line.size {
    piece = BoundingBox {
      x: min(xs[i - 1], xs[i]) - 1.0,
      y: min(ys[i - 1], ys[i]) - 1.0,
      width: (xs[i] - xs[i - 1]).abs() + 2.0,
      height: (ys[i] - ys[i - 1]).abs() + 2.0,
    }

    if labels.any(label => label.overlaps(piece)) { return true }
  }

  false
}

// Each text that's picked is wholly in the picture, and clear of the others and of the figures.
pub fn expect_labels_to_fit(tab: BrowserTab, selector: Str) {
  (picture, figures) = (tab.bounding_box(css(".picture")), tab.bounding_box(css(".figures")))
  labels = tab.bounding_boxes(css(selector))
  for i, label in labels {
    expect is_within(label, picture)
    expect not label.overlaps(figures) and not labels[..i].any(other => other.overlaps(label))
  }
}

// Each text that's picked fits, and no other text in the picture, nor the chapters' dots, is on it.
pub fn expect_nothing_to_cover(tab: BrowserTab, selector: Str) {
  expect_labels_to_fit(tab, selector)
  others = tab.bounding_boxes(css("#stage svg text:not({selector}), .instruments, nav"))
  for label in tab.bounding_boxes(css(selector)) {
    expect not others.any(other => other.overlaps(label))
  }
}

// Each recoil figure is uncovered, is beside its own arrow, and is nearer to that than to another.
pub fn expect_recoil_to_be_readable(tab: BrowserTab) {
  expect_nothing_to_cover(tab, ".recoil text")
  [labels, heads, pivots] = [".recoil text", ".recoil .head", "[data-barrel] circle"].map(
    selector => tab.bounding_boxes(css("#stage {selector}"))
  ) else panic("there are three")
  (picture, figures) = (tab.bounding_box(css(".picture")), tab.bounding_box(css(".figures")))
  for own, label in labels {
    expect not heads.any(head => head.overlaps(label)) and not heads[own].overlaps(figures)
    expect picture.y < heads[own].y < picture.y + picture.height - heads[own].height

    // Only the bow's arrow is ever alone in these tests, and it comes first.
    gaps = List.filled_by(labels.size, i => gap(label, center(pivots[i]), center(heads[i])))
    expect gaps[own] < 3.0 * label.height and gaps.count(other => other <= gaps[own]) == 1
  }
}

fn center(box: BoundingBox) -> Place {
  Place { x: box.x + box.width / 2.0, y: box.y + box.height / 2.0 }
}

// How near a straight line comes to a box.
fn gap(box: BoundingBox, from: Place, to: Place) -> F64 {
  var least = F64.infinity()
  for percent in 0..=100 {
    part = F64(percent) / 100.0
    (x, y) = (from.x + (to.x - from.x) * part, from.y + (to.y - from.y) * part)
    nearest = Place { x: x.clamp(box.x, box.x + box.width), y: y.clamp(box.y, box.y + box.height) }
    least = min(least, nearest.distance_to(Place { x, y }))
  }

  least
}

fn stretched(amounts: [F64], start: F64, length: F64) -> List<F64> {
  [low, .., high] = amounts.sorted() else panic("a line has two ends")
  amounts.map(amount => start + (amount - low) / (high - low) * length)
}

pub fn middle_of(places: [Place]) -> Place {
  count = F64(places.size)
  Place { x: places.sum(place => place.x) / count, y: places.sum(place => place.y) / count }
}

fn numbers_in(text: Str) -> List<F64> {
  text.words().list().map(word => word.to_float() else panic("it isn't a number"))
}
