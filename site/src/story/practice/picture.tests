// Each thing in the drills' picture is drawn where the model has it.
import test_tabs { BrowserTab, css }
import ../../helpers { aim_by_sliders, control, open_page }
import ../../model/drill { Drill }
import ../../model/space { Block }
import ../../shapes { Place, drawn, on_screen, span_of, splash_error, stream_ray }
import ./steps { choose, projected }

with test_tabs

// The browser has laid a shape out in the smallest box that holds these spots.
fn expect_to_span(tab: BrowserTab, selector: Str, spots: [Place]) {
  (picture, shown) = (tab.bounding_box(css(".aimable")), tab.bounding_box(css(selector)))
  places = spots.map(spot => on_screen(spot, picture))
  [left, .., right] = places.map(place => place.x).sorted() else panic("it has corners")
  [top, .., bottom] = places.map(place => place.y).sorted() else panic("it has corners")
  expect shown.x.is_near(left, 0.5) and shown.width.is_near(right - left, 0.5)
  expect shown.y.is_near(top, 0.5) and shown.height.is_near(bottom - top, 0.5)
}

fn expect_drawn_at(tab: BrowserTab, selector: Str, block: Block) {
  expect_to_span(tab, selector, [
    projected(block.fore, block.port, block.top),
    projected(block.aft, block.starboard, block.bottom),
    projected(block.aft, block.port, block.bottom),
    projected(block.fore, block.starboard, block.bottom),
  ])
}

// Each corner is in feet ahead, to starboard and up.
fn expect_corners(tab: BrowserTab, selector: Str, corners: [(i16, i16, i16)]) {
  spots = corners.map(((ahead, across, up)) => projected(ahead, across, up))
  found = drawn(tab, selector)
  expect found.size == spots.size
  for i, place in found {
    expect place.x.is_near(spots[i].x, 0.01) and place.y.is_near(spots[i].y, 0.01)
  }

  // Nothing around the shape has moved or stretched it.
  expect_to_span(tab, selector, spots)
}

test "each barrel points along its stream, which ends in its splash" {
  tab = open_page("drills")
  for (label, outlet) in [("Bow", "bow"), ("Stern", "stern")] {
    for (swing, tilt) in [(-46, 8), (30, 60)] {
      aim_by_sliders(tab, label, swing, tilt)
      (water, gun) = (stream_ray(tab, outlet, 1), span_of(tab, "#stage [data-barrel={outlet}]"))
      expect water.from == gun.from and water.degrees_off(gun.degrees()) < 0.5
      expect splash_error(tab) < 0.01
    }

    tab.click(control("Bow valve"))
    tab.click(control("Stern valve"))
  }
}

test "each target is drawn where it's judged, and the containers only where they're in the way" {
  tab = open_page("drills")
  for which in Drill.all {
    choose(tab, Int(which) + 1)
    expect_drawn_at(tab, ".target", which.target())
    expect tab.count(css(".containers")) == Int(which == :over_the_top)
    if which == :over_the_top { expect_drawn_at(tab, ".containers", drill.containers) }
  }
}

test "the pier is drawn where it stops the water, and each target stands on its deck" {
  tab = open_page("drills")
  pier = Block { aft: -400, fore: 232, port: -114, starboard: -75, bottom: 0, top: 6 }
  for which in Drill.all {
    choose(tab, Int(which) + 1)
    expect which.range().obstacles.has(pier)
    expect_corners(tab, ".pier > polygon:last-of-type", [
      (pier.aft, pier.starboard, pier.top), (pier.fore, pier.starboard, pier.top),
      (pier.fore, pier.port, pier.top), (pier.aft, pier.port, pier.top),
    ])
    expect_corners(tab, ".pier > polygon:first-of-type", [
      (pier.aft, pier.starboard, pier.bottom), (pier.fore, pier.starboard, pier.bottom),
      (pier.fore, pier.starboard, pier.top), (pier.aft, pier.starboard, pier.top),
    ])

    target = which.target()
    expect_drawn_at(tab, ".target", target)
    expect target.bottom == pier.top and pier.aft <= target.aft and target.fore <= pier.fore
    expect pier.port <= target.port and target.starboard <= pier.starboard
  }
}

test "a stream's shadow runs over the sea to where it comes down" {
  tab = open_page("drills")
  (water, shadow) = (drawn(tab, "#stage .core"), drawn(tab, ".shadow:not([points=''])"))
  expect shadow[0].x == water[0].x and shadow[0].y > water[0].y and shadow.last() == water.last()
}
