// What the drills' page tests share.
import test_tabs { BoundingBox, BrowserTab, css }
import ../../helpers { control }
import ../../model/drill { Drill }
import ../../pictures/perspective
import ../../shapes { Place, is_within, on_screen, stream_end }

// The drills are numbered from 1, as their tabs are.
pub fn choose(tab: BrowserTab, number: Int) { tab.click(css("[role=tab]:nth-of-type({number})")) }

pub fn press_on(tab: BrowserTab, which: Drill) {
  spot = perspective.project(which.target().center())
  tab.point_at(css(".aimable"), spot.x, spot.y)
  tab.pointer_down()
  tab.pointer_up()
}

pub fn bow_aim(tab: BrowserTab) -> (Text, Text) {
  (tab.value(control("Bow swing")), tab.value(control("Bow tilt")))
}

// Where a place in the harbor, in feet, is drawn in the picture.
pub fn projected(ahead: i16, starboard: i16, up: i16) -> Place {
  spot = perspective.project(perspective.at(F64(ahead), F64(starboard), F64(up)))
  Place { x: spot.x, y: spot.y }
}

// This goes by where the browser has laid out the target, and not by the model.
pub fn is_drawn_on_target(tab: BrowserTab) -> Bool {
  end = on_screen(stream_end(tab, "bow"), tab.bounding_box(css(".aimable")))
  is_within(
    BoundingBox { x: end.x, y: end.y, width: 0.0, height: 0.0 },
    tab.bounding_box(css(".target")),
  )
}

// Of two shapes in a picture, the later one is painted over the earlier.
pub fn is_in_front(tab: BrowserTab, outlet: Str = "bow") -> Bool {
  expect tab.count(css("#stage [data-outlet={outlet}]")) == 1
  tab.count(css("#stage g:has(> .target) ~ [data-outlet={outlet}]")) == 1
}
