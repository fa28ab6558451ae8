import test_tabs { BrowserTab, css }
import ../helpers { drawn, open_at }

with test_tabs

fn press_on(tab: BrowserTab, which: Drill) {
  spot = perspective.project(which.target().center())
  tab.point_at(css(".aimable"), spot.x, spot.y)
  tab.pointer_down()
  tab.pointer_up()
}

// This goes by where the browser has laid out the target, and not by the model.
fn is_drawn_on_target(tab: BrowserTab) -> Bool {
  (x, y) = drawn(tab, "#stage [data-outlet=bow] .core").last() else panic("a stream has points")
  (picture, target) = (tab.bounding_box(css(".aimable")), tab.bounding_box(css(".target")))
  scale = min(picture.width / 1000.0, picture.height / 720.0)
  left = picture.x + picture.width / 2.0 + (x - 500.0) * scale
  top = picture.y + picture.height / 2.0 + (y - 360.0) * scale
  target.x <= left <= target.x + target.width and target.y <= top <= target.y + target.height
}

test "a press on the target lays the stream on it" {
  tab = open_at("drills")
  expect not is_drawn_on_target(tab) and tab.count(css(".fire-burning")) == 1
  press_on(tab, :first_water)
  expect is_drawn_on_target(tab) and tab.count(css(".fire-dying")) == 1
}
