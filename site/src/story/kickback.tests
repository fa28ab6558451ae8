import test_tabs { BrowserTab, css, wait }
import ../helpers { control, drawn, figures, number, open_at, report }

with test_tabs

const at_rest = "translate(480 380) rotate(0)"

fn boat(tab: BrowserTab) -> Text { tab.attribute(css(".boat"), "transform") else "" }

test "the figures say how hard a stream pushes and turns the boat" {
  tab = open_at("recoil")
  tab.type(control("Bow swing"), "90")
  expect figures(tab) == ["Push on the boat 772 lb", "Turn to port 18,500 lb·ft"]
  expect report(tab).ends_with("slides 13 feet and swings 36° to port.")

  // The arc ends 230 × sin(18,518 ÷ 30,000) toward the port side.
  expect tab.attribute(css(".turn .arc"), "d")?.contains(" -133.") == true
  tab.type(control("Bow swing"), "0")
  tab.type(control("Bow tilt"), "60")
  expect figures(tab) == ["Push on the boat 446 lb", "Turn 0 lb·ft"]
  expect tab.texts(css(".recoil")) == ["446 lb"] and tab.count(css(".turn")) == 0
  tab.click(control("Bow valve"))
  expect figures(tab) == ["Push on the boat 0 lb", "Turn 0 lb·ft"]
    and tab.count(css(".recoil")) == 0
}

test "each drawn arrow is opposite to its drawn stream" {
  tab = open_at("recoil")
  tab.click(control("Stern valve"))
  for (label, outlet) in [("Bow swing", "bow"), ("Stern swing", "stern")] {
    for degrees in [-135, -20, 0, 100] {
      tab.type(control(label), "{degrees}")
      line = drawn(tab, "#stage [data-outlet={outlet}] .core")
      (start, end) = (line[0], line[line.size - 1])
      arrow = "[data-outlet={outlet}] .recoil line"
      pushed = (number(tab, arrow, "y2") - start.1).atan2(number(tab, arrow, "x2") - start.0)
      thrown = (end.1 - start.1).atan2(end.0 - start.0)
      expect (pushed - thrown).cos() < -0.9999
    }
  }
}

test "a drag keeps hold of the nearest stream, until it's let go" {
  tab = open_at("recoil")
  tab.click(control("Stern valve"))
  tab.point_at(css(".aimable"), 380.0, 200.0)
  tab.pointer_down()
  tab.point_at(css(".aimable"), 700.0, 50.0)
  tab.pointer_up()
  tab.point_at(css(".aimable"), 200.0, 600.0)
  expect tab.value(control("Stern swing")) == "-135" and tab.value(control("Bow swing")) == "-60"
}

test "an interrupted touch lets go of the stream" {
  tab = open_at("recoil")
  tab.finger_down(css(".aimable"), 790.0, 580.0)
  tab.cancel_touch()
  tab.point_at(css(".aimable"), 200.0, 600.0)
  expect tab.value(control("Bow swing")) == "45"
}

test "a boat that's let go ends up in her outline, and can be brought back" {
  tab = open_at("recoil")
  tab.set_frame_rate(5)
  outline = tab.attribute(css("path.ghost"), "transform") else ""
  tab.click("Let her go")
  wait(2s)
  expect boat(tab) != at_rest and not outline.starts_with(boat(tab))
  wait(3s)
  expect outline.starts_with(boat(tab))
  tab.click("Bring her back")
  expect boat(tab) == at_rest
}

test "the outline lies away from the stream" {
  // The stream goes ahead and to port, which is to the right and up.
  transform = open_at("recoil").attribute(css("path.ghost"), "transform") else ""
  numbers = transform
    .replace("(", " ")
    .replace(")", " ")
    .split(' ')
    .list()
    .filter_map(word => word.to_float())
  [x, y, degrees, _] = numbers else panic("the transform has another form")
  expect x < 480.0 and y > 380.0 and degrees.round() == 31.0
}
