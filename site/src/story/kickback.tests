import test_tabs { BrowserTab, css, wait }
import ../helpers { aim_by_sliders, control, figures, open_page, report, tight_windows }
import ../shapes {
  Place, Ray, commands, corners, expect_labels_to_fit, expect_recoil_to_be_readable, middle_of,
  recoil_arrow, span_of, stream_ray, transformed,
}

with test_tabs

const at_rest = "translate(480 380) rotate(0)"

fn boat(tab: BrowserTab) -> Text { tab.attribute(css(".boat"), "transform") else "" }

// In whole degrees to starboard.
fn heading(tab: BrowserTab) -> F64 {
  [from, to] =
    [0.0, 1.0].map(x => transformed(tab, ".boat", Place { x, y: 0.0 })) else panic("there are two")
  Ray { from, to }.degrees().round()
}

test "the figures say how hard a stream pushes and turns the boat" {
  tab = open_page("recoil")
  tab.type(control("Bow swing"), "90")
  expect figures(tab) == ["Push on the boat 772 lb", "Turn to port 18,500 lb·ft"]
  expect report(tab).ends_with("slides 13 feet and swings 36° to port.")

  // The arc ends 230 × sin(18,518 ÷ 30,000) toward the port side.
  expect tab.attribute(css(".turn .arc"), "d")?.contains(" -133.") == true
  tab.type(control("Bow swing"), "0")
  tab.type(control("Bow tilt"), "60")
  expect figures(tab) == ["Push on the boat 446 lb", "Turn 0 lb·ft"]
  expect tab.texts(css(".recoil")) == ["446 lb"] and tab.count(css(".turn")) == 0
  tab.click(control("Bow valve"))
  expect figures(tab) == ["Push on the boat 0 lb", "Turn 0 lb·ft"]
    and tab.count(css(".recoil")) == 0
}

test "the forecast says whether she slides, swings, does neither, or has no recoil at all" {
  tab = open_page("recoil")
  start = "With nobody at the helm for 15 seconds, she"
  tab.type(control("Bow swing"), "0")
  expect report(tab) == "{start} slides 13 feet and holds her heading."
  tab.click(control("Stern valve"))
  tab.type(control("Stern swing"), "0")
  expect report(tab) == "{start} stays put and holds her heading."
  tab.type(control("Bow swing"), "-90")
  tab.type(control("Stern swing"), "90")
  expect report(tab) == "{start} stays put and swings 44° to starboard."
  for valve in ["Bow valve", "Stern valve"] { tab.click(control(valve)) }
  expect report(tab) == "With no stream there’s no recoil, and she lies still."
}

test "each drawn arrow is opposite to its drawn stream" {
  tab = open_page("recoil")
  tab.click(control("Stern valve"))
  for (label, outlet) in [("Bow swing", "bow"), ("Stern swing", "stern")] {
    for degrees in [-135, -20, 0, 100] {
      tab.type(control(label), "{degrees}")
      thrown = span_of(tab, "#stage [data-outlet={outlet}] .core")
      pushed = Ray { from: thrown.from, to: recoil_arrow(tab, outlet).to }
      expect pushed.degrees_off(thrown.degrees() + 180.0) < 0.8
    }
  }
}

// From the middle of an arrowhead's shortest side to the corner that faces it.
fn arrowhead(tab: BrowserTab, selector: Str) -> Ray {
  three = corners(tab, selector).map(corner => transformed(tab, selector, corner))
  base_size = [0, 1, 2].map(i => three[(i + 1) % 3].distance_to(three[(i + 2) % 3]))
  tip = base_size.find_where(size => base_size.all(other => size <= other))
    else panic("one is shortest")
  Ray { from: middle_of([three[(tip + 1) % 3], three[(tip + 2) % 3]]), to: three[tip] }
}

// From a monitor's pivot to the middle of its barrel.
fn barrel(tab: BrowserTab, outlet: Str) -> Ray {
  group = "#stage [data-barrel={outlet}]"
  ends = [Place { x: 0.0, y: 0.0 }, middle_of(corners(tab, "{group} path"))].map(
    place => transformed(tab, "g:has(> .deck)", transformed(tab, group, place))
  )
  Ray { from: ends[0], to: ends[1] }
}

test "a barrel and its stream point where the slider says, and the arrowhead points back" {
  set_time_limit(120s)
  tab = open_page("recoil")
  tab.click(control("Stern valve"))
  for (label, outlet) in [("Bow swing", "bow"), ("Stern swing", "stern")] {
    for swing in [-135, -20, 0, 100] {
      tab.type(control(label), "{swing}")

      // The bow is to the right, and starboard is down.
      bearing = F64(if outlet == "bow" { swing } else { 180 - swing })
      (water, gun) = (stream_ray(tab, outlet, 40), barrel(tab, outlet))
      expect water.degrees_off(bearing) < 0.2 and gun.degrees_off(bearing) < 0.2
      expect gun.from.distance_to(water.from) < 0.1

      shaft = recoil_arrow(tab, outlet)
      head = arrowhead(tab, "[data-outlet={outlet}] .recoil .head")
      expect head.degrees_off(bearing + 180.0) < 0.2
      expect water.from.distance_to(shaft.from) < 0.1
      expect head.from.distance_to(shaft.to) < 3.0
    }
  }
}

test "each arrow is as long as its own stream's push" {
  tab = open_page("recoil")
  tab.click(control("Stern valve"))
  tab.type(control("Stern tilt"), "60")

  // These are 1.57 × 2² × 88 psi × cos 30°, and 1.57 × 2² × 86.6 psi × cos 60°.
  for (outlet, pounds) in [("bow", 479), ("stern", 272)] {
    end = recoil_arrow(tab, outlet).to
    expect tab.texts(css("[data-outlet={outlet}] .recoil")) == ["{pounds} lb"]
    expect (stream_ray(tab, outlet, 1).from.distance_to(end) / 0.22).round() == F64(pounds)
  }
}

test "the turn's arrow swings the bow away from its own stream, and toward the stern's" {
  set_time_limit(120s)
  tab = open_page("recoil")
  for (label, away) in [("Bow", -1), ("Stern", 1)] {
    for swing in [-90, 20] {
      tab.type(control("{label} swing"), "{swing}")
      clockwise = F64(away * swing.sign())
      expect figures(tab)[1]
        .starts_with(if clockwise > 0.0 { "Turn to starboard" } else { "Turn to port" })

      [(_, start), (_, arc)] = commands(tab, ".turn .arc") else panic("the arc has another form")
      spoke = Ray { from: Place { x: 0.0, y: 0.0 }, to: Place { x: arc[5], y: arc[6] } }
      expect start.map(amount => amount.round()) == [230.0, 0.0]
        and spoke.degrees() * clockwise > 0.0
      expect (arc[4] == 1.0) == (clockwise > 0.0)

      head = arrowhead(tab, ".turn .head")
      expect head.from.distance_to(spoke.to) < 3.0
      expect head.degrees_off(spoke.degrees() + 90.0 * clockwise) < 0.2
    }

    tab.click(control("Bow valve"))
    tab.click(control("Stern valve"))
  }
}

test "port is labeled above the boat, and starboard below" {
  tab = open_page("recoil")
  deck = tab.bounding_box(css(".deck")).y
  expect tab.bounding_box(css(".side", text: "PORT")).y < deck
  expect tab.bounding_box(css(".side", text: "STARBOARD")).y > deck
}

test "a drag keeps hold of the nearest stream, until it's let go" {
  tab = open_page("recoil")
  tab.click(control("Stern valve"))
  tab.point_at(css(".aimable"), 380.0, 200.0)
  tab.pointer_down()
  tab.point_at(css(".aimable"), 700.0, 50.0)
  tab.pointer_up()
  tab.point_at(css(".aimable"), 200.0, 600.0)
  expect tab.value(control("Stern swing")) == "-135" and tab.value(control("Bow swing")) == "-60"
}

test "an interrupted touch lets go of the stream" {
  tab = open_page("recoil")
  tab.finger_down(css(".aimable"), 790.0, 580.0)
  tab.cancel_touch()
  tab.point_at(css(".aimable"), 200.0, 600.0)
  expect tab.value(control("Bow swing")) == "45"
}

test "a boat that's let go ends up in her outline, and can be brought back" {
  tab = open_page("recoil")
  tab.set_frame_rate(5)
  outline = tab.attribute(css("path.ghost"), "transform") else ""
  tab.click("Let her go")
  wait(2s)
  expect boat(tab) != at_rest and not outline.starts_with(boat(tab))

  // By the formula for a damped mass, 8 seconds take her 4.6 feet, which is drawn as 21. The
  // picture can be two frames behind that.
  origin = Place { x: 0.0, y: 0.0 }
  slide = Ray { from: Place { x: 480.0, y: 380.0 }, to: transformed(tab, ".boat", origin) }
  expect slide.degrees_off(120.0) < 3.0 and 12.0 < slide.from.distance_to(slide.to) < 22.0
  wait(3s)
  expect outline.starts_with(boat(tab))
  tab.click("Bring her back")
  expect boat(tab) == at_rest
}

test "once she's let go, a slider sets her off again, and a press in the picture brings her back" {
  tab = open_page("recoil")
  tab.set_frame_rate(2)
  tab.click("Let her go")
  wait(5s)
  expect heading(tab) == 31.0

  tab.type(control("Bow swing"), "90")
  expect boat(tab) == at_rest
  wait(5s)
  expect heading(tab) == -36.0 and tab.is_visible("Bring her back")

  tab.point_at(css(".aimable"), 700.0, 500.0)
  tab.pointer_down()
  expect boat(tab) == at_rest and tab.is_visible("Let her go")
}

test "she can be let go from the keyboard, straight after aiming" {
  tab = open_page("recoil")
  tab.set_frame_rate(5)
  tab.press_in(control("Stern tilt"), "tab")
  expect tab.name_of(css(":focus")) == "Let her go"
  tab.press("enter")
  wait(1s)
  expect boat(tab) != at_rest
}

test "letting her go brings her to the stage, even if the next chapter has begun" {
  tab = open_page("recoil")
  tab.scroll_by(css("main"), 0.0, 500.0)
  wait(100ms)
  expect tab.count(css(".boat")) == 0
  tab.click("Let her go")
  expect tab.count(css(".boat")) == 1
}

test "the outline lies away from the stream" {
  // The stream goes ahead and to port, which is to the right and up.
  transform = open_page("recoil").attribute(css("path.ghost"), "transform") else ""
  numbers = transform
    .replace("(", " ")
    .replace(")", " ")
    .split(' ')
    .list()
    .filter_map(word => word.to_float())
  [x, y, degrees, _] = numbers else panic("the transform has another form")
  expect x < 480.0 and y > 380.0 and degrees.round() == 31.0
}

fn key(tab: BrowserTab) -> List<Text> { tab.texts(css("#stage .key text")) }

test "the pink arrow and the dashed outline are labeled, on a phone too" {
  tab = open_page("recoil", window: each((1280, 800), (360, 740)))
  expect key(tab) == ["Turn", "In 15 seconds"]

  picture = tab.bounding_box(css(".aimable"))
  for label in tab.bounding_boxes(css(".key text")) {
    expect picture.x < label.x and label.y + label.height < picture.y + picture.height
    expect label.height >= 10.0 and not label.overlaps(tab.bounding_box(css(".figures")))
    expect tab.bounding_boxes(css(".side")).all(side => not side.overlaps(label))
  }
}

// The deck's red edge is about a foot wide, and hides an outline that has moved less than that.
fn is_outline_in_sight(tab: BrowserTab) -> Bool {
  [-35.0, 37.0].any(ahead => {
    outline = transformed(tab, "path.ghost", Place { x: ahead, y: 0.0 })
    outline.distance_to(transformed(tab, ".boat", Place { x: ahead * 4.6, y: 0.0 })) > 4.6
  })
}

test "the key names the arrow and the outline just while each shows something" {
  set_time_limit(120s)
  tab = open_page("recoil")
  var seen = Set<List<Text>>()
  for valve in ["Stern valve", "Stern valve", "Bow valve"] {
    tab.click(control(valve))
    for (bow, stern) in [(0, 0), (2, 0), (-90, -90), (-90, 90)] {
      tab.type(control("Bow swing"), "{bow}")
      tab.type(control("Stern swing"), "{stern}")
      var expected = List<Text>()
      if tab.count(css(".boat .turn")) == 1 { expected.push("Turn") }
      if is_outline_in_sight(tab) { expected.push("In 15 seconds") }
      expect key(tab) == expected
      seen.add(expected)
    }
  }

  expect seen.has([]) and seen.has(["In 15 seconds"]) and seen.has(["Turn", "In 15 seconds"])
}

test "once she's let go, the outline is where she began, and isn't called her future" {
  tab = open_page("recoil")
  tab.set_frame_rate(5)
  tab.click("Let her go")
  wait(2s)
  expect is_outline_in_sight(tab) and key(tab) == ["Turn"]
  tab.click("Bring her back")
  expect key(tab) == ["Turn", "In 15 seconds"]
}

test "where two arrows meet, their figures don't touch" {
  set_time_limit(120s)
  tab = open_page("recoil", window: each((1280, 800), (360, 560)))
  tab.click(control("Stern valve"))
  for swing in [-30, 30, 0] {
    aim_by_sliders(tab, "Bow", swing, 30)
    aim_by_sliders(tab, "Stern", swing, 30)
    expect tab.texts(css("[data-outlet=bow] .recoil")) == ["479 lb"]
    expect tab.texts(css("[data-outlet=stern] .recoil")) == ["470 lb"]
    expect_labels_to_fit(tab, ".recoil text")
  }
}

test "she doesn't carry an arrow's head or its figure under the box of figures" {
  set_time_limit(120s)
  (width, height, bore, tilt, push) =
    each((390, 664, "2", 30, "772 lb"), (1366, 768, "2½", 0, "1,005 lb"))
  tab = open_page("recoil", window: (width, height))
  tab.set_frame_rate(5)
  tab.click(control("Bow tip: {bore} inch"))
  aim_by_sliders(tab, "Bow", 90, tilt)
  tab.click("Let her go")
  wait(5s)
  expect tab.texts(css(".recoil")) == [push]
  expect_labels_to_fit(tab, ".recoil :is(text, .head)")
}

test "each figure is readable and by its own arrow, in any window, held or adrift" {
  set_time_limit(5m)
  tab = open_page("recoil", window: tight_windows[each(0..tight_windows.size)])
  tab.set_frame_rate(2)

  // These make the longest arrows, and carry her the farthest.
  for name in ["Bow tip: 2½ inch", "Stern tip: 2½ inch"] { tab.click(control(name)) }
  for (is_stern_open, aims) in [
    (false, [(-135, 0), (-90, 0), (-45, 0), (90, 0), (120, 0)]),
    (true, [(0, 0), (-45, -20), (60, 60), (-110, 110), (135, -135)]),
  ] {
    if is_stern_open { tab.click(control("Stern valve")) }
    for (bow, stern) in aims {
      aim_by_sliders(tab, "Bow", bow, 0)
      aim_by_sliders(tab, "Stern", stern, 0)
      expect_recoil_to_be_readable(tab)
      tab.click("Let her go")
      wait(5s)
      expect_recoil_to_be_readable(tab)
      tab.click("Bring her back")
    }
  }
}
