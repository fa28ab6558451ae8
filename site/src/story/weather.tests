import test_tabs { BoundingBox, BrowserTab, css }
import ../helpers {
  aim_by_sliders, control, expect_figures_to_fit, figures, open_page, report, tight_windows,
}
import ../shapes {
  Ray, expect_recoil_to_be_readable, is_within, recoil_arrow, span_of, stream_ray, vane,
}

with test_tabs

fn set_wind(tab: BrowserTab, knots: Int, from: Str) {
  tab.type(control("Wind speed"), "{knots}")
  tab.click(control("Wind from {from}"))
}

// The distances were worked out by a separate flight in much finer steps, so the page may be a foot
// off them.
fn expect_distances(tab: BrowserTab, reach: Int, blown: Int) {
  for (figure, label, expected) in [
    (figures(tab)[2], "Reach", reach),
    (figures(tab)[3], "Blown", blown),
  ] {
    shown = figure.strip_prefix("{label} ")?.strip_suffix(" ft")?.replace("−", "-").to_int()
      else panic("the figure has another form")
    expect (shown - expected).abs() <= 1
  }
}

test "the chapter comes just before the drills" {
  titles = open_page("wind").texts(css("section h2"))
  expect titles[titles.size - 2..] == ["The wind has a say", "Your turn on the nozzle"]
}

// The bow is to the right, and starboard is down.
test "as it starts, the stream bends to starboard, and the recoil points dead astern" {
  tab = open_page("wind")
  expect tab.texts(css("section.current .slider b")) == ["15 knots", "dead ahead", "30° up"]
  expect tab.is_checked(control("Wind from port")) and tab.is_checked(control("Bow tip: 2 inch"))
  expect tab.texts(css(".vane")) == ["15 knots from port"] and vane(tab).degrees_off(90.0) < 0.1

  // It comes down 208 feet out and 47 across, where still air would take it 210 feet dead ahead.
  (curved, dashed) = (span_of(tab, "#stage .core"), span_of(tab, ".still-air polyline"))
  foot = dashed.from.distance_to(dashed.to) / 210.0
  expect curved.from == dashed.from and dashed.degrees() == 0.0
  expect ((curved.to.x - curved.from.x) / foot).is_near(208.0, 1.0)
  expect ((curved.to.y - curved.from.y) / foot).is_near(47.0, 1.0)
  expect stream_ray(tab, "bow", 1).degrees() == 0.0
    and recoil_arrow(tab, "bow").degrees_off(180.0) == 0.0
  expect tab.texts(css(".still-air")) == ["Still air"] and tab.texts(css(".recoil")) == ["772 lb"]
}

test "the arrow and the stream go the way that the wind blows, and the recoil takes no notice" {
  tab = open_page("wind")
  tab.type(control("Bow swing"), "-45")
  before = recoil_arrow(tab, "bow")
  for (from, degrees) in [("ahead", 180.0), ("astern", 0.0), ("starboard", -90.0), ("port", 90.0)] {
    set_wind(tab, 20, from)
    expect tab.texts(css(".vane")) == ["20 knots from {from}"]
    expect vane(tab).degrees_off(degrees) < 0.1

    ends = Ray { from: span_of(tab, ".still-air polyline").to, to: span_of(tab, "#stage .core").to }
    expect ends.degrees_off(degrees) < 25.0
    expect recoil_arrow(tab, "bow").degrees_off(135.0) < 0.2
    expect recoil_arrow(tab, "bow").length().is_near(before.length(), 0.01)
  }

  tab.type(control("Wind speed"), "0")
  expect tab.texts(css(".vane")) == ["No wind"] and tab.count(css(".vane path, .gust")) == 0
  expect span_of(tab, "#stage .core") == span_of(tab, ".still-air polyline")
}

test "everything can be set from the keyboard" {
  tab = open_page("wind")
  tab.focus(control("Wind speed"))
  for key in ["right", "tab", "right", "tab", "left", "tab", "left", "tab", "right"] {
    tab.press(key)
  }

  expect tab.texts(css(".vane")) == ["16 knots from starboard"]
  expect tab.is_checked(control("Bow tip: 1½ inch"))
  expect tab.texts(css("section.current .slider b")) == ["16 knots", "1° port", "31° up"]
}

test "a drag points the barrel at the pointer, however the picture zooms" {
  tab = open_page("wind")
  tab.point_at(css(".aimable"), 675.0, 200.0)
  tab.pointer_down()
  expect tab.value(control("Bow swing")) == "-45"
  tab.point_at(css(".aimable"), 475.0, 600.0)
  expect tab.value(control("Bow swing")) == "90"
  expect span_of(tab, ".still-air polyline").degrees_off(90.0) < 0.1
}

test "both streams and their labels are wholly in view, in a window of any shape" {
  set_time_limit(120s)
  (width, height) = each((360, 740), (320, 640), (740, 360), (1100, 530), (1280, 800))
  tab = open_page("wind", window: (width, height))
  tab.type(control("Wind speed"), "25")
  for (from, bore, swing, tilt) in [
    ("astern", "2", 0, 35), ("starboard", "2", -90, 35), ("port", "2", 90, 35),
    ("ahead", "2", -135, 35), ("astern", "2", 20, 30), ("ahead", "1", 0, 75), ("port", "4", -90, 0),
  ] {
    tab.click(control("Wind from {from}"))
    tab.click(control("Bow tip: {bore} inch"))
    aim_by_sliders(tab, "Bow", swing, tilt)
    picture = tab.bounding_box(css(".aimable"))
    covers = tab.bounding_boxes(css("#stage :is(.figures, .vane, .side)"))
    expect is_within(picture, BoundingBox {
      x: 0.0,
      y: 0.0,
      width: F64(width),
      height: F64(height),
    })

    for selector in ["#stage .plume", ".still-air polyline", ".still-air text", ".recoil"] {
      shown = tab.bounding_box(css(selector))
      expect is_within(shown, picture) and not covers.any(cover => cover.overlaps(shown))
    }

    expect tab.bounding_box(css(".still-air text")).height >= 10.0
  }
}

test "thin streams and lobs are blown the farthest" {
  tab = open_page("wind")
  expect figures(tab)[..2] == ["Pump flow 1,415 gpm", "Push 772 lb"]
  expect_distances(tab, 208, 47)
  tab.click(control("Bow tip: 1 inch"))
  expect_distances(tab, 150, 56)
  tab.click(control("Bow tip: 4 inch"))
  expect_distances(tab, 107, 10)
  tab.click(control("Bow tip: 2 inch"))
  tab.type(control("Bow tilt"), "60")
  expect_distances(tab, 161, 78)
}

test "a head wind favors a wider tip, and no wind changes the flow or the push" {
  tab = open_page("wind")
  set_wind(tab, 20, "ahead")
  expect_distances(tab, 122, 88)
  expect report(tab) == "At this aim, the 2½-inch tip throws the farthest, at 129 feet."
  expect figures(tab)[..2] == ["Pump flow 1,415 gpm", "Push 772 lb"]

  set_wind(tab, 20, "astern")
  expect_distances(tab, 300, 90)
  expect report(tab) == "At this aim, the 2-inch tip throws the farthest, at 300 feet."
  expect figures(tab)[..2] == ["Pump flow 1,415 gpm", "Push 772 lb"]

  tab.type(control("Wind speed"), "0")
  expect figures(tab) == ["Pump flow 1,415 gpm", "Push 772 lb", "Reach 210 ft", "Blown 0 ft"]
  expect report(tab) == "At this aim, the 2-inch tip throws the farthest, at 210 feet."
}

test "a thin lob into a strong wind comes down astern of the boat" {
  tab = open_page("wind")
  set_wind(tab, 25, "ahead")
  tab.click(control("Bow tip: 1 inch"))
  tab.type(control("Bow tilt"), "75")
  expect_distances(tab, -102, 166)
  expect figures(tab)[2].starts_with("Reach −")
  expect tab.bounding_box(css(".landing")).x < tab.bounding_box(css("#stage .deck")).x - 50.0
  expect recoil_arrow(tab, "bow").degrees_off(180.0) == 0.0
}

test "the still-air stream's label keeps clear of the other words, at the very edge of its room" {
  set_time_limit(120s)
  tab = open_page("wind", window: each((360, 740), (360, 550), (360, 560), (1100, 530)))
  for (from, side) in [("starboard", 1), ("port", -1)] {
    set_wind(tab, 10, from)
    for swing in [30, 45, 60, 75, 105, 120, 135] {
      tab.type(control("Bow swing"), "{swing * side}")
      label = tab.bounding_box(css(".still-air text"))
      others = tab.bounding_boxes(css("#stage :is(.figures, .vane > *, .side, .recoil text)"))
      expect not others.any(other => other.overlaps(label))
    }
  }
}

test "the recoil's figure is readable, in any window" {
  set_time_limit(5m)
  tab = open_page("wind", window: tight_windows[each(0..tight_windows.size)])
  set_wind(tab, 25, "ahead")
  for (bore, tilt) in [("2½", 0), ("4", 75)] {
    tab.click(control("Bow tip: {bore} inch"))
    for swing in -135..=135 by 45 {
      aim_by_sliders(tab, "Bow", swing, tilt)
      expect_recoil_to_be_readable(tab)
    }
  }
}

test "the chapters' dots cover none of the picture's words" {
  tab = open_page("wind", window: (900, 700))
  dots = tab.bounding_box(css("nav"))
  expect not tab.bounding_boxes(css("#stage svg text")).any(label => label.overlaps(dots))
}

test "in liters, only the flow changes its unit, and the widest figures still fit" {
  set_time_limit(120s)
  window = each((320, 640), (360, 740), (740, 360), (1060, 700))
  tab = open_page("wind", window: window, unit: :liters)
  expect figures(tab)[..2] == ["Pump flow 5,356 L/min", "Push 772 lb"]
  expect_distances(tab, 208, 47)

  set_wind(tab, 25, "ahead")
  for (bore, tilt) in [("1", 75), ("2½", 0)] {
    tab.click(control("Bow tip: {bore} inch"))
    aim_by_sliders(tab, "Bow", 0, tilt)
    expect_figures_to_fit(tab)
  }
}
