import test_tabs { BrowserTab, css }
import ../helpers { figures, open_page, pressures, scroll_to, tight_windows }
import ../model/metering { FlowUnit }
import ../model/rig { Tip }
import ../shapes {
  Place, corners, crosses_a_label, drawn, expect_labels_to_fit, expect_nothing_to_cover, number,
}

with test_tabs

fn crossing(tab: BrowserTab) -> Place {
  Place { x: number(tab, ".crossing", "cx"), y: number(tab, ".crossing", "cy") }
}

fn drawing(tab: BrowserTab) -> List<List<Place>> {
  [[crossing(tab)], drawn(tab, ".gives"), drawn(tab, ".needs.fitted polyline")]
}

// The chart's origin is at (120, 620), a gallon is 0.2 across, and a psi is 2.2 up.
fn expect_crossing(tab: BrowserTab, gpm: Int, psi: Int) {
  dot = crossing(tab)
  expect ((dot.x - 120.0) / 0.2).round() == F64(gpm) and ((620.0 - dot.y) / 2.2).round() == F64(psi)
  expect tab.texts(css(".summary")) == ["{gpm.with_commas()} gpm at {psi} psi"]
  expect figures(tab)[0] == "Pump flow {gpm.with_commas()} gpm"
  for curve in [".gives", ".needs.fitted polyline"] {
    expect drawn(tab, curve).any(spot => spot.distance_to(dot) < 5.0)
  }
}

test "the marked point is on both curves, whatever the tip and the throttle" {
  tab = open_page("curves")
  expect_crossing(tab, 1_415, 174)
  tab.click("Charted tip: 3 inch")
  expect_crossing(tab, 2_202, 137)
  expect figures(tab)[1] == "Reach 177 ft"

  // At half speed, the flow is √((50 - 6) ÷ 0.00004).
  tab.type("Throttle", "50")
  expect_crossing(tab, 1_048, 36)
  expect pressures(tab) == ["At the tip 15 psi Pump −14 Main −8 Climb −6 Bends −7"]
}

test "the bar gives tenths of a psi while a loss would read zero, and only then" {
  tab = open_page("curves")
  tab.click("Charted tip: 1 inch")
  tab.type("Throttle", "50")
  expect pressures(tab) == ["At the tip 43.0 psi Pump −0.5 Main −0.3 Climb −6.0 Bends −0.2"]
  expect tab.attribute(css(".track .left"), "style") == "width: 21.5%;"
  expect tab.attribute(css(".lost.to-pump"), "style") == "width: 0.25%;"

  tab.type("Throttle", "100")
  expect pressures(tab) == ["At the tip 190 psi Pump −2 Main −1 Climb −6 Bends −1"]
}

test "the chart's guide lines cross no label, even at a phone's larger type" {
  set_time_limit(120s)
  tab = open_page("curves", window: (360, 740), unit: each(FlowUnit.gallons, FlowUnit.liters))
  for throttle in ["50", "100"] {
    tab.type("Throttle", throttle)
    for tip in Tip.all {
      tab.click("Charted tip: {tip.bore} inch")
      expect not crosses_a_label(tab, ".guides", corners(tab, ".guides"))
    }
  }
}

test "in liters, the crossing is described in them, and the dot and the curves stay put" {
  tab = open_page("curves")
  geometry = drawing(tab)
  tab.click(css("header [role=switch]"))
  scroll_to(tab, "curves")
  expect drawing(tab) == geometry
  expect tab.texts(css(".summary")) == ["5,356 L/min at 174 psi"]
  expect tab.name_of(css(".picture")).ends_with("cross at 5,356 L/min at 174 psi")
  expect figures(tab) == ["Pump flow 5,356 L/min", "Reach 210 ft"]
  expect tab.has_text(css("section.current"), "more liters, fewer psi")

  tab.click("Charted tip: 1 inch")
  tab.type("Throttle", "50")
  expect tab.texts(css(".summary")) == ["734 L/min at 50 psi"]
}

test "each mark on the flow axis is where that flow is plotted" {
  (unit, name, per_gallon, step, last) =
    each((FlowUnit.gallons, "gallons", 1.0, 1_000, 4), (FlowUnit.liters, "liters", 3.785, 3_000, 5))
  tab = open_page("curves", unit: unit)
  expect tab.is_visible("Flow, in {name} a minute")
  mark = "#stage text[y='654']"
  expect tab.texts(css(mark)) == List.filled_by(last + 1, i => (i * step).with_commas())
  for i in 0..=last {
    x = number(tab, ":nth-child({i + 1} of {mark})", "x")
    expect x.is_near(120.0 + F64(i * step) / per_gallon * 0.2, 0.01)
  }
}

test "in liters, the crossing's words and the axis's marks fit on a phone" {
  set_time_limit(120s)
  tab = open_page("curves", window: (360, 740), unit: :liters)
  for tip in Tip.all {
    tab.click("Charted tip: {tip.bore} inch")
    expect_labels_to_fit(tab, "#stage :is(.summary, text[y='654'], text[y='696'])")
  }
}

test "on a phone, the plumbing's name, the crossing and its words are whole and apart" {
  set_time_limit(120s)
  (width, height, bore, words) = each(
    (390, 664, "2", "1,415 gpm at 174 psi"),
    (375, 553, "1", "409 gpm at 198 psi"),
    (360, 560, "1", "409 gpm at 198 psi"),
    (360, 740, "1", "409 gpm at 198 psi"),
    (360, 740, "1", "1,548 L/min at 198 psi"),
  )
  unit: FlowUnit = if words.contains("L/min") { :liters } else { :gallons }
  tab = open_page("curves", window: (width, height), unit: unit)
  tab.click("Charted tip: {bore} inch")
  expect tab.texts(css(".fitted text, .summary")) == ["Plumbing with a {bore}\u{2033} tip", words]
  expect_labels_to_fit(tab, ".fitted text, .summary, .crossing")
}

test "nothing covers the crossing or any label, for any tip, throttle, unit and window" {
  set_time_limit(5m)
  window = tight_windows[each(0..tight_windows.size)]
  tab = open_page("curves", window: window, unit: each(FlowUnit.gallons, FlowUnit.liters))
  for tip in Tip.all {
    tab.click("Charted tip: {tip.bore} inch")
    for throttle in [50, 75, 95, 100] {
      tab.type("Throttle", "{throttle}")
      expect_nothing_to_cover(tab, ".picture :is(text, .crossing)")
    }
  }
}
