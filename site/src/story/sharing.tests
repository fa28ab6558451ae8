import test_tabs { becomes_true, css }
import ../helpers { control, expect_figures_to_fit, figures, open_page, pressures }
import ../shapes {
  Place, Ray, corners, middle_of, splash_error, stream_end, stream_ray, transformed,
}

with test_tabs

test "opening the stern raises the pump's flow, and weakens the bow" {
  tab = open_page("sharing")
  expect figures(tab) == ["Bow 1,415 gpm", "Stern 0 gpm", "Pump flow 1,415 gpm"]
  tab.click(control("Stern valve"))
  tab.click(control("Stern tip: 3 inch"))
  expect figures(tab) == ["Bow 898 gpm", "Stern 1,669 gpm", "Pump flow 2,567 gpm"]
  expect tab.texts(css(".pressure p")) == ["Bow tip 57 psi", "Stern tip 39 psi"]

  // The exact reaches are 137.8 and 122.7 feet.
  expect tab.texts(css(".tag")) == ["138 ft", "123 ft"]
  expect stream_end(tab, "stern").x.round() == -24.0 - 123.0
  expect helpers.finding(tab)
    == "With the stern open, the pump moves 1,152 gpm more. But the bow loses 517 gpm, and 72 feet of reach."
}

test "if a loss on one bar would read zero, both give tenths of a psi" {
  tab = open_page("sharing")
  tab.click(control("Bow tip: 1 inch"))
  tab.click(control("Stern valve"))
  tab.click(control("Stern tip: 4 inch"))
  expect pressures(tab) == [
    "Bow tip 67.0 psi Pump −82.3 Main −44.3 Climb −6.0 Bends −0.4",
    "Stern tip 22.9 psi Pump −82.3 Main −44.3 Climb −4.0 Bends −46.5",
  ]
}

test "a shut outlet has no flow and no stream, whatever its tip" {
  tab = open_page("sharing")
  tab.click(control("Bow valve"))
  tab.click(control("Bow tip: 4 inch"))
  expect figures(tab) == ["Bow 0 gpm", "Stern 0 gpm", "Pump flow 0 gpm"]
  expect pressures(tab) == ["Bow tip shut", "Stern tip shut"]
  expect tab.count(css("#stage .plume")) == 0
  expect helpers.finding(tab).starts_with("Both valves are shut")

  tab.click(control("Stern valve"))
  expect figures(tab) == ["Bow 0 gpm", "Stern 1,401 gpm", "Pump flow 1,401 gpm"]
  expect tab.attribute(css("#stage .plume"), "data-outlet") == "stern"
}

test "from the side, each barrel points along its stream, which ends in its splash" {
  tab = open_page("sharing")
  for (outlet, bearing) in [("bow", -30.0), ("stern", -150.0)] {
    mount = "#stage [data-barrel={outlet}]"
    ends = [Place { x: 0.0, y: 0.0 }, middle_of(corners(tab, "{mount} path.steel"))].map(
      place => transformed(tab, mount, transformed(tab, "{mount} > g", place))
    )
    (water, gun) = (stream_ray(tab, outlet, 1), Ray { from: ends[0], to: ends[1] })
    expect water.degrees_off(bearing) < 0.5 and gun.degrees_off(bearing) < 0.5
    expect gun.from == water.from and splash_error(tab) < 0.01

    tab.click(control("Bow valve"))
    tab.click(control("Stern valve"))
  }
}

test "a control brings its own picture to the stage, even if the next chapter has begun" {
  tab = open_page("sharing")
  tab.scroll_by(css("main"), 0.0, 330.0)
  expect becomes_true(1s, () => tab.is_visible("Push on the boat"))
  tab.click(css("#chapter-sharing [aria-label='Stern valve']"))
  expect figures(tab) == ["Bow 1,114 gpm", "Stern 1,105 gpm", "Pump flow 2,219 gpm"]
}

test "in liters, a shut outlet has no flow, and the other has all of the pump's" {
  tab = open_page("sharing", unit: :liters)
  expect figures(tab) == ["Bow 5,356 L/min", "Stern 0 L/min", "Pump flow 5,356 L/min"]
  expect helpers.finding(tab)
    == "A shut outlet carries nothing, so the bow gets every liter. Open the stern."
  tab.click(control("Bow valve"))
  expect figures(tab) == ["Bow 0 L/min", "Stern 0 L/min", "Pump flow 0 L/min"]
  tab.click(control("Stern valve"))
  expect figures(tab) == ["Bow 0 L/min", "Stern 5,303 L/min", "Pump flow 5,303 L/min"]
  expect helpers.finding(tab) == "The bow is shut, so the stern gets every liter."
}

// Converted from their own gallons, these would be 8,399, 3,043 more and 1,139 less.
test "in liters, two outlets add up to the pump, and the words agree with the figures" {
  tab = open_page("sharing", unit: :liters)
  tab.click(control("Stern valve"))
  expect figures(tab) == ["Bow 4,216 L/min", "Stern 4,182 L/min", "Pump flow 8,398 L/min"]
  expect helpers.finding(tab).starts_with(
    "With the stern open, the pump moves 3,042 L/min more. But the bow loses 1,140 L/min, and"
  )
}

test "in liters, the widest sum fits on the stage, clear of the chapters' dots" {
  set_time_limit(120s)
  window = each((320, 640), (360, 740), (740, 360), (1060, 700))
  tab = open_page("sharing", window: window, unit: :liters)
  for label in ["Stern valve", "Bow tip: 4 inch", "Stern tip: 4 inch"] { tab.click(control(label)) }
  expect figures(tab) == ["Bow 5,753 L/min", "Stern 5,276 L/min", "Pump flow 11,029 L/min"]
  expect_figures_to_fit(tab)
}
