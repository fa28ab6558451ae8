// The two drills that are in a wind.
import test_tabs { BrowserTab, css, wait }
import ../../helpers { aim_by_sliders, control, figures, open_page, pressures, report }
import ../../shapes { Ray, vane }
import ./steps { bow_aim, choose, is_drawn_on_target, press_on, projected }

with test_tabs

// How far the smoke's middle is to the right of the flames', in the target's widths.
fn smoke_lean(tab: BrowserTab) -> F64 {
  (puffs, flames) = (tab.bounding_boxes(css(".smoke")), tab.bounding_box(css(".flames")))
  middle = puffs.sum(puff => puff.x + puff.width / 2.0) / F64(puffs.size)
  (middle - flames.x - flames.width / 2.0) / tab.bounding_box(css(".target")).width
}

// `feet` was worked out by a separate flight in much finer steps, so the page may be a foot off it.
fn expect_miss(tab: BrowserTab, feet: Int, remedy: Str) {
  expect [feet - 1, feet, feet + 1]
    .map(shown => "Missed by {shown} feet. {remedy}")
    .has(report(tab))
}

test "a press lays the monitor as it would in still air, and the crosswind makes that a miss" {
  tab = open_page("drills")
  choose(tab, 2)
  tab.click(control("Bow tip: 2 inch"))
  press_on(tab, :long_shot)
  in_still_air = bow_aim(tab)
  readings = figures(tab) + pressures(tab) + tab.texts(css(".report small"))
  expect report(tab).starts_with("A hit")

  choose(tab, 6)
  expect bow_aim(tab) == ("-25", "25") and in_still_air != bow_aim(tab)
  press_on(tab, :crosswind)
  wait(3s)
  expect bow_aim(tab) == in_still_air and report(tab).starts_with("Missed by")
  expect tab.count(css(".fire-burning")) == 1 and not is_drawn_on_target(tab)

  // The wind has changed no flow, pressure or recoil.
  expect figures(tab) + pressures(tab) + tab.texts(css(".report small")) == readings
}

test "the stage gives a drill's wind in words and by an arrow, and the smoke leans with it" {
  tab = open_page("drills")
  choose(tab, 2)
  expect tab.count(css(".vane")) == 0 and smoke_lean(tab) > 0.0

  // The arrow points as a line would that ran from the boat's middle to port, or astern.
  from = projected(0, 0, 0)
  for (number, words, to) in [
    (6, "15 knots from starboard", projected(0, -10, 0)),
    (7, "25 knots from ahead", projected(-10, 0, 0)),
  ] {
    choose(tab, number)
    expect tab.texts(css(".vane")) == [words] and tab.name_of(css(".aimable")).ends_with(words)
    expect vane(tab).degrees_off(Ray { from, to }.degrees()) < 0.5
    expect to.x < from.x and smoke_lean(tab) < -0.25
  }
}

test "in the crosswind, the coach says to tilt if that will do, and otherwise to swing" {
  tab = open_page("drills")
  choose(tab, 6)
  expect_miss(tab, 37, "Swing the bow monitor toward starboard.")
  aim_by_sliders(tab, "Bow", -17, 10)
  expect_miss(tab, 25, "Tilt the bow monitor up.")
  aim_by_sliders(tab, "Bow", -17, 35)
  expect_miss(tab, 24, "Tilt the bow monitor down.")
  aim_by_sliders(tab, "Bow", -17, 23)
  expect report(tab) == "A hit, with 1,415 gpm. Hold it there!"
  aim_by_sliders(tab, "Bow", 10, 23)
  expect_miss(tab, 77, "Swing the bow monitor toward port.")
}

test "in the crosswind, the coach blames the stern just while it's open" {
  tab = open_page("drills")
  choose(tab, 6)
  tab.click(control("Stern tip: 4 inch"))
  tab.click(control("Stern valve"))
  aim_by_sliders(tab, "Bow", -17, 23)
  expect_miss(tab, 74, "No aim gets the bow’s 2\u{2033} tip there while the stern is open.")
  tab.type(control("Bow swing"), "10")
  tab.click(control("Stern valve"))
  expect_miss(tab, 77, "Swing the bow monitor toward port.")
}

test "into the wind, the coach says which tips can't get there" {
  tab = open_page("drills")
  choose(tab, 7)
  expect_miss(tab, 21, "No aim gets the bow’s 1½\u{2033} tip there.")
  tab.click(control("Bow tip: 2½ inch"))
  expect_miss(tab, 18, "Swing the bow monitor toward starboard.")
  aim_by_sliders(tab, "Bow", -36, 20)
  expect report(tab) == "A hit, with 1,877 gpm. Hold it there!"
  tab.click(control("Bow tip: 4 inch"))
  expect_miss(tab, 35, "No aim gets the bow’s 4\u{2033} tip there.")
}

test "into the wind, the coach speaks of a bow that's far off, and of the stern once that's shut" {
  tab = open_page("drills")
  choose(tab, 7)
  tab.click(control("Bow tip: 2½ inch"))
  aim_by_sliders(tab, "Bow", 90, 30)
  tab.click(control("Stern valve"))
  tab.click(control("Stern tip: 1 inch"))
  expect_miss(tab, 296, "Swing the bow monitor toward port.")
  tab.click(control("Bow valve"))
  expect_miss(tab, 196, "No aim gets the stern’s 1\u{2033} tip there.")
}
