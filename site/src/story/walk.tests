import test_tabs { css, wait }
import ../helpers { figures, open_page, pressures, scroll_to }

with test_tabs

test "the pressure bar shrinks at every loss as the reader scrolls, and grows on the way back" {
  tab = open_page("pump")
  expect pressures(tab) == ["Valve shut 200 psi"] and figures(tab) == ["Pump flow 0 gpm"]
  expect tab.count(css("#stage .plume")) == 0

  for (chapter, psi) in [
    ("flow", 174), ("pipe", 160), ("climb", 154), ("bends", 142), ("flow", 174),
  ] {
    scroll_to(tab, chapter)
    expect tab.texts(css(".pressure strong")) == ["{psi} psi"]
    expect tab.texts(css(".tag.current")) == ["{psi} psi"]
    expect tab.attribute(css(".track .left"), "style") == "width: {psi / 2}%;"
    expect figures(tab) == ["Pump flow 1,415 gpm"] and tab.count(css("#stage .plume")) == 1
  }

  expect pressures(tab) == ["Leaving the pump 174 psi Pump −26"]
}

test "the text, the gauges and the bar tell the same story" {
  tab = open_page("nozzle")
  expect pressures(tab) == ["At the tip 142 psi Pump −26 Main −14 Climb −6 Bends −12"]
  expect tab.texts(css(".cost")) == ["26 psi", "14 psi", "6 psi", "12 psi"]
  expect tab.texts(css(".tag")) == ["174 psi", "160 psi", "154 psi", "142 psi", "99 mph"]
}

test "each loss is drawn to scale" {
  tab = open_page("nozzle")
  for (station, percent) in [("pump", 13), ("tee", 7), ("riser", 3), ("tip", 6)] {
    expect tab.attribute(css(".lost.to-{station}"), "style") == "width: {percent}%;"
  }
}

test "the cutaway shows no water moving toward a shut valve" {
  tab = open_page("pump")
  expect tab.count(css("#stage .flowing")) == 0 and tab.count(css("#stage .valve.open")) == 0

  // Of the five pipes, only the branch to the stern stays still. It's the one that runs farthest
  // aft.
  scroll_to(tab, "flow")
  wait(2s)
  still = tab.bounding_box(css("#stage .inside:not(.flowing)"))
  moving = tab.bounding_boxes(css("#stage .flowing"))
  expect moving.size == 4 and moving.all(pipe => pipe.x > still.x)
  expect tab.count(css("#stage path.current")) == 4
  expect tab.attribute(css("#stage .valve.open"), "transform") == "translate(24 -8.2)"
}

test "in liters, the words and the stage give the same flow, and the pressures are as before" {
  tab = open_page("flow", unit: :liters)
  expect tab.has_text(css("section.current"), "and 5,356 liters a minute start to move.")
  expect figures(tab) == ["Pump flow 5,356 L/min"]
  expect pressures(tab) == ["Leaving the pump 174 psi Pump −26"]
}
