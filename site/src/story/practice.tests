// Aiming, and putting a fire out. The chapter's other page tests are in practice/.
import test_tabs { BrowserTab, css, wait }
import ../helpers { aim_by_sliders, control, figures, open_page, pressures, report }
import ../model/metering { FlowUnit }
import ../shapes { stream_end }
import ./practice/steps { choose, is_drawn_on_target, is_in_front, press_on }

with test_tabs

// Holds a hit until the fire is out, and goes on to the next drill.
fn move_on(tab: BrowserTab) {
  expect is_drawn_on_target(tab) and is_in_front(tab)
  wait(2100ms)
  tab.click("Next drill")
}

test "a press on the target lays the stream on it" {
  tab = open_page("drills")
  expect not is_drawn_on_target(tab) and tab.count(css(".fire-burning")) == 1
  press_on(tab, :first_water)
  expect is_drawn_on_target(tab) and tab.count(css(".fire-dying")) == 1
}

test "the fire goes out after two unbroken seconds, and not before" {
  tab = open_page("drills")
  expect report(tab) == "Wide. Swing the bow monitor toward port."
  press_on(tab, :first_water)
  wait(1500ms)
  tab.click(control("Bow valve"))
  wait(3s)
  expect report(tab) == "No water. Open a valve."

  // With nothing open, there's no stream to take hold of.
  press_on(tab, :long_shot)
  tab.click(control("Bow valve"))
  wait(1500ms)
  expect report(tab) == "A hit, with 1,415 gpm. Hold it there!"
  wait(600ms)
  expect report(tab).starts_with("Fire out.") and tab.count(css(".fire-out")) == 1
}

test "a drag alone can clear the containers, and the order doesn't say otherwise" {
  tab = open_page("drills")
  choose(tab, 4)
  tab.click(control("Bow tip: 3 inch"))
  tab.point_at(css(".aimable"), 720.0, 380.0)
  tab.pointer_down()
  wait(2100ms)
  expect report(tab).starts_with("Fire out.")
  expect tab.texts(css(".order")) == [
    "Over the top. A stack of containers is in the way. Lob the water over it. The Tilt slider goes steeper than a drag does.",
  ]
}

test "leaving a drill in the middle of a hold passes nothing" {
  tab = open_page("drills")
  press_on(tab, :first_water)
  wait(1500ms)
  choose(tab, 3)
  wait(3s)
  expect report(tab) == "A hit, but 1,415 gpm isn’t enough." and tab.count(css(".done")) == 0
}

test "holding her steady allows the turn that the order gives, and no more" {
  tab = open_page("drills")
  choose(tab, 5)
  expect tab.has_text(css(".order"), "Land 1,000 gpm on the target, with no more than 1,000 lb·ft")
  tab.click(control("Stern valve"))
  aim_by_sliders(tab, "Stern", -59, 10)
  aim_by_sliders(tab, "Bow", -68, 10)
  wait(3s)
  expect tab.has_text(css(".report small"), " 1,100 lb·ft") and tab.count(css(".fire-burning")) == 1
  expect report(tab).starts_with("A hit, but she’s swinging to starboard.")

  tab.type(control("Stern swing"), "-60")
  wait(2100ms)
  expect tab.has_text(css(".report small"), " 1,000 lb·ft") and tab.count(css(".fire-out")) == 1
}

test "a stream may move about the target during a hold, and the fire stays out afterward" {
  tab = open_page("drills")
  aim_by_sliders(tab, "Bow", -46, 8)
  wait(1900ms)
  tab.type(control("Bow swing"), "-45")
  expect tab.count(css(".fire-dying")) == 1
  wait(200ms)
  tab.click(control("Bow valve"))
  expect tab.count(css(".fire-out")) == 1 and tab.count(css("[role=tab] .done")) == 1
}

test "all seven drills can be passed, and then played again" {
  set_time_limit(120s)
  tab = open_page("drills")
  press_on(tab, :first_water)
  move_on(tab)

  tab.click(control("Bow tip: 2 inch"))
  move_on(tab)

  expect tab.has_text(css(".order"), "less than 2,000 gallons a minute")
  tab.click(control("Bow tip: 3 inch"))
  press_on(tab, :big_fire)
  move_on(tab)

  expect report(tab).starts_with("Blocked.")
  tab.type(control("Bow tilt"), "58")
  move_on(tab)

  // The push is 891 lb × cos 6°, and the turn is that × sin 68° × 24 feet.
  expect report(tab).starts_with("A hit, but she’s swinging to starboard.")
  expect tab.texts(css(".report small")) == ["Recoil: 886 lb of push, 19,700 lb·ft of turn"]
  tab.click(control("Stern valve"))
  for (label, degrees) in [("Bow tilt", 10), ("Stern tilt", 10), ("Stern swing", -70)] {
    tab.type(control(label), "{degrees}")
  }

  wait(2100ms)
  expect figures(tab) == ["Bow 1,114 gpm", "Stern 1,105 gpm", "Pump flow 2,219 gpm"]
  expect pressures(tab) == ["Bow tip 88 psi", "Stern tip 87 psi"]
  expect report(tab) == "Fire out. The stern’s recoil balanced the bow’s."
  expect tab.count(css("[role=tab] .done")) == 5
  tab.click("Next drill")

  expect tab.has_text(css(".order"), "Crosswind. The long shot again, in 15 knots from starboard.")
  aim_by_sliders(tab, "Bow", -17, 23)
  move_on(tab)

  expect tab.has_text(css(".order"), "Into the wind. The first fire again, in 25 knots from ahead.")
  tab.click(control("Bow tip: 2½ inch"))
  aim_by_sliders(tab, "Bow", -36, 20)
  expect is_drawn_on_target(tab) and is_in_front(tab)
  wait(2100ms)
  expect report(tab).ends_with("That’s all seven!") and tab.count(css("[role=tab] .done")) == 7
  expect not tab.is_visible("Next drill")

  choose(tab, 1)
  expect tab.count(css(".fire-burning")) == 1 and tab.count(css("[role=tab] .done")) == 7
}

test "the next drill goes round, and skips those that are passed, until a reload forgets them" {
  tab = open_page("drills")
  choose(tab, 7)
  tab.click(control("Bow tip: 2½ inch"))
  aim_by_sliders(tab, "Bow", -36, 20)
  move_on(tab)
  expect tab.texts(css(".order b")) == ["First water."]

  choose(tab, 2)
  tab.click(control("Bow tip: 2 inch"))
  wait(2100ms)
  choose(tab, 1)
  aim_by_sliders(tab, "Bow", -46, 8)
  move_on(tab)
  expect tab.texts(css(".order b")) == ["The big one."]
  expect tab.texts(css("[role=tab] .done"))
    == ["Passed Drill 1", "Passed Drill 2", "Passed Drill 7"]

  tab.reload()
  expect tab.count(css("[role=tab] .done")) == 0 and tab.texts(css(".order b")) == ["First water."]
}

test "two lobs that both hit are added up, in either unit, and put the fire out" {
  (unit, flow) = each((FlowUnit.gallons, "2,219 gpm"), (FlowUnit.liters, "8,398 L/min"))
  tab = open_page("drills", unit: unit)
  choose(tab, 5)
  tab.click(control("Stern valve"))
  aim_by_sliders(tab, "Bow", -69, 71)
  aim_by_sliders(tab, "Stern", -133, 65)
  expect report(tab) == "A hit, with {flow}. Hold it there!"
  expect tab.texts(css(".report small")) == ["Recoil: 402 lb of push, 0 lb·ft of turn"]
  wait(2100ms)
  expect report(tab).starts_with("Fire out.")
}

test "the stern's stream can be dragged without disturbing the bow's" {
  tab = open_page("drills")
  choose(tab, 5)
  tab.type(control("Bow swing"), "0")
  tab.click(control("Stern valve"))
  end = stream_end(tab, "stern")
  tab.point_at(css(".aimable"), end.x, end.y)
  tab.pointer_down()
  target = perspective.project(Drill.hold_steady.target().center())
  tab.point_at(css(".aimable"), target.x, target.y)
  tab.pointer_up()
  expect tab.value(control("Bow swing")) == "0" and tab.value(control("Stern swing")) == "-134"
  expect report(tab).starts_with("A hit, but she’s swinging to port.")
}

test "shutting a valve in the middle of a drag doesn't lose the aim" {
  tab = open_page("drills")
  spot = perspective.project(Drill.first_water.target().center())
  tab.point_at(css(".aimable"), spot.x, spot.y)
  tab.pointer_down()
  expect tab.value(control("Bow tilt")) == "8"
  tab.press_in(control("Bow valve"), "space")
  tab.point_at(css(".aimable"), spot.x + 1.0, spot.y)
  expect report(tab) == "No water. Open a valve." and tab.value(control("Bow tilt")) == "8"
}
