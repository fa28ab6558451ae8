// The drills, with flows in liters.
import test_tabs { css, wait }
import ../../helpers { control, figures, open_page, report, scroll_to }
import ./steps { choose, press_on }

with test_tabs

test "in liters, the orders and the coach's remarks give their flows in them" {
  tab = open_page("drills", unit: :liters)
  choose(tab, 3)
  expect tab.texts(css(".order"))
    == ["The big one. This fire shrugs off anything less than 7,570 liters a minute."]
  expect report(tab) == "A hit, but 5,356 L/min isn’t enough."
  tab.click(control("Bow tip: 3 inch"))
  press_on(tab, :big_fire)
  expect report(tab) == "A hit, with 8,335 L/min. Hold it there!"

  choose(tab, 5)
  expect tab.texts(css(".order")) == [
    "Hold her steady. Land 3,785 L/min on the target, with no more than 1,000 lb·ft of turn on the boat.",
  ]
}

test "flipping the switch loses no passed drill, no setting and no advice" {
  tab = open_page("drills")
  press_on(tab, :first_water)
  wait(2100ms)
  choose(tab, 7)
  tab.click(control("Bow tip: 2½ inch"))
  said = report(tab)

  tab.click(css("footer [role=switch]"))
  scroll_to(tab, "drills")
  expect tab.texts(css("[role=tab] .done")) == ["Passed Drill 1"]
  expect tab.texts(css(".order b")) == ["Into the wind."]
    and tab.is_checked(control("Bow tip: 2½ inch"))
  expect report(tab) == said and figures(tab)[0] == "Bow 7,104 L/min"
}

test "flipping the switch doesn't break a hold" {
  tab = open_page("drills")
  press_on(tab, :first_water)
  wait(1500ms)
  tab.click(css("footer [role=switch]"))
  wait(600ms)
  expect tab.count(css("[role=tab] .done")) == 1
}
