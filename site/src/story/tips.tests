import test_tabs { css, wait }
import ../helpers { figures, jump_to, open_page, pressures, scroll_to }
import ../model/metering { FlowUnit }
import ../model/rig { Tip }
import ../shapes { Place, crosses_a_label, drawn, expect_labels_to_fit, number, span_of }

with test_tabs

test "the widest tip gives more water and less reach, and is drawn that way" {
  tab = open_page("tips")
  expect figures(tab) == ["Pump flow 1,415 gpm", "Reach 210 ft"]
  tab.click("Tip: 4 inch")
  expect figures(tab) == ["Pump flow 2,524 gpm", "Reach 109 ft"]
  expect pressures(tab) == ["At the tip 28 psi Pump −83 Main −45 Climb −6 Bends −38"]
  expect tab.is_visible(
    "The 4-inch tip delivers 1,109 gpm more than the 2-inch, and lands 101 feet short of it."
  )

  water = span_of(tab, "#stage .core")
  expect water.from == Place { x: 24.0, y: -14.0 } and water.to.x.round() == 24.0 + 109.0
  lane = number(tab, ".fitted line", "x2") - number(tab, ".fitted line", "x1")
  expect (lane / 3.2).round() == 109.0
}

test "only the tips that were tried are compared, until the answer" {
  tab = open_page("tips")
  for bore in ["1", "4", "1"] { tab.click("Tip: {bore} inch") }
  expect tab.texts(css(".lane text")).chunks(3).map(row => row.join(" "))
    == ["1\u{2033} 409 gpm 151 ft", "2\u{2033} 1,415 gpm 210 ft", "4\u{2033} 2,524 gpm 109 ft"]
  expect tab.has_text(css(".finding"), "1,006 gpm less than the 2-inch, and lands 59 feet short")
  scroll_to(tab, "answer")
  expect tab.count(css(".lane")) == 7
}

test "the earlier chapters are retold for the tip that's fitted" {
  tab = open_page("tips")
  tab.click("Tip: 4 inch")
  scroll_to(tab, "pipe")
  expect tab.texts(css(".cost")) == ["83 psi", "45 psi", "6 psi", "38 psi"]
  expect tab.texts(css(".pressure strong")) == ["72 psi"]
}

test "the answer speaks to the latest guess, or to none" {
  tab = open_page("guess")
  answer = "The 2-inch tip throws the farthest, at 210 feet."
  expect tab.is_visible(answer)
  tab.click("Your guess: 4 inch")
  expect tab.is_visible("{answer} Your pick, the 4-inch, reaches 109.")
  tab.click("Your guess: 2 inch")
  expect tab.is_visible("You called it. {answer}")
}

test "a guess is acknowledged, and fits no tip" {
  tab = open_page("guess")
  expect tab.texts(css("section.current .hint")) == ["Nobody’s keeping score."]
  tab.click("Your guess: 1 inch")
  expect tab.texts(css("section.current .hint"))
    == ["The 1-inch it is. Scroll on, and see if you’re right."]
  scroll_to(tab, "answer")
  expect figures(tab) == ["Pump flow 1,415 gpm", "Reach 210 ft"]
}

test "the 2½-inch tip's guide line doesn't run through the 1½-inch tip's reach" {
  tab = open_page("answer")
  wait(2s)
  (guide, label) =
    (tab.bounding_boxes(css(".lane .arc"))[3], tab.bounding_box(css(".lane text", text: "191 ft")))
  expect guide.x + guide.width < label.x
}

test "no lane's guide line crosses any label, on a wide screen or a phone" {
  set_time_limit(120s)
  (window, unit) = (each((1280, 800), (360, 740)), each(FlowUnit.gallons, FlowUnit.liters))
  tab = open_page("answer", window: window, unit: unit)
  wait(2s)
  for lane in 1..=7 {
    guide = ".lane:nth-of-type({lane}) .arc"
    expect not crosses_a_label(tab, guide, drawn(tab, guide))
  }
}

test "in liters, a tip's gain or loss is the difference between the flows that are shown" {
  tab = open_page("tips", unit: :liters)
  expect helpers.finding(tab)
    .starts_with("The 2-inch tip puts 5,356 liters a minute on a spot 210 feet")
  tab.click("Tip: 3 inch")
  expect figures(tab) == ["Pump flow 8,335 L/min", "Reach 177 ft"]
  expect helpers.finding(tab)
    == "The 3-inch tip delivers 2,979 L/min more than the 2-inch, and lands 33 feet short of it."

  // That's 7,104 less 5,356. The 462 gallons between them would round to 1,749.
  tab.click("Tip: 2½ inch")
  expect helpers.finding(tab).starts_with("The 2½-inch tip delivers 1,748 L/min more")
  tab.click("Tip: 1 inch")
  expect helpers.finding(tab).starts_with("The 1-inch tip delivers 3,808 L/min less")
}

test "in liters, the lanes have the pocket card's flows" {
  tab = open_page("answer", unit: :liters)
  expect tab.texts(css(".lane text")).chunks(3).map(row => row[1])
    == ["1,548", "3,335", "5,356", "7,104", "8,335", "9,099", "9,553"].map(flow => "{flow} L/min")
}

test "in liters, no lane's words are cut off or overlap, whichever is in bold" {
  set_time_limit(120s)
  tab = open_page("tips", window: each((360, 740), (320, 640), (1280, 800)), unit: :liters)
  for tip in Tip.all {
    tab.click("Tip: {tip.bore} inch")
    wait(2s)
    expect_labels_to_fit(tab, ".lane text")
  }

  jump_to(tab, "answer")
  wait(2s)
  expect tab.count(css(".lane")) == 7
  expect_labels_to_fit(tab, ".lane text")
}
