import test_tabs { BrowserTab, css, open_tab }

with test_tabs

const on_cover = "header [role=switch]"
const by_card = "footer [role=switch]"

fn switches(tab: BrowserTab) -> List<Bool> {
  [on_cover, by_card].map(place => tab.is_checked(css(place)))
}

// One of the pocket card's columns, counting from 1, with its heading first.
fn column(tab: BrowserTab, number: Int) -> List<Text> {
  tab.texts(css("footer tr > :nth-child({number})"))
}

test "the two switches are one setting, which changes just the pocket card's flows" {
  tab = open_tab("/")
  others = [1, 3, 4, 5].map(number => column(tab, number))
  expect switches(tab) == [false, false]

  tab.click(css(on_cover))
  expect switches(tab) == [true, true]
  expect column(tab, 2)
    == ["Flow, L/min", "1,548", "3,335", "5,356", "7,104", "8,335", "9,099", "9,553"]
  expect [1, 3, 4, 5].map(number => column(tab, number)) == others

  tab.click(css(by_card))
  expect switches(tab) == [false, false]
  expect column(tab, 2) == ["Flow, gpm", "409", "881", "1,415", "1,877", "2,202", "2,404", "2,524"]
}

test "the switch is off after a reload" {
  tab = open_tab("/")
  tab.click(css(on_cover))
  tab.reload()
  expect switches(tab) == [false, false] and column(tab, 2)[0] == "Flow, gpm"
}

test "Tab gets to each switch, and the space bar flips it" {
  tab = open_tab("/")
  for (before, key, is_on) in [
    ("Follow the water", "tab", true), ("Pocket card", "shift+tab", false),
  ] {
    tab.press_in(before, key)
    expect tab.name_of(css(":focus")) == "Flows in liters"
    tab.press("space")
    expect switches(tab) == [is_on, is_on] and tab.name_of(css(":focus")) == "Flows in liters"
  }
}

test "the pocket card keeps its order when the switch is flipped" {
  tab = open_tab("/")
  for _ in 0..2 { tab.click("Flow, gpm") }
  tab.click(css(by_card))
  expect column(tab, 2)[1..] == ["9,553", "9,099", "8,335", "7,104", "5,356", "3,335", "1,548"]
}

test "the formula stays in gpm, and gains a line that gives the conversion" {
  tab = open_tab("/")
  formulas = "gpm = 29.7 × d² × √psi pounds = 1.57 × d² × psi"
  expect tab.texts(css(".formula")) == [formulas]
  tab.click(css(by_card))
  expect tab.texts(css(".formula")) == ["{formulas} L/min = 3.785 × gpm"]
}

test "the cover's switch is wholly on the cover, and the card fits, in a window of any shape" {
  set_time_limit(120s)
  (width, height) = each((320, 640), (360, 740), (740, 360), (1280, 800))
  tab = open_tab("/")
  tab.resize(width, height)
  (cover, switch) = (tab.bounding_box(css("header")), tab.bounding_box(css("header label")))
  expect switch.y + switch.height <= cover.y + cover.height
  tab.click(css(on_cover))
  expect not tab.overflows_horizontally(css("html"))
  expect tab.bounding_box(css("footer table")).width <= tab.bounding_box(css(".reference")).width
}
