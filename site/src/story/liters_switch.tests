import test_tabs { BrowserTab, css }
import ../helpers { control, open_page, scroll_to }
import ./reading { Chapter }

with test_tabs

const on_cover = "header [role=switch]"
const by_card = "footer [role=switch]"

fn switches(tab: BrowserTab) -> List<Bool> {
  [on_cover, by_card].map(place => tab.is_checked(css(place)))
}

// One of the pocket card's columns, counting from 1, with its heading first.
fn column(tab: BrowserTab, number: Int) -> List<Text> {
  tab.texts(css("footer tr > :nth-child({number})"))
}

test "the two switches are one setting, which changes just the pocket card's flows" {
  tab = open_page()
  others = [1, 3, 4, 5].map(number => column(tab, number))
  expect switches(tab) == [false, false]

  tab.click(css(on_cover))
  expect switches(tab) == [true, true]
  expect column(tab, 2)
    == ["Flow, L/min", "1,548", "3,335", "5,356", "7,104", "8,335", "9,099", "9,553"]
  expect [1, 3, 4, 5].map(number => column(tab, number)) == others

  tab.click(css(by_card))
  expect switches(tab) == [false, false]
  expect column(tab, 2) == ["Flow, gpm", "409", "881", "1,415", "1,877", "2,202", "2,404", "2,524"]
}

test "the switch is off after a reload" {
  tab = open_page()
  tab.click(css(on_cover))
  tab.reload()
  expect switches(tab) == [false, false] and column(tab, 2)[0] == "Flow, gpm"
}

test "Tab gets to each switch, and the space bar flips it" {
  tab = open_page()
  for (before, key, is_on) in [
    ("Follow the water", "tab", true), ("Pocket card", "shift+tab", false),
  ] {
    tab.press_in(before, key)
    expect tab.name_of(css(":focus")) == "Flows in liters"
    tab.press("space")
    expect switches(tab) == [is_on, is_on] and tab.name_of(css(":focus")) == "Flows in liters"
  }
}

test "the pocket card keeps its order when the switch is flipped" {
  tab = open_page()
  for _ in 0..2 { tab.click("Flow, gpm") }
  tab.click(css(by_card))
  expect column(tab, 2)[1..] == ["9,553", "9,099", "8,335", "7,104", "5,356", "3,335", "1,548"]
}

test "the formula stays in gpm, and gains a line that gives the conversion" {
  tab = open_page()
  formulas = "gpm = 29.7 × d² × √psi pounds = 1.57 × d² × psi"
  expect tab.texts(css(".formula")) == [formulas]
  tab.click(css(by_card))
  expect tab.texts(css(".formula")) == ["{formulas} L/min = 3.785 × gpm"]
}

test "the cover's switch is wholly on the cover, and the card fits, in a window of any shape" {
  set_time_limit(120s)
  tab = open_page(window: each((320, 640), (360, 740), (740, 360), (1280, 800)))
  (cover, switch) = (tab.bounding_box(css("header")), tab.bounding_box(css("header label")))
  expect switch.y + switch.height <= cover.y + cover.height
  tab.click(css(on_cover))
  expect not tab.overflows_horizontally(css("html"))
  expect tab.bounding_box(css("footer table")).width <= tab.bounding_box(css(".reference")).width
}

// All that a chapter says and describes, and the points of each stream that it draws.
data Showing { words: Text, streams: List<Text?> }

fn read_every_chapter(tab: BrowserTab) -> List<Showing> {
  Chapter.all.map(chapter => {
    scroll_to(tab, chapter.name)
    words = tab.texts(css("section.current, #stage")).join(" ")
    cores = ["bow", "stern"].map(outlet => css("#stage [data-outlet={outlet}] .core"))
    Showing {
      words: "{words} {tab.name_of(css("#stage .picture"))}",
      streams: cores.filter(core => tab.count(core) > 0).map(core => tab.attribute(core, "points")),
    }
  })
}

// Leaves out each flow, with its unit, and any other word that names one of these units.
fn without_flows(words: Str, symbol: Str, noun: Str) -> List<Text> {
  var kept = List<Text>()
  for word in words.words() {
    if word.starts_with(symbol) or word.starts_with(noun) {
      _ = kept.pop()
    } else {
      kept.push(word)
    }
  }

  kept
}

test "in every chapter, the switch changes all of the flows and nothing else, and changes them back" {
  set_time_limit(5m)
  tab = open_page()
  for (chapter, label) in [
    ("guess", "Your guess: 4 inch"), ("tips", "Tip: 3 inch"), ("curves", "Charted tip: 1½ inch"),
    ("sharing", "Stern valve"), ("recoil", "Stern valve"), ("wind", "Wind from ahead"),
    ("drills", "Stern valve"),
  ] {
    scroll_to(tab, chapter)
    tab.click(control(label))
  }

  in_gallons = read_every_chapter(tab)
  expect in_gallons.any(shown => shown.words.contains("gpm") and shown.streams.size == 2)
  tab.click(css(by_card))
  for i, shown in read_every_chapter(tab) {
    expect not shown.words.contains("gpm") and not shown.words.contains("gallon")
    expect shown.streams == in_gallons[i].streams

    // The chart's axis has other marks.
    before =
      in_gallons[i].words.replace("1,000 2,000 3,000 4,000", "3,000 6,000 9,000 12,000 15,000")
    expect without_flows(shown.words, "L/min", "liter") == without_flows(before, "gpm", "gallon")
  }

  tab.click(css(on_cover))
  expect read_every_chapter(tab) == in_gallons
}

test "the card's switch stays under the pointer, though the words above it change their length" {
  set_time_limit(120s)
  tab = open_page(window: each((360, 740), (1280, 800)))
  tab.focus(css(by_card))
  before = tab.bounding_box(css(by_card)).y
  tab.click(css(by_card))
  expect tab.bounding_box(css(by_card)).y.is_near(before, 1.0)
}
