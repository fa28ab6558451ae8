import test_tabs { css, open_tab, wait }
import ./helpers { aim_by_sliders, control, figures, open_page, scroll_to }

with test_tabs

test "the cover shows the boat throwing two streams, and leads into the story" {
  tab = open_page()
  expect tab.texts(css("h1")) == ["From Pump to Plume"]
  expect tab.count(css("header .plume")) == 2
  tab.click("Follow the water")
  expect tab.bounding_box(css("#stage")).y.abs() < 1.0
}

test "each link in the contents turns to its chapter" {
  set_time_limit(120s)
  tab = open_page()
  for chapter in reading.Chapter.all {
    tab.click(css("nav [href='#chapter-{chapter.name}']"))
    wait(100ms)
    expect tab.texts(css("section.current h2")) == [chapter.title]
  }
}

// Whatever Tab should stop at. A group of radio buttons is one stop.
const stop = ":is(button, input, [role=radiogroup], [tabindex]):not([type=radio], [tabindex='-1'])"

test "Tab stops at every control while its chapter is showing" {
  set_time_limit(120s)
  tab = open_page()
  var shown = List<Text>()
  for chapter in reading.Chapter.all {
    scroll_to(tab, chapter.name)
    for _ in 0..tab.count(css(":is(#stage, section.current) {stop}")) { shown.push(chapter.title) }
  }

  scroll_to(tab, "guess")
  tab.focus(css("nav a:last-child"))
  for title in shown {
    tab.press("tab")
    wait(100ms)
    expect tab.texts(css("section.current h2")) == [title]
    expect tab.count(css(":is(#stage, section.current) :focus")) == 1
  }
}

test "once a fire is out, Tab gets to each button in the drills, and none loses the focus" {
  set_time_limit(120s)
  (width, height) = each((1280, 800), (390, 800))
  tab = open_page(window: (width, height))
  scroll_to(tab, "drills")
  aim_by_sliders(tab, "Bow", -46, 8)
  wait(2100ms)
  offered = tab.texts(css(":is(#stage, section.current) button:not([role=tab])"))
  expect not offered.is_empty()

  tab.focus(control("Bow valve"))
  var reached = List<Text>()
  for _ in 0..20 {
    reached.push(tab.name_of(css(":focus")))
    if offered.all(name => reached.has(name)) { break }
    tab.press("tab")
    wait(100ms)
    expect tab.count(css(":is(#stage, #chapter-drills.current) :focus")) == 1
  }

  expect offered.all(name => reached.has(name))
  tab.press("enter")
  wait(100ms)
  (focused, stage) = (tab.bounding_box(css("section :focus")), tab.bounding_box(css("#stage")))
  expect tab.count(css("#chapter-drills.current :focus")) == 1
  expect not focused.overlaps(stage) and 0.0 <= focused.y < F64(height)
}

test "a link to a chapter opens the page there" {
  tab = open_tab("/#chapter-recoil")
  wait(100ms)
  expect tab.is_visible("Push on the boat")
}

test "each experiment keeps its own settings, but a new tip retells the chapters before it" {
  tab = open_page("tips")
  tab.click("Tip: 4 inch")
  expect tab.texts(css("#chapter-nozzle strong")) == ["28 psi", "44 miles an hour"]
  for chapter in ["curves", "wind", "sharing"] {
    scroll_to(tab, chapter)
    expect figures(tab).has("Pump flow 1,415 gpm")
  }

  tab.click(control("Stern valve"))
  for (chapter, figure) in [
    ("recoil", "Push on the boat 772 lb"),
    ("sharing", "Pump flow 2,219 gpm"),
    ("tips", "Pump flow 2,524 gpm"),
  ] {
    scroll_to(tab, chapter)
    expect figures(tab).has(figure)
  }
}

test "the pocket card lists every tip" {
  tab = open_page()
  rows = tab.texts(css("footer tbody tr"))
  expect rows.size == 7
  expect rows[2] == "2\u{2033} 1,415 142 210 891" and rows[6] == "4\u{2033} 2,524 28 109 710"
}

test "the pocket card sorts by reach and by recoil, as numbers" {
  tab = open_page()
  for (heading, bores) in [
    ("Reach, ft", ["4", "3½", "1", "3", "1½", "2½", "2"]),
    ("Recoil, lb", ["1", "1½", "4", "3½", "2", "3", "2½"]),
  ] {
    tab.click(heading)
    expect tab.texts(css("footer tbody tr > :first-child")) == bores.map(bore => "{bore}\u{2033}")
  }

  expect tab.texts(css("footer tbody tr:last-child > :last-child")) == ["1,005"]
}

test "the summary says that the biggest tip has the least reach only of still air" {
  expect open_page()
    .texts(css(".lessons p"))[1]
    .starts_with("In still air, the biggest tip gives the most water and the least reach.")
}

test "on a phone, each chapter starts below the stage, and nothing spills sideways" {
  set_time_limit(120s)
  tab = open_page(window: (360, 740))
  for chapter in reading.Chapter.all {
    tab.scroll_by(css("main"), 0.0, tab.bounding_box(css("#chapter-{chapter.name}")).y - 370.0)
    wait(100ms)
    expect tab.texts(css("section.current h2")) == [chapter.title]
    expect not tab.bounding_box(css("section.current h2")).overlaps(tab.bounding_box(css("#stage")))
    expect not tab.overflows_horizontally(css("html"))
  }
}

test "in a narrow window, tabbing back doesn't leave the focus under the stage" {
  tab = open_page(window: (390, 800))
  valve = css("#chapter-recoil [aria-label='Stern valve']")
  tab.scroll_by(css("main"), 0.0, tab.bounding_box(valve).y - 410.0)
  tab.press_in(valve, "shift+tab")
  wait(100ms)
  expect tab.name_of(css(":focus")) == "Bow tilt" and tab.bounding_box(css(":focus")).y >= 400.0
}

test "in a narrow window, each control is in sight when it's tabbed to, from either side" {
  set_time_limit(120s)
  tab = open_page(window: (390, 800))
  tab.focus("Your guess: 1 inch")
  for key in ["tab", "shift+tab"] {
    for _ in 1..tab.count(css("section {stop}")) {
      tab.press(key)
      wait(100ms)
      (focused, stage) = (tab.bounding_box(css("section :focus")), tab.bounding_box(css("#stage")))
      expect stage.y + stage.height < focused.y + focused.height / 2.0 < 800.0
    }
  }
}

test "random use breaks nothing" {
  set_time_limit(120s)
  open_tab("/#chapter-drills").run_random_steps(60)
}
