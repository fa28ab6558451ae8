// Choosing a drill by its tab or by "Next drill", with the pointer and from the keyboard.
import test_tabs { BrowserTab, css, wait }
import ../../helpers { aim_by_sliders, control, open_page, report, scroll_to }
import ../../model/drill { Drill }
import ../coaching { briefing }
import ./steps { bow_aim, choose, press_on }

with test_tabs

// The drill's controls and words, and all that's on the stage.
fn everything_shown(tab: BrowserTab) -> List<Text> {
  sliders = ["Bow swing", "Bow tilt", "Stern swing", "Stern tilt"]
  sliders.map(name => tab.value(control(name)))
    + tab.texts(css("#chapter-drills, #chapter-drills label:has(:checked), #stage"))
}

test "all seven drills can be seen and chosen, however narrow their column is" {
  set_time_limit(120s)
  (width, height) = each((360, 740), (320, 640), (900, 700))
  tab = open_page("drills", window: (width, height))
  (row, choices) = (tab.bounding_box(css("[role=tablist]")), tab.bounding_boxes(css("[role=tab]")))
  expect choices.size == 7 and not tab.overflows_horizontally(css("[role=tablist]"))
  expect row.x + row.width <= F64(width)
  for i, choice in choices {
    expect row.x <= choice.x and choice.x + choice.width <= row.x + row.width + 0.5
    expect choice.width >= 30.0
    choose(tab, i + 1)
    expect tab.texts(css(".order b")) == ["{briefing(Drill.all[i], :gallons).name}."]
  }
}

test "clicking the tab of a fire that's out lights it again, and keeps its check mark" {
  tab = open_page("drills")
  press_on(tab, :first_water)
  wait(2100ms)
  expect report(tab).starts_with("Fire out.")
  choose(tab, 1)
  expect tab.count(css(".fire-burning")) == 1 and bow_aim(tab) == ("0", "6")
  expect report(tab) == "Wide. Swing the bow monitor toward port."
  expect tab.texts(css("[role=tab] .done")) == ["Passed Drill 1"]
}

test "Enter or Space on the showing drill's tab starts it afresh, and tabbing to it doesn't" {
  tab = open_page("drills")
  choose(tab, 2)
  tab.click(control("Bow tip: 2 inch"))
  tab.type(control("Bow tilt"), "10")
  tab.focus(control("Bow valve"))
  for _ in 0..2 { tab.press("shift+tab") }
  expect tab.name_of(css(":focus")) == "Drill 2"
  expect tab.is_checked(control("Bow tip: 2 inch")) and bow_aim(tab) == ("-25", "10")

  tab.press(each("enter", "space"))
  expect tab.is_checked(control("Bow tip: 4 inch")) and bow_aim(tab) == ("-25", "35")
  expect tab.name_of(css(":focus")) == "Drill 2"
}

test "however a drill is chosen, and whatever was going on, it starts just as it first did" {
  set_time_limit(5m)
  number = each(1..=7)
  tab = open_page("drills")
  choose(tab, number)
  (fresh, own_tab) = (everything_shown(tab), css("[role=tab]:nth-of-type({number})"))
  for way in ["click", "tap", "enter", "space", "from another"] {
    // In some drills this is a hit, and so a hold is under way.
    for name in ["Bow tip: 2½ inch", "Stern tip: 1 inch", "Stern valve"] {
      tab.click(control(name))
    }

    aim_by_sliders(tab, "Stern", 20, 50)
    press_on(tab, Drill.all[number - 1])
    wait(1s)
    tab.focus(own_tab)
    expect everything_shown(tab) != fresh

    if way == "from another" { choose(tab, number % 7 + 1) }
    match way {
      "enter" | "space" => tab.press(way)
      "tap" => tab.tap(own_tab)
      else => tab.click(own_tab)
    }

    wait(1500ms)
    expect everything_shown(tab) == fresh
  }
}

test "on a phone, going on to the next drill doesn't move the page" {
  tab = open_page("drills", window: (390, 800))
  aim_by_sliders(tab, "Bow", -46, 8)
  wait(2100ms)
  before = tab.bounding_box(css("#chapter-drills")).y
  tab.press_in("Next drill", "enter")
  expect tab.has_text(css(".order"), "The long shot")
    and tab.bounding_box(css("#chapter-drills")).y == before
}

test "Tab goes from the last slider to the next drill, and the focus stays in the drills" {
  tab = open_page("drills")
  aim_by_sliders(tab, "Bow", -46, 8)
  wait(2100ms)
  tab.press_in(control("Stern tilt"), "tab")
  expect tab.name_of(css(":focus")) == "Next drill"
  tab.press("enter")
  expect tab.has_text(css(".order"), "The long shot")
  expect tab.count(css("#chapter-drills.current :focus")) == 1
}

test "\"Next drill\" is in sight of a drag wherever the drills are scrolled, and a click moves nothing" {
  set_time_limit(120s)
  (width, height, scrolled) = each((1280, 800, -350.0), (390, 800, -550.0), (390, 800, 0.0))
  tab = open_page(window: (width, height))
  scroll_to(tab, "drills")
  tab.scroll_by(css("main"), 0.0, scrolled)
  wait(100ms)
  press_on(tab, :first_water)
  wait(2100ms)
  (button, stage) = (tab.bounding_box("Next drill"), tab.bounding_box(css("#stage")))
  expect stage.y == 0.0 and button.y + button.height <= stage.height

  before = tab.bounding_box(css("#chapter-drills")).y
  tab.click("Next drill")
  wait(100ms)
  expect tab.bounding_box(css("#chapter-drills")).y == before
  expect tab.has_text(css("#chapter-drills :focus"), "The long shot")
}
