// What the coach says on the page in the first five drills. wind.tests has the other two.
import test_tabs { css, wait }
import ../../helpers { aim_by_sliders, control, open_page, report, scroll_to }
import ./steps { choose, is_drawn_on_target, press_on }

with test_tabs

test "the biggest tip falls short of the far target, however well it's aimed" {
  tab = open_page("drills")
  choose(tab, 2)
  press_on(tab, :long_shot)
  wait(3s)

  // The target's near end is 194 feet away, and the tip's best is 112.9.
  expect report(tab) == "Short by 81 feet. No aim gets the bow’s 4\u{2033} tip there."
    and not is_drawn_on_target(tab)
  expect tab.count(css(".fire-burning")) == 1
}

test "a stream that sails over the target is a miss" {
  tab = open_page("drills")
  press_on(tab, :first_water)
  tab.type(control("Bow tilt"), "30")

  // Its far side is 128 feet away, and the stream goes 210.
  expect report(tab) == "Over by 82 feet. Tilt the bow monitor down."
    and not is_drawn_on_target(tab)
}

test "in the long shot, the coach says which way to tilt, or that no aim will do" {
  tab = open_page("drills")
  choose(tab, 2)
  expect report(tab) == "Short by 82 feet. No aim gets the bow’s 4\u{2033} tip there."

  tab.click(control("Bow tip: 2 inch"))
  aim_by_sliders(tab, "Bow", -25, 15)
  expect report(tab) == "Short by 17 feet. Tilt the bow monitor up."
  tab.type(control("Bow tilt"), "60")
  expect report(tab) == "Short by 31 feet. Tilt the bow monitor down."

  tab.type(control("Bow tilt"), "35")
  tab.click(control("Stern valve"))
  tab.click(control("Stern tip: 4 inch"))
  expect report(tab)
    == "Short by 73 feet. No aim gets the bow’s 2\u{2033} tip there while the stern is open."
}

test "where only another swing can hit, the coach says which way to swing" {
  tab = open_page("drills")
  choose(tab, 2)
  tab.click(control("Bow tip: 2½ inch"))
  aim_by_sliders(tab, "Bow", -22, 30)
  expect report(tab) == "Wide. Swing the bow monitor toward port."
  tab.type(control("Bow swing"), "-23")
  expect report(tab) == "Short by 6 feet. Swing the bow monitor toward port."
  tab.type(control("Bow swing"), "-24")
  expect report(tab).starts_with("A hit")

  choose(tab, 3)
  tab.click(control("Bow tip: 1 inch"))
  aim_by_sliders(tab, "Bow", -34, 31)
  expect report(tab) == "Short by 2 feet. Swing the bow monitor toward starboard."
  tab.type(control("Bow swing"), "-33")
  expect report(tab) == "A hit, but 409 gpm isn’t enough."
}

test "the coach doesn't blame the stern when another swing would hit with it open" {
  tab = open_page("drills")
  choose(tab, 5)
  for name in ["Bow tip: 3 inch", "Stern tip: 4 inch", "Stern valve"] { tab.click(control(name)) }
  aim_by_sliders(tab, "Bow", -67, 38)
  expect report(tab) == "Short by 1 foot. Swing the bow monitor toward port."
  tab.type(control("Bow swing"), "-68")
  expect report(tab).starts_with("A hit")
}

test "behind the containers, the coach says to tilt up, even for a stream that's over" {
  tab = open_page("drills")
  choose(tab, 4)
  expect report(tab) == "Blocked. The containers are taking all of it. Tilt the bow monitor up."
  tab.type(control("Bow tilt"), "30")
  expect report(tab) == "Over by 38 feet. Tilt the bow monitor up."
  tab.type(control("Bow tilt"), "58")
  expect report(tab) == "A hit, with 1,415 gpm. Hold it there!"
}

test "with two streams, the coach names the monitor to tilt" {
  tab = open_page("drills")
  choose(tab, 5)
  aim_by_sliders(tab, "Bow", 60, 30)
  tab.click(control("Stern valve"))
  aim_by_sliders(tab, "Stern", -134, 5)
  expect report(tab) == "Short by 13 feet. Tilt the stern monitor up."
  tab.type(control("Stern tilt"), "30")
  expect report(tab) == "Over by 39 feet. Tilt the stern monitor down."
}

test "the longest remark is all in sight, and doesn't resize the picture under a drag" {
  set_time_limit(120s)
  tab = open_page("drills")
  choose(tab, 4)
  tab.click(control("Bow tip: 2½ inch"))
  tab.type(control("Bow tilt"), "30")
  tab.click(control("Stern valve"))
  for (width, height) in [
    (320, 640), (390, 800), (740, 360), (768, 1024), (900, 700), (1280, 800),
  ] {
    tab.resize(width, height)
    scroll_to(tab, "drills")
    tab.type(control("Bow swing"), "0")
    picture = tab.bounding_box(css(".aimable"))
    tab.type(control("Bow swing"), "-38")
    expect report(tab)
      == "Blocked. The containers are taking all of it. No aim gets the bow’s 2½\u{2033} tip there while the stern is open."
    expect tab.bounding_box(css(".aimable")).height == picture.height

    (words, stage) = (tab.bounding_box(css(".report p")), tab.bounding_box(css("#stage")))
    expect words.y + words.height <= stage.y + stage.height
    expect not tab.overflows_horizontally(css(".report p")) and words.x + words.width <= F64(width)
  }
}
