import test_tabs { BoundingBox, BrowserTab, css, wait }
import ../helpers { aim_by_sliders, control, figures, open_page, pressures, report, scroll_to }
import ../model/rig { Monitor, Tip }
import ../model/space { Block, Point, foot }
import ../shapes {
  Place, Ray, drawn, is_within, on_screen, span_of, splash_error, stream_end, stream_ray, vane,
}

with test_tabs

fn press_on(tab: BrowserTab, which: Drill) {
  spot = perspective.project(which.target().center())
  tab.point_at(css(".aimable"), spot.x, spot.y)
  tab.pointer_down()
  tab.pointer_up()
}

// This goes by where the browser has laid out the target, and not by the model.
fn is_drawn_on_target(tab: BrowserTab) -> Bool {
  end = on_screen(stream_end(tab, "bow"), tab.bounding_box(css(".aimable")))
  is_within(
    BoundingBox { x: end.x, y: end.y, width: 0.0, height: 0.0 },
    tab.bounding_box(css(".target")),
  )
}

test "a press on the target lays the stream on it" {
  tab = open_page("drills")
  expect not is_drawn_on_target(tab) and tab.count(css(".fire-burning")) == 1
  press_on(tab, :first_water)
  expect is_drawn_on_target(tab) and tab.count(css(".fire-dying")) == 1
}

test "the fire goes out after two unbroken seconds, and not before" {
  tab = open_page("drills")
  expect report(tab) == "Wide. Swing the bow monitor toward port."
  press_on(tab, :first_water)
  wait(1500ms)
  tab.click(control("Bow valve"))
  wait(3s)
  expect report(tab) == "No water. Open a valve."

  // With nothing open, there's no stream to take hold of.
  press_on(tab, :long_shot)
  tab.click(control("Bow valve"))
  wait(1500ms)
  expect report(tab) == "A hit, with 1,415 gpm. Hold it there!"
  wait(600ms)
  expect report(tab).starts_with("Fire out.") and tab.count(css(".fire-out")) == 1
}

test "the biggest tip falls short of the far target, however well it's aimed" {
  tab = open_page("drills")
  choose(tab, 2)
  press_on(tab, :long_shot)
  wait(3s)

  // The target's near end is 194 feet away, and the tip's best is 112.9.
  expect report(tab) == "Short by 81 feet. No aim gets the bow’s 4\u{2033} tip there."
    and not is_drawn_on_target(tab)
  expect tab.count(css(".fire-burning")) == 1
}

test "a stream that sails over the target is a miss" {
  tab = open_page("drills")
  press_on(tab, :first_water)
  tab.type(control("Bow tilt"), "30")

  // Its far side is 128 feet away, and the stream goes 210.
  expect report(tab) == "Over by 82 feet. Tilt the bow monitor down."
    and not is_drawn_on_target(tab)
}

test "in the long shot, the coach says which way to tilt, or that no aim will do" {
  tab = open_page("drills")
  choose(tab, 2)
  expect report(tab) == "Short by 82 feet. No aim gets the bow’s 4\u{2033} tip there."

  tab.click(control("Bow tip: 2 inch"))
  aim_by_sliders(tab, "Bow", -25, 15)
  expect report(tab) == "Short by 17 feet. Tilt the bow monitor up."
  tab.type(control("Bow tilt"), "60")
  expect report(tab) == "Short by 31 feet. Tilt the bow monitor down."

  tab.type(control("Bow tilt"), "35")
  tab.click(control("Stern valve"))
  tab.click(control("Stern tip: 4 inch"))
  expect report(tab)
    == "Short by 73 feet. No aim gets the bow’s 2\u{2033} tip there while the stern is open."
}

test "where only another swing can hit, the coach says which way to swing" {
  tab = open_page("drills")
  choose(tab, 2)
  tab.click(control("Bow tip: 2½ inch"))
  aim_by_sliders(tab, "Bow", -22, 30)
  expect report(tab) == "Wide. Swing the bow monitor toward port."
  tab.type(control("Bow swing"), "-23")
  expect report(tab) == "Short by 6 feet. Swing the bow monitor toward port."
  tab.type(control("Bow swing"), "-24")
  expect report(tab).starts_with("A hit")

  choose(tab, 3)
  tab.click(control("Bow tip: 1 inch"))
  aim_by_sliders(tab, "Bow", -34, 31)
  expect report(tab) == "Short by 2 feet. Swing the bow monitor toward starboard."
  tab.type(control("Bow swing"), "-33")
  expect report(tab) == "A hit, but 409 gpm isn’t enough."
}

test "the coach doesn't blame the stern when another swing would hit with it open" {
  tab = open_page("drills")
  choose(tab, 5)
  for name in ["Bow tip: 3 inch", "Stern tip: 4 inch", "Stern valve"] { tab.click(control(name)) }
  aim_by_sliders(tab, "Bow", -67, 38)
  expect report(tab) == "Short by 1 foot. Swing the bow monitor toward port."
  tab.type(control("Bow swing"), "-68")
  expect report(tab).starts_with("A hit")
}

test "behind the containers, the coach says to tilt up, even for a stream that's over" {
  tab = open_page("drills")
  choose(tab, 4)
  expect report(tab) == "Blocked. The containers are taking all of it. Tilt the bow monitor up."
  tab.type(control("Bow tilt"), "30")
  expect report(tab) == "Over by 38 feet. Tilt the bow monitor up."
  tab.type(control("Bow tilt"), "58")
  expect report(tab) == "A hit, with 1,415 gpm. Hold it there!"
}

test "a drag alone can clear the containers, and the order doesn't say otherwise" {
  tab = open_page("drills")
  choose(tab, 4)
  tab.click(control("Bow tip: 3 inch"))
  tab.point_at(css(".aimable"), 720.0, 380.0)
  tab.pointer_down()
  wait(2100ms)
  expect report(tab).starts_with("Fire out.")
  expect tab.texts(css(".order")) == [
    "Over the top. A stack of containers is in the way. Lob the water over it. The Tilt slider goes steeper than a drag does.",
  ]
}

test "with two streams, the coach names the monitor to tilt" {
  tab = open_page("drills")
  choose(tab, 5)
  aim_by_sliders(tab, "Bow", 60, 30)
  tab.click(control("Stern valve"))
  aim_by_sliders(tab, "Stern", -134, 5)
  expect report(tab) == "Short by 13 feet. Tilt the stern monitor up."
  tab.type(control("Stern tilt"), "30")
  expect report(tab) == "Over by 39 feet. Tilt the stern monitor down."
}

test "the longest remark is all in sight, and doesn't resize the picture under a drag" {
  set_time_limit(120s)
  tab = open_page("drills")
  choose(tab, 4)
  tab.click(control("Bow tip: 2½ inch"))
  tab.type(control("Bow tilt"), "30")
  tab.click(control("Stern valve"))
  for (width, height) in [
    (320, 640), (390, 800), (740, 360), (768, 1024), (900, 700), (1280, 800),
  ] {
    tab.resize(width, height)
    scroll_to(tab, "drills")
    tab.type(control("Bow swing"), "0")
    picture = tab.bounding_box(css(".aimable"))
    tab.type(control("Bow swing"), "-38")
    expect report(tab)
      == "Blocked. The containers are taking all of it. No aim gets the bow’s 2½\u{2033} tip there while the stern is open."
    expect tab.bounding_box(css(".aimable")).height == picture.height

    (words, stage) = (tab.bounding_box(css(".report p")), tab.bounding_box(css("#stage")))
    expect words.y + words.height <= stage.y + stage.height
    expect not tab.overflows_horizontally(css(".report p")) and words.x + words.width <= F64(width)
  }
}

// Of two shapes in a picture, the later one is painted over the earlier.
fn is_in_front(tab: BrowserTab, outlet: Str = "bow") -> Bool {
  expect tab.count(css("#stage [data-outlet={outlet}]")) == 1
  tab.count(css("#stage g:has(> .target) ~ [data-outlet={outlet}]")) == 1
}

test "a hit is drawn in front of the target, and a stream that lands beyond it is drawn behind" {
  tab = open_page("drills")
  choose(tab, 5)
  tab.click(control("Stern valve"))
  aim_by_sliders(tab, "Bow", -68, 10)
  aim_by_sliders(tab, "Stern", -134, 35)
  expect report(tab).starts_with("A hit")
    and is_in_front(tab)
    and not is_in_front(tab, outlet: "stern")

  tab.type(control("Bow tilt"), "35")
  tab.type(control("Stern tilt"), "17")
  expect report(tab).starts_with("A hit")
    and not is_in_front(tab)
    and is_in_front(tab, outlet: "stern")
}

test "a lob that comes down behind the target's far end is hidden by it" {
  tab = open_page("drills")
  tab.click(control("Bow tip: 1 inch"))
  aim_by_sliders(tab, "Bow", -44, 51)
  expect report(tab).starts_with("Over") and is_drawn_on_target(tab) and not is_in_front(tab)
}

// Whether the bow's stream, and its splash, are painted before the containers.
fn ends_behind_the_stack(tab: BrowserTab) -> Bool {
  [stream, splash] = ["[data-outlet=bow]", ".splash"].map(
    part => tab.count(css("#stage {part} ~ .containers"))
  ) else panic("there are two")
  expect stream == splash
  stream == 1
}

test "the stack hides a lob that has cleared it, and not one that strikes it or falls short" {
  tab = open_page("drills")
  choose(tab, 4)
  expect report(tab).starts_with("Blocked.") and not ends_behind_the_stack(tab)
  for (tilt, is_hidden) in [(61, true), (62, true), (74, false)] {
    aim_by_sliders(tab, "Bow", -44, tilt)
    expect ends_behind_the_stack(tab) == is_hidden
  }
}

test "a hit on the part of the target that the stack hides is hidden too, and still counts" {
  tab = open_page("drills")
  choose(tab, 4)
  aim_by_sliders(tab, "Bow", -39, 60)
  stack = drill.containers
  expect stream_end(tab, "bow").x > projected(stack.fore, stack.starboard, stack.top).x
  expect report(tab).starts_with("A hit") and is_drawn_on_target(tab) and is_in_front(tab)

  aim_by_sliders(tab, "Bow", -41, 60)
  expect report(tab) == "A hit, with 1,415 gpm. Hold it there!" and ends_behind_the_stack(tab)
  wait(2100ms)
  expect report(tab).starts_with("Fire out.")
}

// Whether the camera's line of sight through a point meets the stack between two heights. The
// camera looks down, so whatever is higher on that line is nearer.
fn sight_meets_stack(point: Point, from: Int, to: Int) -> Bool {
  spot = perspective.project(point)
  for up in from..=to by foot / 4 {
    if drill.containers.gap_to(perspective.place_under(spot, up)) < -foot / 10 { return true }
  }

  false
}

test "the stack hides just the water that's behind it, wherever a stream goes" {
  set_time_limit(5m)
  tip = each(Tip.one_and_a_half, Tip.two, Tip.three)
  tab = open_page("drills")
  choose(tab, 4)
  tab.click(control("Bow tip: {tip.bore} inch"))
  (foot_of_stack, top) = (Int(drill.containers.bottom) * foot, Int(drill.containers.top) * foot)
  var rig = Drill.over_the_top.starting_rig(), hidden = 0, seen = 0
  for swing in -54..=-27 by 3 {
    for elevation in [10, 20, 25, 30, 37, 45, 55, 60, 63, 70] {
      aim_by_sliders(tab, "Bow", swing, elevation)
      rig.bow = Monitor { tip, swing, elevation }
      flying = stream.all(rig, Drill.over_the_top.range())[0]

      // Whatever is painted after the stack shows in front of it.
      later = "#stage .containers ~ * .core"
      in_front = if tab.count(css(later)) == 0 { [] } else { drawn(tab, later) }
      is_splash_behind = ends_behind_the_stack(tab)
      for point in flying.points {
        spot = perspective.project(point)
        shows =
          in_front.any(place => place.x.is_near(spot.x, 0.01) and place.y.is_near(spot.y, 0.01))
        if sight_meets_stack(point, point.up, top) {
          expect not shows and is_splash_behind
          hidden += 1
        } else if sight_meets_stack(point, foot_of_stack, min(point.up, top)) {
          expect shows
          seen += 1
        }
      }
    }
  }

  expect hidden > 100 and seen > 100
}

test "each barrel points along its stream, which ends in its splash" {
  tab = open_page("drills")
  for (label, outlet) in [("Bow", "bow"), ("Stern", "stern")] {
    for (swing, tilt) in [(-46, 8), (30, 60)] {
      aim_by_sliders(tab, label, swing, tilt)
      (water, gun) = (stream_ray(tab, outlet, 1), span_of(tab, "#stage [data-barrel={outlet}]"))
      expect water.from == gun.from and water.degrees_off(gun.degrees()) < 0.5
      expect splash_error(tab) < 0.01
    }

    tab.click(control("Bow valve"))
    tab.click(control("Stern valve"))
  }
}

test "each target is drawn where it's judged, and the containers only where they're in the way" {
  tab = open_page("drills")
  for which in Drill.all {
    choose(tab, Int(which) + 1)
    expect_drawn_at(tab, ".target", which.target())
    expect tab.count(css(".containers")) == Int(which == :over_the_top)
    if which == :over_the_top { expect_drawn_at(tab, ".containers", drill.containers) }
  }
}

test "the pier is drawn where it stops the water, and each target stands on its deck" {
  tab = open_page("drills")
  pier = Block { aft: -400, fore: 232, port: -114, starboard: -75, bottom: 0, top: 6 }
  for which in Drill.all {
    choose(tab, Int(which) + 1)
    expect which.range().obstacles.has(pier)
    expect_corners(tab, ".pier > polygon:last-of-type", [
      (pier.aft, pier.starboard, pier.top), (pier.fore, pier.starboard, pier.top),
      (pier.fore, pier.port, pier.top), (pier.aft, pier.port, pier.top),
    ])
    expect_corners(tab, ".pier > polygon:first-of-type", [
      (pier.aft, pier.starboard, pier.bottom), (pier.fore, pier.starboard, pier.bottom),
      (pier.fore, pier.starboard, pier.top), (pier.aft, pier.starboard, pier.top),
    ])

    target = which.target()
    expect_drawn_at(tab, ".target", target)
    expect target.bottom == pier.top and pier.aft <= target.aft and target.fore <= pier.fore
    expect pier.port <= target.port and target.starboard <= pier.starboard
  }
}

// Each corner is in feet ahead, to starboard and up.
fn expect_corners(tab: BrowserTab, selector: Str, corners: [(i16, i16, i16)]) {
  spots = corners.map(((ahead, across, up)) => projected(ahead, across, up))
  found = drawn(tab, selector)
  expect found.size == spots.size
  for i, place in found {
    expect place.x.is_near(spots[i].x, 0.01) and place.y.is_near(spots[i].y, 0.01)
  }

  // Nothing around the shape has moved or stretched it.
  expect_to_span(tab, selector, spots)
}

fn expect_drawn_at(tab: BrowserTab, selector: Str, block: Block) {
  expect_to_span(tab, selector, [
    projected(block.fore, block.port, block.top),
    projected(block.aft, block.starboard, block.bottom),
    projected(block.aft, block.port, block.bottom),
    projected(block.fore, block.starboard, block.bottom),
  ])
}

fn projected(ahead: i16, starboard: i16, up: i16) -> Place {
  spot = perspective.project(perspective.at(F64(ahead), F64(starboard), F64(up)))
  Place { x: spot.x, y: spot.y }
}

// The browser has laid a shape out in the smallest box that holds these spots.
fn expect_to_span(tab: BrowserTab, selector: Str, spots: [Place]) {
  (picture, shown) = (tab.bounding_box(css(".aimable")), tab.bounding_box(css(selector)))
  places = spots.map(spot => on_screen(spot, picture))
  [left, .., right] = places.map(place => place.x).sorted() else panic("it has corners")
  [top, .., bottom] = places.map(place => place.y).sorted() else panic("it has corners")
  expect shown.x.is_near(left, 0.5) and shown.width.is_near(right - left, 0.5)
  expect shown.y.is_near(top, 0.5) and shown.height.is_near(bottom - top, 0.5)
}

test "a stream's shadow runs over the sea to where it comes down" {
  tab = open_page("drills")
  (water, shadow) = (drawn(tab, "#stage .core"), drawn(tab, ".shadow:not([points=''])"))
  expect shadow[0].x == water[0].x and shadow[0].y > water[0].y and shadow.last() == water.last()
}

test "leaving a drill in the middle of a hold passes nothing" {
  tab = open_page("drills")
  press_on(tab, :first_water)
  wait(1500ms)
  choose(tab, 3)
  wait(3s)
  expect report(tab) == "A hit, but 1,415 gpm isn’t enough." and tab.count(css(".done")) == 0
}

test "holding her steady allows the turn that the order gives, and no more" {
  tab = open_page("drills")
  choose(tab, 5)
  expect tab.has_text(css(".order"), "Land 1,000 gpm on the target, with no more than 1,000 lb·ft")
  tab.click(control("Stern valve"))
  aim_by_sliders(tab, "Stern", -59, 10)
  aim_by_sliders(tab, "Bow", -68, 10)
  wait(3s)
  expect tab.has_text(css(".report small"), " 1,100 lb·ft") and tab.count(css(".fire-burning")) == 1
  expect report(tab).starts_with("A hit, but she’s swinging to starboard.")

  tab.type(control("Stern swing"), "-60")
  wait(2100ms)
  expect tab.has_text(css(".report small"), " 1,000 lb·ft") and tab.count(css(".fire-out")) == 1
}

test "a stream may move about the target during a hold, and the fire stays out afterward" {
  tab = open_page("drills")
  aim_by_sliders(tab, "Bow", -46, 8)
  wait(1900ms)
  tab.type(control("Bow swing"), "-45")
  expect tab.count(css(".fire-dying")) == 1
  wait(200ms)
  tab.click(control("Bow valve"))
  expect tab.count(css(".fire-out")) == 1 and tab.count(css("[role=tab] .done")) == 1
}

test "all seven drills can be passed, and then played again" {
  set_time_limit(120s)
  tab = open_page("drills")
  press_on(tab, :first_water)
  move_on(tab)

  tab.click(control("Bow tip: 2 inch"))
  move_on(tab)

  expect tab.has_text(css(".order"), "less than 2,000 gallons a minute")
  tab.click(control("Bow tip: 3 inch"))
  press_on(tab, :big_fire)
  move_on(tab)

  expect report(tab).starts_with("Blocked.")
  tab.type(control("Bow tilt"), "58")
  move_on(tab)

  // The push is 891 lb × cos 6°, and the turn is that × sin 68° × 24 feet.
  expect report(tab).starts_with("A hit, but she’s swinging to starboard.")
  expect tab.texts(css(".report small")) == ["Recoil: 886 lb of push, 19,700 lb·ft of turn"]
  tab.click(control("Stern valve"))
  for (label, degrees) in [("Bow tilt", 10), ("Stern tilt", 10), ("Stern swing", -70)] {
    tab.type(control(label), "{degrees}")
  }

  wait(2100ms)
  expect figures(tab) == ["Bow 1,114 gpm", "Stern 1,105 gpm", "Pump flow 2,219 gpm"]
  expect pressures(tab) == ["Bow tip 88 psi", "Stern tip 87 psi"]
  expect report(tab) == "Fire out. The stern’s recoil balanced the bow’s."
  expect tab.count(css("[role=tab] .done")) == 5
  tab.click("Next drill")

  expect tab.has_text(css(".order"), "Crosswind. The long shot again, in 15 knots from starboard.")
  aim_by_sliders(tab, "Bow", -17, 23)
  move_on(tab)

  expect tab.has_text(css(".order"), "Into the wind. The first fire again, in 25 knots from ahead.")
  tab.click(control("Bow tip: 2½ inch"))
  aim_by_sliders(tab, "Bow", -36, 20)
  expect is_drawn_on_target(tab) and is_in_front(tab)
  wait(2100ms)
  expect report(tab).ends_with("That’s all seven!") and tab.count(css("[role=tab] .done")) == 7
  expect not tab.is_visible("Next drill")

  choose(tab, 1)
  expect tab.count(css(".fire-burning")) == 1 and tab.count(css("[role=tab] .done")) == 7
}

fn choose(tab: BrowserTab, number: Int) { tab.click(css("[role=tab]:nth-of-type({number})")) }

fn move_on(tab: BrowserTab) {
  expect is_drawn_on_target(tab) and is_in_front(tab)
  wait(2100ms)
  tab.click("Next drill")
}

test "the stern's stream can be dragged without disturbing the bow's" {
  tab = open_page("drills")
  choose(tab, 5)
  tab.type(control("Bow swing"), "0")
  tab.click(control("Stern valve"))
  end = stream_end(tab, "stern")
  tab.point_at(css(".aimable"), end.x, end.y)
  tab.pointer_down()
  target = perspective.project(Drill.hold_steady.target().center())
  tab.point_at(css(".aimable"), target.x, target.y)
  tab.pointer_up()
  expect tab.value(control("Bow swing")) == "0" and tab.value(control("Stern swing")) == "-134"
  expect report(tab).starts_with("A hit, but she’s swinging to port.")
}

test "shutting a valve in the middle of a drag doesn't lose the aim" {
  tab = open_page("drills")
  spot = perspective.project(Drill.first_water.target().center())
  tab.point_at(css(".aimable"), spot.x, spot.y)
  tab.pointer_down()
  expect tab.value(control("Bow tilt")) == "8"
  tab.press_in(control("Bow valve"), "space")
  tab.point_at(css(".aimable"), spot.x + 1.0, spot.y)
  expect report(tab) == "No water. Open a valve." and tab.value(control("Bow tilt")) == "8"
}

test "on a phone, going on to the next drill doesn't move the page" {
  tab = open_page("drills", window: (390, 800))
  aim_by_sliders(tab, "Bow", -46, 8)
  wait(2100ms)
  before = tab.bounding_box(css("#chapter-drills")).y
  tab.press_in("Next drill", "enter")
  expect tab.has_text(css(".order"), "The long shot")
    and tab.bounding_box(css("#chapter-drills")).y == before
}

test "Tab goes from the last slider to the next drill, and the focus stays in the drills" {
  tab = open_page("drills")
  aim_by_sliders(tab, "Bow", -46, 8)
  wait(2100ms)
  tab.press_in(control("Stern tilt"), "tab")
  expect tab.name_of(css(":focus")) == "Next drill"
  tab.press("enter")
  expect tab.has_text(css(".order"), "The long shot")
  expect tab.count(css("#chapter-drills.current :focus")) == 1
}

test "\"Next drill\" is in sight of a drag wherever the drills are scrolled, and a click moves nothing" {
  set_time_limit(120s)
  (width, height, scrolled) = each((1280, 800, -350.0), (390, 800, -550.0), (390, 800, 0.0))
  tab = open_page(window: (width, height))
  scroll_to(tab, "drills")
  tab.scroll_by(css("main"), 0.0, scrolled)
  wait(100ms)
  press_on(tab, :first_water)
  wait(2100ms)
  (button, stage) = (tab.bounding_box("Next drill"), tab.bounding_box(css("#stage")))
  expect stage.y == 0.0 and button.y + button.height <= stage.height

  before = tab.bounding_box(css("#chapter-drills")).y
  tab.click("Next drill")
  wait(100ms)
  expect tab.bounding_box(css("#chapter-drills")).y == before
  expect tab.has_text(css("#chapter-drills :focus"), "The long shot")
}

fn bow_aim(tab: BrowserTab) -> (Text, Text) {
  (tab.value(control("Bow swing")), tab.value(control("Bow tilt")))
}

test "clicking the tab of a fire that's out lights it again, and keeps its check mark" {
  tab = open_page("drills")
  press_on(tab, :first_water)
  wait(2100ms)
  expect report(tab).starts_with("Fire out.")
  choose(tab, 1)
  expect tab.count(css(".fire-burning")) == 1 and bow_aim(tab) == ("0", "6")
  expect report(tab) == "Wide. Swing the bow monitor toward port."
  expect tab.texts(css("[role=tab] .done")) == ["Passed Drill 1"]
}

test "Enter or Space on the showing drill's tab starts it afresh, and tabbing to it doesn't" {
  tab = open_page("drills")
  choose(tab, 2)
  tab.click(control("Bow tip: 2 inch"))
  tab.type(control("Bow tilt"), "10")
  tab.focus(control("Bow valve"))
  for _ in 0..2 { tab.press("shift+tab") }
  expect tab.name_of(css(":focus")) == "Drill 2"
  expect tab.is_checked(control("Bow tip: 2 inch")) and bow_aim(tab) == ("-25", "10")

  tab.press(each("enter", "space"))
  expect tab.is_checked(control("Bow tip: 4 inch")) and bow_aim(tab) == ("-25", "35")
  expect tab.name_of(css(":focus")) == "Drill 2"
}

// The drill's controls and words, and all that's on the stage.
fn everything_shown(tab: BrowserTab) -> List<Text> {
  sliders = ["Bow swing", "Bow tilt", "Stern swing", "Stern tilt"]
  sliders.map(name => tab.value(control(name)))
    + tab.texts(css("#chapter-drills, #chapter-drills label:has(:checked), #stage"))
}

test "however a drill is chosen, and whatever was going on, it starts just as it first did" {
  set_time_limit(5m)
  number = each(1..=7)
  tab = open_page("drills")
  choose(tab, number)
  (fresh, own_tab) = (everything_shown(tab), css("[role=tab]:nth-of-type({number})"))
  for way in ["click", "tap", "enter", "space", "from another"] {
    // In some drills this is a hit, and so a hold is under way.
    for name in ["Bow tip: 2½ inch", "Stern tip: 1 inch", "Stern valve"] {
      tab.click(control(name))
    }

    aim_by_sliders(tab, "Stern", 20, 50)
    press_on(tab, Drill.all[number - 1])
    wait(1s)
    tab.focus(own_tab)
    expect everything_shown(tab) != fresh

    if way == "from another" { choose(tab, number % 7 + 1) }
    match way {
      "enter" | "space" => tab.press(way)
      "tap" => tab.tap(own_tab)
      else => tab.click(own_tab)
    }

    wait(1500ms)
    expect everything_shown(tab) == fresh
  }
}

test "a press lays the monitor as it would in still air, and the crosswind makes that a miss" {
  tab = open_page("drills")
  choose(tab, 2)
  tab.click(control("Bow tip: 2 inch"))
  press_on(tab, :long_shot)
  in_still_air = bow_aim(tab)
  readings = figures(tab) + pressures(tab) + tab.texts(css(".report small"))
  expect report(tab).starts_with("A hit")

  choose(tab, 6)
  expect bow_aim(tab) == ("-25", "25") and in_still_air != bow_aim(tab)
  press_on(tab, :crosswind)
  wait(3s)
  expect bow_aim(tab) == in_still_air and report(tab).starts_with("Missed by")
  expect tab.count(css(".fire-burning")) == 1 and not is_drawn_on_target(tab)

  // The wind has changed no flow, pressure or recoil.
  expect figures(tab) + pressures(tab) + tab.texts(css(".report small")) == readings
}

test "all seven drills can be seen and chosen, however narrow their column is" {
  set_time_limit(120s)
  (width, height) = each((360, 740), (320, 640), (900, 700))
  tab = open_page("drills", window: (width, height))
  (row, choices) = (tab.bounding_box(css("[role=tablist]")), tab.bounding_boxes(css("[role=tab]")))
  expect choices.size == 7 and not tab.overflows_horizontally(css("[role=tablist]"))
  expect row.x + row.width <= F64(width)
  for i, choice in choices {
    expect row.x <= choice.x and choice.x + choice.width <= row.x + row.width + 0.5
    expect choice.width >= 30.0
    choose(tab, i + 1)
    expect tab.texts(css(".order b")) == ["{briefing(Drill.all[i], :gallons).name}."]
  }
}

// How far the smoke's middle is to the right of the flames', in the target's widths.
fn smoke_lean(tab: BrowserTab) -> F64 {
  (puffs, flames) = (tab.bounding_boxes(css(".smoke")), tab.bounding_box(css(".flames")))
  middle = puffs.sum(puff => puff.x + puff.width / 2.0) / F64(puffs.size)
  (middle - flames.x - flames.width / 2.0) / tab.bounding_box(css(".target")).width
}

test "the stage gives a drill's wind in words and by an arrow, and the smoke leans with it" {
  tab = open_page("drills")
  choose(tab, 2)
  expect tab.count(css(".vane")) == 0 and smoke_lean(tab) > 0.0

  // The arrow points as a line would that ran from the boat's middle to port, or astern.
  from = projected(0, 0, 0)
  for (number, words, to) in [
    (6, "15 knots from starboard", projected(0, -10, 0)),
    (7, "25 knots from ahead", projected(-10, 0, 0)),
  ] {
    choose(tab, number)
    expect tab.texts(css(".vane")) == [words] and tab.name_of(css(".aimable")).ends_with(words)
    expect vane(tab).degrees_off(Ray { from, to }.degrees()) < 0.5
    expect to.x < from.x and smoke_lean(tab) < -0.25
  }
}

// `feet` was worked out by a separate flight in much finer steps, so the page may be a foot off it.
fn expect_miss(tab: BrowserTab, feet: Int, remedy: Str) {
  expect [feet - 1, feet, feet + 1]
    .map(shown => "Missed by {shown} feet. {remedy}")
    .has(report(tab))
}

test "in the crosswind, the coach says to tilt if that will do, and otherwise to swing" {
  tab = open_page("drills")
  choose(tab, 6)
  expect_miss(tab, 37, "Swing the bow monitor toward starboard.")
  aim_by_sliders(tab, "Bow", -17, 10)
  expect_miss(tab, 25, "Tilt the bow monitor up.")
  aim_by_sliders(tab, "Bow", -17, 35)
  expect_miss(tab, 24, "Tilt the bow monitor down.")
  aim_by_sliders(tab, "Bow", -17, 23)
  expect report(tab) == "A hit, with 1,415 gpm. Hold it there!"
  aim_by_sliders(tab, "Bow", 10, 23)
  expect_miss(tab, 77, "Swing the bow monitor toward port.")
}

test "in the crosswind, the coach blames the stern just while it's open" {
  tab = open_page("drills")
  choose(tab, 6)
  tab.click(control("Stern tip: 4 inch"))
  tab.click(control("Stern valve"))
  aim_by_sliders(tab, "Bow", -17, 23)
  expect_miss(tab, 74, "No aim gets the bow’s 2\u{2033} tip there while the stern is open.")
  tab.type(control("Bow swing"), "10")
  tab.click(control("Stern valve"))
  expect_miss(tab, 77, "Swing the bow monitor toward port.")
}

test "into the wind, the coach says which tips can't get there" {
  tab = open_page("drills")
  choose(tab, 7)
  expect_miss(tab, 21, "No aim gets the bow’s 1½\u{2033} tip there.")
  tab.click(control("Bow tip: 2½ inch"))
  expect_miss(tab, 18, "Swing the bow monitor toward starboard.")
  aim_by_sliders(tab, "Bow", -36, 20)
  expect report(tab) == "A hit, with 1,877 gpm. Hold it there!"
  tab.click(control("Bow tip: 4 inch"))
  expect_miss(tab, 35, "No aim gets the bow’s 4\u{2033} tip there.")
}

test "into the wind, the coach speaks of a bow that's far off, and of the stern once that's shut" {
  tab = open_page("drills")
  choose(tab, 7)
  tab.click(control("Bow tip: 2½ inch"))
  aim_by_sliders(tab, "Bow", 90, 30)
  tab.click(control("Stern valve"))
  tab.click(control("Stern tip: 1 inch"))
  expect_miss(tab, 296, "Swing the bow monitor toward port.")
  tab.click(control("Bow valve"))
  expect_miss(tab, 196, "No aim gets the stern’s 1\u{2033} tip there.")
}

test "in liters, the orders and the coach's remarks give their flows in them" {
  tab = open_page("drills", unit: :liters)
  choose(tab, 3)
  expect tab.texts(css(".order"))
    == ["The big one. This fire shrugs off anything less than 7,570 liters a minute."]
  expect report(tab) == "A hit, but 5,356 L/min isn’t enough."
  tab.click(control("Bow tip: 3 inch"))
  press_on(tab, :big_fire)
  expect report(tab) == "A hit, with 8,335 L/min. Hold it there!"

  choose(tab, 5)
  expect tab.texts(css(".order")) == [
    "Hold her steady. Land 3,785 L/min on the target, with no more than 1,000 lb·ft of turn on the boat.",
  ]
}

test "flipping the switch loses no passed drill, no setting and no advice" {
  tab = open_page("drills")
  press_on(tab, :first_water)
  wait(2100ms)
  choose(tab, 7)
  tab.click(control("Bow tip: 2½ inch"))
  said = report(tab)

  tab.click(css("footer [role=switch]"))
  scroll_to(tab, "drills")
  expect tab.texts(css("[role=tab] .done")) == ["Passed Drill 1"]
  expect tab.texts(css(".order b")) == ["Into the wind."]
    and tab.is_checked(control("Bow tip: 2½ inch"))
  expect report(tab) == said and figures(tab)[0] == "Bow 7,104 L/min"
}

test "flipping the switch doesn't break a hold" {
  tab = open_page("drills")
  press_on(tab, :first_water)
  wait(1500ms)
  tab.click(css("footer [role=switch]"))
  wait(600ms)
  expect tab.count(css("[role=tab] .done")) == 1
}
