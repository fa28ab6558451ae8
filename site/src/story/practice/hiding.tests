// What the target and the containers hide, and what they don't.
import test_tabs { BrowserTab, css, wait }
import ../../helpers { aim_by_sliders, control, open_page, report }
import ../../model/drill { Drill }
import ../../model/rig { Monitor, Tip }
import ../../model/space { Block, Point, foot }
import ../../model/stream
import ../../pictures/perspective
import ../../shapes { drawn, stream_end }
import ./steps { choose, is_drawn_on_target, is_in_front, projected }

with test_tabs

// Whether the bow's stream, and its splash, are painted before the containers.
fn ends_behind_containers(tab: BrowserTab) -> Bool {
  [stream, splash] = ["[data-outlet=bow]", ".splash"].map(
    part => tab.count(css("#stage {part} ~ .containers"))
  ) else panic("there are two")
  expect stream == splash
  stream == 1
}

// Whether the camera's line of sight through a point meets the containers between two heights. The
// camera looks down, so whatever is higher on that line is nearer.
fn sight_meets_containers(point: Point, from: Int, to: Int) -> Bool {
  spot = perspective.project(point)
  for up in from..=to by foot / 4 {
    if drill.containers.gap_to(perspective.place_under(spot, up)) < -foot / 10 { return true }
  }

  false
}

test "a hit is drawn in front of the target, and a stream that lands beyond it is drawn behind" {
  tab = open_page("drills")
  choose(tab, 5)
  tab.click(control("Stern valve"))
  aim_by_sliders(tab, "Bow", -68, 10)
  aim_by_sliders(tab, "Stern", -134, 35)
  expect report(tab).starts_with("A hit")
    and is_in_front(tab)
    and not is_in_front(tab, outlet: "stern")

  tab.type(control("Bow tilt"), "35")
  tab.type(control("Stern tilt"), "17")
  expect report(tab).starts_with("A hit")
    and not is_in_front(tab)
    and is_in_front(tab, outlet: "stern")
}

test "a lob that comes down behind the target's far end is hidden by it" {
  tab = open_page("drills")
  tab.click(control("Bow tip: 1 inch"))
  aim_by_sliders(tab, "Bow", -44, 51)
  expect report(tab).starts_with("Over") and is_drawn_on_target(tab) and not is_in_front(tab)
}

test "the containers hide a lob that has cleared them, and not one that strikes them or falls short" {
  tab = open_page("drills")
  choose(tab, 4)
  expect report(tab).starts_with("Blocked.") and not ends_behind_containers(tab)
  for (tilt, is_hidden) in [(61, true), (62, true), (74, false)] {
    aim_by_sliders(tab, "Bow", -44, tilt)
    expect ends_behind_containers(tab) == is_hidden
  }
}

test "a hit on the part of the target that the containers hide is hidden too, and still counts" {
  tab = open_page("drills")
  choose(tab, 4)
  aim_by_sliders(tab, "Bow", -39, 60)
  Block { fore, starboard, top, .. } = drill.containers
  expect stream_end(tab, "bow").x > projected(fore, starboard, top).x
  expect report(tab).starts_with("A hit") and is_drawn_on_target(tab) and is_in_front(tab)

  aim_by_sliders(tab, "Bow", -41, 60)
  expect report(tab) == "A hit, with 1,415 gpm. Hold it there!" and ends_behind_containers(tab)
  wait(2100ms)
  expect report(tab).starts_with("Fire out.")
}

test "the containers hide just the water that's behind them, wherever a stream goes" {
  set_time_limit(5m)
  tip = each(Tip.one_and_a_half, Tip.two, Tip.three)
  tab = open_page("drills")
  choose(tab, 4)
  tab.click(control("Bow tip: {tip.bore} inch"))
  (bottom, top) = (Int(drill.containers.bottom) * foot, Int(drill.containers.top) * foot)
  var rig = Drill.over_the_top.starting_rig(), hidden = 0, seen = 0
  for swing in -54..=-27 by 3 {
    for tilt in [10, 20, 25, 30, 37, 45, 55, 60, 63, 70] {
      aim_by_sliders(tab, "Bow", swing, tilt)
      rig.bow = Monitor { tip, swing, tilt }
      flying = stream.all(rig, Drill.over_the_top.range())[0]

      // Whatever is painted after the containers shows in front of them.
      later = "#stage .containers ~ * .core"
      in_front = if tab.count(css(later)) == 0 { [] } else { drawn(tab, later) }
      is_splash_behind = ends_behind_containers(tab)
      for point in flying.points {
        spot = perspective.project(point)
        shows =
          in_front.any(place => place.x.is_near(spot.x, 0.01) and place.y.is_near(spot.y, 0.01))
        if sight_meets_containers(point, point.up, top) {
          expect not shows and is_splash_behind
          hidden += 1
        } else if sight_meets_containers(point, bottom, min(point.up, top)) {
          expect shows
          seen += 1
        }
      }
    }
  }

  expect hidden > 100 and seen > 100
}
