import test_tabs { BrowserTab, css, open_tab, wait }

pub fn open_at(chapter: Str) -> BrowserTab {
  tab = open_tab("/")
  scroll_to(tab, chapter)
  tab
}

// The tightest window of each layout from 360 × 550 up, by height and by width, and a laptop's.
pub const tight_windows = [
  (360, 550), (360, 740), (600, 600), (551, 550), (861, 550), (1051, 550), (1366, 768),
]

pub fn open_in_window(chapter: Str, width: Int, height: Int) -> BrowserTab {
  tab = open_tab("/")
  tab.resize(width, height)
  tab.visit("/#chapter-{chapter}")
  wait(100ms)
  tab
}

pub fn open_in_liters(chapter: Str) -> BrowserTab {
  tab = open_tab("/")
  tab.click(css("header [role=switch]"))
  scroll_to(tab, chapter)
  tab
}

// Turns the wheel until the chapter is at the top of the window.
pub fn scroll_to(tab: BrowserTab, chapter: Str) {
  tab.scroll_by(css("main"), 0.0, tab.bounding_box(css("#chapter-{chapter}")).y)
  wait(100ms)
}

pub fn figures(tab: BrowserTab) -> List<Text> { tab.texts(css(".figures div")) }

pub fn expect_figures_to_fit(tab: BrowserTab) {
  (shown, stage) = (tab.bounding_box(css(".figures")), tab.bounding_box(css("#stage")))
  expect shown.x + shown.width <= stage.x + stage.width
  expect not tab.overflows_horizontally(css(".figures"))
  expect not (tab.is_visible(css("nav")) and tab.bounding_box(css("nav")).overlaps(shown))
}

pub fn pressures(tab: BrowserTab) -> List<Text> { tab.texts(css(".pressure")) }

// The points of a polyline or a polygon, as it's drawn.
pub fn drawn(tab: BrowserTab, selector: Str) -> List<(F64, F64)> {
  points = tab.attribute(css(selector), "points") else panic("the shape has no points")
  points.split(' ').list().map(pair => {
    (x, y) = pair.cut(',')
    (x.to_float() else panic("x is a number"), y?.to_float() else panic("y is a number"))
  })
}

pub fn number(tab: BrowserTab, selector: Str, attribute: Str) -> F64 {
  tab.attribute(css(selector), attribute)?.to_float() else panic("the attribute isn't a number")
}

// Several chapters have controls of the same name, so this finds the one in the current chapter.
pub fn control(label: Str) -> Text { css("section.current [aria-label='{label}']") }

pub fn aim_by_sliders(tab: BrowserTab, monitor: Str, swing: Int, tilt: Int) {
  tab.type(control("{monitor} swing"), "{swing}")
  tab.type(control("{monitor} tilt"), "{tilt}")
}

pub fn finding(tab: BrowserTab) -> Text { tab.texts(css("section.current .finding")).join(" ") }

pub fn report(tab: BrowserTab) -> Text { tab.texts(css(".report p")).join(" ") }
