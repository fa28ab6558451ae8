import test_tabs { BrowserTab, css, open_tab, wait }
import ./model/metering { FlowUnit }

// The window that a tab opens in.
const usual_window = (1280, 800)

// The tightest window of each layout from 360 × 550 up, by height and by width, and a laptop's.
pub const tight_windows = [
  (360, 550), (360, 740), (600, 600), (551, 550), (861, 550), (1051, 550), (1366, 768),
]

// With no chapter, the page is left at its cover.
pub fn open_page(
  chapter: Str? = none,
  window: (Int, Int) = usual_window,
  unit: FlowUnit = :gallons,
) -> BrowserTab {
  tab = open_tab("/")
  if window != usual_window { tab.resize(window.0, window.1) }
  if unit == :liters { tab.click(css("header [role=switch]")) }
  if chapter is some(name) { jump_to(tab, name) }
  tab
}

// Follows a link to the chapter. On a phone, that puts its top just below the stage.
pub fn jump_to(tab: BrowserTab, chapter: Str) {
  tab.visit("/#chapter-{chapter}")
  wait(100ms)
}

// Turns the wheel until the chapter is at the top of the window.
pub fn scroll_to(tab: BrowserTab, chapter: Str) {
  tab.scroll_by(css("main"), 0.0, tab.bounding_box(css("#chapter-{chapter}")).y)
  wait(100ms)
}

pub fn figures(tab: BrowserTab) -> List<Text> { tab.texts(css(".figures div")) }

pub fn expect_figures_to_fit(tab: BrowserTab) {
  (shown, stage) = (tab.bounding_box(css(".figures")), tab.bounding_box(css("#stage")))
  expect shown.x + shown.width <= stage.x + stage.width
  expect not tab.overflows_horizontally(css(".figures"))
  expect not (tab.is_visible(css("nav")) and tab.bounding_box(css("nav")).overlaps(shown))
}

pub fn pressures(tab: BrowserTab) -> List<Text> { tab.texts(css(".pressure")) }

// Several chapters have controls of the same name, so this finds the one in the current chapter.
pub fn control(label: Str) -> Text { css("section.current [aria-label='{label}']") }

pub fn aim_by_sliders(tab: BrowserTab, monitor: Str, swing: Int, tilt: Int) {
  tab.type(control("{monitor} swing"), "{swing}")
  tab.type(control("{monitor} tilt"), "{tilt}")
}

pub fn finding(tab: BrowserTab) -> Text { tab.texts(css("section.current .finding")).join(" ") }

pub fn report(tab: BrowserTab) -> Text { tab.texts(css(".report p")).join(" ") }
