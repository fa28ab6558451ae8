import test_tabs { BrowserTab, css, open_tab, wait }

pub fn open_at(chapter: Str) -> BrowserTab {
  tab = open_tab("/")
  scroll_to(tab, chapter)
  tab
}

// Turns the wheel until the chapter is at the top of the window.
pub fn scroll_to(tab: BrowserTab, chapter: Str) {
  tab.scroll_by(css("main"), 0.0, tab.bounding_box(css("#chapter-{chapter}")).y)
  wait(100ms)
}

pub fn figures(tab: BrowserTab) -> List<Text> { tab.texts(css(".figures div")) }

pub fn pressures(tab: BrowserTab) -> List<Text> { tab.texts(css(".pressure")) }
