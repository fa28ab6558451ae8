import test_tabs { css, open_tab }

with test_tabs

test "the cover shows the boat throwing two streams" {
  tab = open_tab("/")
  expect tab.texts(css("h1")) == ["From Pump to Plume"]
  expect tab.count(css("header .plume")) == 2
}
