import test_tabs { css, open_tab }

with test_tabs

test "the four barbers wait on the stage" {
  tab = open_tab("/")
  expect tab.texts(css("#stage .name")) == ["Bass", "Baritone", "Lead", "Tenor"]
  expect tab.count(css(".barber.resting")) == 4
}
