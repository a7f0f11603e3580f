import test_tabs { css, open_tab, wait }

// These use the browser's real speaker.
with test_tabs

test "the four barbers wait on the stage" {
  tab = open_tab("/")
  expect tab.texts(css("#stage .name")) == ["Bass", "Baritone", "Lead", "Tenor"]
  expect tab.count(css(".barber.resting")) == 4
  expect tab.texts(css(".headline")) == ["Something in it is sour"]
}

test "the page fits a narrow screen, and brings each breath and the finale into view" {
  set_time_limit(120s)
  tab = open_tab("/?show=5&quartet=7")
  tab.set_frame_rate(5)
  tab.resize(each(340, 880), 600)
  tab.click(css(".note", showing: "A4"))
  tab.click("Blow")
  wait(5s)
  entry = tab.bounding_box(css(".entry"))
  expect entry.y >= 0.0 and entry.y + entry.height <= 600.0
  expect not tab.overflows_horizontally(css("html, .paper, .heading"))
  tab.click("Bass is 1 flat")
  tab.click("Sing it!")
  wait(4s)
  expect tab.bounding_box(css("#stage")).y >= 0.0
  expect tab.is_visible("Still sour") and not tab.overflows_horizontally(css("html, .paper"))
}

test "no run of clicks, keys and reloads breaks the page" {
  set_time_limit(120s)
  tab = open_tab("/?show={each(1, 5)}")
  tab.set_frame_rate(5)
  tab.run_random_steps(60)
}
