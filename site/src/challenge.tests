import test_tabs { css, open_tab }
import ./helpers { FakeSpeaker, sing }
import ./speaker { Speaker }

with test_tabs, Speaker = FakeSpeaker {}

test "a friend who follows the link gets the same quartet, unsolved" {
  tab = open_tab("/?show=4")
  tab.click("Bass is 1 flat")
  sing(tab)
  tab.click("Challenge a friend")
  expect tab.is_visible("A link to this quartet is on your clipboard.")
  (_, query) = (tab.copied() else "").cut('?')

  friend = open_tab("/?{query else ""}", browser: "friend")
  expect friend.texts(css("#show-title")) == ["A Close Shave"]
  friend.click("Lead is 1 flat")
  sing(friend)
  expect friend.texts(css(".truth")) == tab.texts(css(".truth")) and tab.count(css(".truth")) == 4
}
