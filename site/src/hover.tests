import test_tabs { css }
import ./helpers { FakeSpeaker, blow, open_first, sing }
import ./speaker { Speaker }

with test_tabs, Speaker = FakeSpeaker {}

test "no screen keeps any words for a mouse to hover over" {
  tab = open_first()
  tab.set_frame_rate(4)
  always(
    () => tab.count(css("body [title], svg title")) == 0,
    () => {
      blow(tab, "D4")
      for name in ["Count for me", "Cross off what's ruled out", "Hint", "Lead is 2 flat"] {
        tab.click(name)
      }

      sing(tab)
      for name in ["Challenge a friend", "New quartet", "How to play"] { tab.click(name) }
    },
  )
}
