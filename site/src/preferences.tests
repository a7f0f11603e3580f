import test_tabs { BrowserTab, open_tab }
import ./helpers { FakeSpeaker, open_first }
import ./speaker { Speaker }

with test_tabs, Speaker = FakeSpeaker {}

const switches: List<Text> = ["Count for me", "Cross off what's ruled out", "Use the pencil"]

fn positions(tab: BrowserTab) -> List<Bool> { switches.map(name => tab.is_checked(name)) }

test "the switches for help are shared between tabs and remembered, but the pencil isn't" {
  (one, other) = (open_first(), open_tab("/?show=2&quartet=2"))
  expect positions(other) == [false, false, false]
  for name in switches { one.click(name) }
  expect positions(one) == [true, true, true] and positions(other) == [true, true, false]
  one.close()
  other.close()
  expect positions(open_tab("/")) == [true, true, false]
}
