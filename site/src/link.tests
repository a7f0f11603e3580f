import test_tabs { css, open_tab, wait }
import ./helpers { FakeSpeaker, blow, open_quartet }
import ./speaker { Speaker }
import ./tuning { Tuning }

with test_tabs, Speaker = FakeSpeaker {}

const notice = "That link is damaged, so this may not be the quartet that you were sent."

test "a damaged link opens the round that was played last, and says so until a reload" {
  tab = open_quartet(:bad_apple, 1, Tuning { lead: -2 })
  blow(tab, "D4")
  tab.visit(
    each(
      "/?show=3&quartet=7.",
      "/?show=3&quartet=",
      "/?show=9&quartet=7",
      "/?show=3&quartet=99999999999999999999",
    )
  )

  expect tab.texts(css("#show-title, .breaths")) == ["One Bad Apple", "5 breaths left"]
  expect tab.is_visible(notice)
  wait(1m)
  expect tab.is_visible(notice)
  tab.reload()
  expect not tab.is_visible(notice)
  expect tab.texts(css("#show-title, .breaths")) == ["One Bad Apple", "5 breaths left"]
}

test "the notice stays through play, until it's dismissed" {
  tab = open_tab("/?show=")
  tab.click("Blow")
  tab.click(css("[role=tab]", showing: "Hide and Seek"))
  expect tab.is_visible(notice)
  tab.click("Dismiss")
  wait(1s)
  expect not tab.is_visible(notice)
}

test "a link may have extra parameters, only a show or only a quartet" {
  tab = open_tab("/?show=3&quartet=7&from=chat")
  blow(tab, "F3")
  expect tab.texts(css("#show-title")) == ["Hide and Seek"] and not tab.is_visible(notice)
  expect tab.name_of(css(".entry .strand")) == "3 pulses"
  tab.visit("/?show=2")
  expect tab.texts(css("#show-title")) == ["Double Trouble"] and not tab.is_visible(notice)
  tab.visit("/?show=3&quartet=8")
  tab.visit("/?quartet=7")
  expect tab.texts(css(".entry strong")) == ["F3, true"] and not tab.is_visible(notice)
}
