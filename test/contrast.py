#!/usr/bin/env -S python3 -B
"""A system's high-contrast mode replaces the page's colors, and the choices still have to show."""

import unittest

from chromium import PageTest

# The colors and borders of each element that matches, as they're drawn.
LOOKS = """[...document.querySelectorAll({!r})].map((element) => {{
  const {{ color, backgroundColor, border, boxShadow }} = getComputedStyle(element);
  return [color, backgroundColor.match(/\\d+/g).slice(0, 3), border, boxShadow].join();
}})"""


class HighContrast(PageTest):
    def setUp(self):
        self.tab = self.open_quartet(1, 1)
        features = [{"name": "forced-colors", "value": "active"}]
        self.chromium.call("Emulation.setEmulatedMedia", self.tab.session, features=features)

    def assert_stands_out(self, group, chosen):
        looks = self.tab.run(LOOKS.format(f"{group}{chosen}"))
        others = self.tab.run(LOOKS.format(f"{group}:not({chosen})"))
        self.assertTrue(looks and others)
        self.assertFalse(set(looks) & set(others), f"{group}{chosen} looks like the rest")

    def test_the_note_that_is_about_to_be_blown_shows(self):
        self.assert_stands_out(".note", ":has(:checked)")

    def test_every_choice_on_the_page_shows_and_so_does_the_answer(self):
        names = self.tab.run("[...document.querySelectorAll('[type=radio]')].map((it) => it.name)")
        self.tab.click("Lead is 2 sharp")
        for name in sorted(set(names)):
            with self.subTest(name):
                self.assert_stands_out(f"label:has([name={name}])", ":has(:checked)")
        self.assert_stands_out("[role=tab]", "[aria-selected=true]")
        self.tab.click("Sing it!")
        self.tab.wait(3)
        self.assert_stands_out(".ruler label", ".truth")


unittest.main()
