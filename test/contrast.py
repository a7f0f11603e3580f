#!/usr/bin/env -S python3 -B
"""A system's high-contrast mode replaces the page's colors, and the choices still have to show."""

import unittest

from chromium import PageTest

# The colors and borders of each element that matches, as they're drawn.
LOOKS = """[...document.querySelectorAll({!r})].map((element) => {{
  const {{ color, backgroundColor, border, boxShadow }} = getComputedStyle(element);
  return [color, backgroundColor.match(/\\d+/g).slice(0, 3), border, boxShadow].join();
}})"""

# Where the first element that matches is, with a margin round it.
AREA = """((margin) => {{
  const {{ x, y, width, height }} = document.querySelector({!r}).getBoundingClientRect();
  const size = {{ width: width + 2 * margin, height: height + 2 * margin, scale: 1 }};
  return {{ x: x + scrollX - margin, y: y + scrollY - margin, ...size }};
}})({})"""

# How far apart a picture's darkest and brightest greens are, from 0 to 255.
RANGE = """(async () => {{
  const bytes = Uint8Array.from(atob({!r}), (letter) => letter.charCodeAt(0));
  const picture = await createImageBitmap(new Blob([bytes]));
  const canvas = new OffscreenCanvas(picture.width, picture.height).getContext("2d");
  canvas.drawImage(picture, 0, 0);
  const {{ data }} = canvas.getImageData(0, 0, picture.width, picture.height);
  const greens = data.filter((_, index) => index % 4 == 1);
  return Math.max(...greens) - Math.min(...greens);
}})()"""


class HighContrast(PageTest):
    def setUp(self):
        self.tab = self.open_in_high_contrast()

    def open_in_high_contrast(self, scheme="light"):
        tab = self.open_quartet(1, 1)
        features = [{"name": "forced-colors", "value": "active"}]
        features += [{"name": "prefers-color-scheme", "value": scheme}]
        self.chromium.call("Emulation.setEmulatedMedia", tab.session, features=features)

        # The whole page is in view, so that nothing scrolls between one picture and the next.
        screen = {"width": 1280, "height": 1200, "deviceScaleFactor": 1, "mobile": False}
        self.chromium.call("Emulation.setDeviceMetricsOverride", tab.session, **screen)
        return tab

    def assert_stands_out(self, group, chosen):
        looks = self.tab.run(LOOKS.format(f"{group}{chosen}"))
        others = self.tab.run(LOOKS.format(f"{group}:not({chosen})"))
        self.assertTrue(looks and others)
        self.assertFalse(set(looks) & set(others), f"{group}{chosen} looks like the rest")

    def test_the_note_that_is_about_to_be_blown_shows(self):
        self.assert_stands_out(".note", ":has(:checked)")

    def test_every_choice_on_the_page_shows_and_so_does_the_answer(self):
        names = self.tab.run("[...document.querySelectorAll('[type=radio]')].map((it) => it.name)")
        self.tab.click("Lead is 2 sharp")
        for name in sorted(set(names)):
            with self.subTest(name):
                self.assert_stands_out(f"label:has([name={name}])", ":has(:checked)")
        self.assert_stands_out("[role=tab]", "[aria-selected=true]")
        self.tab.click("Sing it!")
        self.tab.wait(3)
        self.assert_stands_out(".ruler label", ".truth")

    def picture(self, selector, margin):
        clip = self.tab.run(AREA.format(selector, margin))
        return self.chromium.call("Page.captureScreenshot", self.tab.session, clip=clip)["data"]

    def picture_of(self, mark):
        return self.picture(f".lead label:nth-child({mark + 6})", 4)

    def assert_legible(self, selector):
        self.assertGreater(self.tab.run(RANGE.format(self.picture(selector, 0))), 100, selector)

    def test_a_tile_that_keeps_its_colors_can_be_read_in_a_dark_theme(self):
        tab = self.tab = self.open_in_high_contrast("dark")
        self.assert_legible(".note.chosen strong")
        tab.set_pipe("D4", "true")
        self.assert_legible(".note.chosen strong")
        tab.click("Lead is 2 sharp")
        self.assert_legible(".lead .chosen span")
        tab.click("Sing it!")
        tab.wait(3)
        self.assert_legible(".lead .truth span")

    def test_one_mark_looks_different_in_each_state_with_and_without_the_pencil(self):
        pictures = []
        for is_pencilled in [False, True]:
            tab = self.tab = self.open_in_high_contrast()
            if is_pencilled:
                for name in ["Use the pencil", "Pencil Lead 2 flat", "Pencil Lead 3 sharp"]:
                    tab.click(name)
                tab.click("Use the pencil")
            tab.set_pipe("D4", "true")
            tab.click("Blow")
            tab.wait(4.2)
            pictures += [self.picture_of(-2), self.picture_of(3)]
            self.assertEqual(self.picture_of(3), pictures[-1], "nothing else changes a picture")
            for name, mark in [("Cross off", 3), ("Lead is 2 flat", -2), ("Lead is 3 sharp", 3)]:
                tab.click(name)
                pictures.append(self.picture_of(mark))
            tab.click("Sing it!")
            tab.wait(3)
            pictures.append(self.picture_of(-2))
        self.assertEqual(len(set(pictures)), 12)


unittest.main()
