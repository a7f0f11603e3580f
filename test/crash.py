#!/usr/bin/env -S python3 -B
"""Kills Chromium five seconds after a round, and starts it again with the same profile."""

import time
import unittest

from chromium import PageTest, Tab


class Crash(PageTest):
    def setUp(self):
        self.profile = self.new_profile()

    def start(self, address):
        self.tab = Tab(self.start_chromium(self.profile), self.site, is_private=False)
        self.tab.visit(address)

    def crash(self):
        time.sleep(5)
        self.tab.chromium.kill()

    def sing_the_first_quartet(self, mark):
        self.tab.visit("/?show=1&quartet=1")
        self.tab.set_pipe("D4", "true")
        for name in ["Blow", "Use the pencil", f"Pencil Lead {mark}", "Use the pencil"]:
            self.tab.click(name)
        self.tab.click(f"Lead is {mark}")
        self.tab.click("Sing it!")
        self.tab.wait(3)

    def test_the_page_comes_back_to_the_round_that_rang(self):
        # Chromium writes a site's text to disk after five seconds, and then not for a minute.
        self.start("/?show=3&quartet=7")
        time.sleep(6)
        self.sing_the_first_quartet("2 flat")
        self.crash()

        self.start("/")
        self.assertEqual(self.tab.texts("#verdict"), ["It rings!"])
        self.assertEqual(self.tab.texts(".entry strong"), ["D4, true"])
        self.assertEqual(self.tab.attribute(".entry .strand", "aria-label"), "2 pulses")
        self.assertEqual(self.tab.texts(".lead .pencilled"), ["♭2"])
        self.assertEqual(self.tab.attribute(".record", "aria-label"), "Rung in 1 breath")

    def test_a_sour_take_cannot_be_sung_again(self):
        self.start("/?show=1&quartet=1")
        time.sleep(6)
        self.sing_the_first_quartet("2 sharp")
        self.crash()

        self.start("/?show=1&quartet=1")
        for _ in range(2):
            self.assertEqual(self.tab.texts("#verdict"), ["Still sour"])
            self.assertEqual(self.tab.texts(".answer footer :disabled"), ["Sing it!"])
            self.assertEqual(self.tab.texts(".record"), [])
            self.tab.visit("/")

    def test_the_page_offers_nothing_until_its_backup_is_read_or_ten_seconds_have_passed(self):
        tab = self.open_quartet(1, 1)
        tab.click("Blow")
        no_answer = "indexedDB.open = () => new EventTarget()"
        self.chromium.call("Page.addScriptToEvaluateOnNewDocument", tab.session, source=no_answer)
        tab.load("/")
        tab.wait(9)
        self.assertEqual(tab.texts("button, input"), [])
        tab.wait(2)
        self.assertEqual(tab.texts(".breaths"), ["5 breaths left"])


unittest.main()
