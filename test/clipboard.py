#!/usr/bin/env -S python3 -B
"""A browser may refuse the clipboard, and the player still has to get the link for their friend."""

import time
import unittest

from chromium import PageTest


class Clipboard(PageTest):
    def test_a_link_that_cannot_be_copied_is_given_in_a_notice_that_stays(self):
        tab = self.open_quartet(1, 1)
        permission = {"name": "clipboard-write"}
        self.chromium.call(
            "Browser.setPermission", permission=permission, setting="denied", **tab.storage
        )
        tab.click("Lead is 2 flat")
        tab.click("Sing it!")
        tab.wait(3)
        tab.click("Challenge a friend")

        # The refusal comes in real time, and not by the rig's clock.
        deadline = time.monotonic() + 30
        while not tab.texts(".toast") and time.monotonic() < deadline:
            tab.wait(0.04)

        # The × is the button that dismisses it.
        notice = f"Send them this link: {self.site}/?show=1&quartet=1×"
        self.assertEqual(tab.texts(".toast"), [notice])
        tab.wait(60)
        self.assertEqual(tab.texts(".toast"), [notice])


unittest.main()
