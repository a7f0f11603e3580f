#!/usr/bin/env -S python3 -B
"""The page tells nothing of the errors but what the breaths do, and never whose throb is whose.

Each test plays two different quartets side by side, with only breaths that throb alike in both. All
of the markup has to be the same in the two tabs, at every moment that's sampled, until they sing.
From then until the verdict, only the graph of their pitches may differ.
"""

import unittest

from chromium import PageTest

SINGERS = ["Bass", "Baritone", "Lead", "Tenor"]


def in_words(error):
    return "in tune" if error == 0 else f"{abs(error)} {'sharp' if error > 0 else 'flat'}"


def as_mark(error):
    return "0" if error == 0 else f"{'♯' if error > 0 else '♭'}{abs(error)}"


class Secrecy(PageTest):
    def assert_same(self, *apart_from):
        one, other = (tab.snapshot(*apart_from).splitlines() for tab in self.tabs)
        for line, other_line in zip(one, other, strict=True):
            self.assertEqual(line, other_line)

    def in_both(self, step, *arguments):
        for tab in self.tabs:
            getattr(tab, step)(*arguments)
        self.assert_same()

    def watch_a_sound(self):
        # Uneven waits don't keep landing on the same part of a pulse.
        for seconds in [0.12, 0.32, 0.72, 1.16, 1.52, 0.4]:
            self.in_both("wait", seconds)

    def play_both(self, show, quartets, breaths):
        """`quartets` has each one's errors under its seed."""
        self.tabs = [self.open_quartet(show, seed) for seed in quartets]
        self.assert_same()
        self.in_both("click", "Hear the chord")
        self.watch_a_sound()

        # Each quartet's real errors are pencilled in both tabs, and so is 3 flat.
        self.in_both("click", "Use the pencil")
        for singer, *errors in zip(SINGERS, *quartets.values()):
            for error in sorted({*errors, -3}):
                self.in_both("click", f"Pencil {singer} {in_words(error)}")
        self.in_both("click", "Use the pencil")

        for number, (note, bend) in enumerate(breaths):
            self.in_both("click", "Hint")
            self.in_both("set_pipe", note, bend)
            self.in_both("click", "Blow")
            self.watch_a_sound()
            self.in_both("click", "Check my working")
            self.assertGreaterEqual(len(self.tabs[0].texts("#report li")), 4)
            if number == 0:
                self.in_both("click", "Count for me")
                self.in_both("click", "Cross off what's ruled out")

        # These marks are right in the first tab, and wrong in the second.
        for singer, error in zip(SINGERS, next(iter(quartets.values()))):
            self.in_both("click", f"{singer} is {in_words(error)}")
        for step in ["Hint", f"Replay {note}, {bend}", "Hear the chord", "How to play"]:
            self.in_both("click", step)
            self.in_both("wait", 0.32)
        self.in_both("visit", "/")

        # The singers arrive 2.4 seconds into their take.
        for step, argument in [("click", "Sing it!"), ("wait", 1.2), ("wait", 1.12)]:
            for tab in self.tabs:
                getattr(tab, step)(argument)
            self.assert_same("g:has(> .pitch)")

        for tab, errors, verdict in zip(self.tabs, quartets.values(), ["It rings!", "Still sour"]):
            tab.wait(0.68)
            self.assertEqual(tab.texts("#verdict"), [verdict])
            self.assertEqual(tab.texts(".truth"), list(map(as_mark, errors)))

    def test_which_of_two_singers_is_the_bad_apple(self):
        self.play_both(
            1,
            {55: (-2, 0, 0, 0), 60: (0, 2, 0, 0)},
            [("D4", "true"), ("G3", "1 flat"), ("B3", "1 sharp")],
        )

    def test_which_side_of_the_pipe_each_singer_is_on(self):
        self.play_both(
            2,
            {358: (0, 1, 0, 2), 385: (1, 0, 2, 0)},
            [(note, "1 sharp") for note in ["D4", "F4", "A♭4", "B♭4"]],
        )

    def test_whether_a_throb_is_the_lead_or_the_overtone_of_the_bass(self):
        self.play_both(
            3,
            {246: (-2, 4, 0, -4), 304: (0, -2, -4, 2)},
            [("F4", "true"), ("F4", "1 sharp"), ("F3", "1 flat")],
        )

    def test_which_of_two_overtones_makes_which_throb(self):
        self.play_both(
            4,
            {174: (-4, 2, 3, 3), 362: (-2, 5, -5, -5)},
            [(note, "1 flat") for note in ["B♭4", "D♭4", "G4"]],
        )

    def test_which_of_three_voices_makes_which_throb(self):
        self.play_both(
            5,
            {223: (-1, -4, -2, 4), 301: (2, -3, 4, 1)},
            [("A4", "1 flat"), ("D4", "1 sharp")],
        )


unittest.main()
