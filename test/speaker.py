#!/usr/bin/env -S python3 -B
"""Records what comes out of Web Audio, and compares it with the page and with worked-out pitches.

One Bad Apple's true chord is 196, 245, 294 and 343 Hz. In its quartet 1 the Lead is two steps flat,
at 293.5 Hz.
"""

import cmath
import itertools
import math
import unittest

from chromium import PageTest

RATE = 48000
SILENCE = 0.001


def amplitude(samples, hertz, start, end):
    part = samples[round(start * RATE) : round(end * RATE)]
    total = sum(
        sample
        * (1 - math.cos(math.tau * index / len(part)))
        * cmath.rect(1, math.tau * hertz * index / RATE)
        for index, sample in enumerate(part)
    )
    return 2 * abs(total) / len(part)


def peak(samples, start=0, end=12):
    return max(map(abs, samples[round(start * RATE) : round(end * RATE)]))


class Speaker(PageTest):
    def setUp(self):
        self.tab = self.open_quartet(1, 1)

    def assert_sounds(self, samples, hertz, start, end):
        """The pitch is there, and is stronger than those that are one step to either side."""
        flat, true, sharp = (
            amplitude(samples, hertz + off, start, end) for off in (-0.25, 0, 0.25)
        )
        self.assertGreater(true, max(0.02, 1.3 * flat, 1.3 * sharp), f"at {hertz} Hz")

    def test_a_breath_sounds_the_pipe_and_the_singer_for_four_seconds(self):
        self.tab.set_pipe("D4", "1 sharp")
        self.tab.click("Blow")
        samples = self.tab.recording()
        self.assert_sounds(samples, 294.25, 0, 4)
        self.assert_sounds(samples, 293.5, 0, 4)
        self.assertGreater(peak(samples, 3.8, 4), 0.05)
        self.assertLess(peak(samples, 4.01), SILENCE)

    def test_the_beads_are_drawn_as_they_reach_the_ear(self):
        latency = 0.2
        self.tab.setDevice({"latency": latency})
        self.tab.set_pipe("D4", "1 sharp")
        self.tab.click("Blow")
        self.tab.wait(1 + latency)
        self.assertAlmostEqual(float(self.tab.attribute(".entry .heard", "width")), 400 / 4)

        points = self.tab.attribute(".entry polygon", "points").split()
        top = [tuple(map(float, point.split(","))) for point in points[: len(points) // 2]]
        samples = self.tab.recording()
        loudest = amplitude(samples, 294, 1.97, 2.03)
        self.assertGreater(loudest, 0.3)
        for x, y in top[2:-2]:
            heard = amplitude(samples, 294, x / 100 - 0.03, x / 100 + 0.03)
            self.assertAlmostEqual(heard / loudest, -y / 13, delta=0.03, msg=f"at x = {x}")

    def test_the_finale_locks_and_echoes_without_clipping(self):
        self.tab.click("Lead is 2 flat")
        self.tab.click("Sing it!")
        samples = self.tab.recording()
        for hertz in [196, 245, 294, 343]:
            self.assert_sounds(samples, hertz, 3, 7)
        self.assertLess(peak(samples), 1)
        self.assertGreater(peak(samples, 8.01), SILENCE)
        self.assertLess(peak(samples, 9.6), SILENCE)

    def test_a_breath_finishes_in_its_octave_and_is_replayed_in_the_new_one(self):
        self.tab.set_pipe("D4", "1 sharp")
        self.tab.click("Blow")
        self.tab.wait(1)
        self.tab.click("Octave up")
        self.tab.wait(4)
        self.tab.click("Hear again")
        samples = self.tab.recording()
        for start, true, other in [(0, 294, 588), (5, 588, 294)]:
            self.assert_sounds(samples, true + 0.25, start, start + 4)
            self.assert_sounds(samples, true - 0.5, start, start + 4)
            self.assertLess(amplitude(samples, other + 0.25, start, start + 4), 0.02)
            self.assertGreater(peak(samples, start + 3.8, start + 4), 0.05)

    def test_the_finale_locks_an_octave_up_without_clipping(self):
        for name in ["Octave up", "Lead is 2 flat", "Sing it!"]:
            self.tab.click(name)
        samples = self.tab.recording()
        for hertz in [392, 490, 588, 686]:
            self.assert_sounds(samples, hertz, 3, 7)
        self.assertLess(amplitude(samples, 196, 3, 7), SILENCE)
        self.assertLess(peak(samples), 1)

    def test_mute_silences_the_page_until_it_is_pressed_again(self):
        self.tab.click("Hear the chord")
        self.tab.wait(1)
        self.tab.click("Mute")
        self.tab.wait(1)
        self.tab.click("Blow")
        self.tab.wait(1)
        self.tab.click("Mute")
        self.tab.click("Hear the chord")
        samples = self.tab.recording()
        self.assertGreater(peak(samples, 0.9, 1), 0.1)
        self.assertLess(peak(samples, 1.2, 3), SILENCE)
        for hertz in [196, 245, 293.5, 343]:
            self.assert_sounds(samples, hertz, 3, 7)

    def test_mute_stops_the_finale_and_its_echo(self):
        self.tab.click("Lead is 2 flat")
        self.tab.click("Sing it!")
        self.tab.wait(1)
        self.tab.click("Mute")
        samples = self.tab.recording()
        self.assertGreater(peak(samples, 0.9, 1), 0.1)
        self.assertLess(peak(samples, 1.2), SILENCE)

    def test_each_way_of_stopping_silences_each_sound_at_once(self):
        sounds = [["Hear the chord"], ["Blow"], ["Lead is 2 flat", "Sing it!"]]
        for clicks, stop in itertools.product(sounds, ["Mute", "2Double Trouble"]):
            with self.subTest(sound=clicks[-1], stop=stop):
                tab = self.open_quartet(1, 1)
                for name in clicks:
                    tab.click(name)

                # Only mute can stop a take before its verdict.
                when = 3 if clicks[-1] == "Sing it!" and stop != "Mute" else 1
                tab.wait(when)
                tab.click(stop)
                samples = tab.recording()
                self.assertGreater(peak(samples, when - 0.1, when), 0.1)
                self.assertLess(peak(samples, when + 0.2), SILENCE)

    def test_a_new_breath_cuts_off_the_last_and_leaving_the_show_cuts_off_that(self):
        self.tab.click("Blow")
        self.tab.wait(1)
        self.tab.set_pipe("F4", "true")
        self.tab.click("Blow")
        self.tab.wait(1)
        self.tab.click("2Double Trouble")
        samples = self.tab.recording()
        self.assertGreater(amplitude(samples, 196, 0.2, 1), 4 * amplitude(samples, 343, 0.2, 1))
        self.assertGreater(amplitude(samples, 343, 1.2, 2), 4 * amplitude(samples, 196, 1.2, 2))
        self.assertLess(peak(samples, 2.2), SILENCE)

    def test_a_breath_that_was_left_is_silent_after_back_and_free_to_hear_again(self):
        self.tab.set_pipe("D4", "true")
        self.tab.click("Blow")
        self.tab.wait(0.48)
        self.tab.leave_and_come_back()
        self.assertEqual(float(self.tab.attribute(".entry .heard", "width")), 400)
        self.assertEqual(self.tab.attribute(".entry .strand", "aria-label"), "2 pulses")
        self.assertEqual(self.tab.texts(".breaths"), ["5 breaths left"])

        self.tab.wait(4.48)
        self.tab.click("Hear again")
        self.tab.wait(1)
        self.assertAlmostEqual(float(self.tab.attribute(".entry .heard", "width")), 400 / 4)
        self.assertEqual(self.tab.texts(".breaths"), ["5 breaths left"])
        samples = self.tab.recording()
        self.assertGreater(peak(samples, 0.4, 0.48), 0.1)
        self.assertLess(peak(samples, 0.48, 5), SILENCE)
        self.assert_sounds(samples, 293.5, 5, 9)
        for pulse in [6, 8]:
            self.assertGreater(amplitude(samples, 294, pulse - 0.03, pulse + 0.03), 0.3)
        self.assertLess(amplitude(samples, 294, 6.97, 7.03), 0.03)

    def test_a_take_that_was_left_is_silent_after_back_and_has_its_verdict_and_record(self):
        self.tab.set_pipe("D4", "true")
        for name in ["Blow", "Lead is 2 flat", "Sing it!"]:
            self.tab.click(name)
        self.tab.wait(1)
        self.tab.leave_and_come_back()
        self.assertEqual(self.tab.texts("#verdict"), ["It rings!"])
        self.assertEqual(self.tab.texts(".caption"), ["Locked and ringing"])
        self.assertEqual(self.tab.attribute(".record", "aria-label"), "Rung in 1 breath")

        self.tab.wait(1)
        self.tab.click("Next show")
        self.assertEqual(self.tab.texts("#show-title"), ["Double Trouble"])
        samples = self.tab.recording()
        self.assertGreater(peak(samples, 0.9, 1), 0.1)
        self.assertLess(peak(samples, 1), SILENCE)

    def test_leaving_the_page_ends_every_sound_for_good_however_far_it_has_got(self):
        take = ["Lead is 2 sharp", "Sing it!"]
        for steps, caption in [
            (["Hear the chord", 1], "Four barbers hold one enormous chord"),
            (["How to play", "Listen", 1], "Four barbers hold one enormous chord"),
            (["Hear the chord", 1, "Blow"], "What you hear at G3, true"),
            (["Blow", 1, "Mute"], "What you hear at G3, true"),
            ([{"wakeMs": 400}, "Blow"], "What you hear at G3, true"),
            ([*take, 1], "Somebody's still off"),
            ([*take, 8.2], "Somebody's still off"),  # Only its echo is left.
            ([*take, 3, "Hear it in tune", 3], "Somebody's still off"),
        ]:
            with self.subTest(steps=steps):
                tab = self.open_quartet(1, 1)
                left_at = 0
                for step in steps:
                    if isinstance(step, str):
                        tab.click(step)
                    elif isinstance(step, dict):
                        tab.setDevice(step)
                    else:
                        tab.wait(step)
                        left_at += step
                tab.leave_and_come_back()
                self.assertEqual(tab.texts(".caption"), [caption])
                self.assertEqual(tab.texts(".singing, .humming, .sounding"), [])
                self.assertEqual(tab.texts("#verdict"), ["Still sour"] * ("Sing it!" in steps))
                tab.wait(1)
                self.assertLess(peak(tab.recording(), left_at), SILENCE)

    def test_only_the_latest_sound_plays_once_a_slow_speaker_wakes(self):
        self.tab.setDevice({"wakeMs": 400})
        self.tab.click("Blow")
        self.tab.set_pipe("F4", "true")
        self.tab.click("Blow")
        self.tab.wait(1)
        samples = self.tab.recording()
        self.assertGreater(amplitude(samples, 343, 1, 2), 4 * amplitude(samples, 196, 1, 2))

    def test_mute_stops_a_sound_that_is_waiting_for_the_speaker(self):
        self.tab.setDevice({"wakeMs": 400})
        self.tab.click("Blow")
        self.tab.click("Mute")
        self.tab.wait(1)
        self.assertLess(peak(self.tab.recording(), 0.2), SILENCE)

    def test_a_speaker_that_wakes_too_late_does_not_play_behind_the_picture(self):
        self.tab.setDevice({"wakeMs": 2000})
        self.tab.click("Blow")
        self.tab.wait(3)
        self.assertAlmostEqual(float(self.tab.attribute(".entry .heard", "width")), 400 / 2)
        self.assertLess(peak(self.tab.recording()), SILENCE)

    def test_a_round_can_be_won_in_a_browser_with_no_web_audio(self):
        self.tab.run("delete window.AudioContext")
        self.tab.click("Lead is 2 flat")
        self.tab.click("Sing it!")
        self.tab.wait(3)
        self.assertEqual(self.tab.texts("#verdict"), ["It rings!"])


unittest.main()
