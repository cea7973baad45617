#!/usr/bin/env python3
"""Plays the built page in Chromium, and measures the sound that comes out of its real speaker.

Pitches are MIDI numbers and times are seconds. They're written out here, and not read from the page.
"""
import itertools
import sys
import unittest

sys.dont_write_bytecode = True
from support.player import FINAL_NOTE_ANYWAY, open_round, open_tab, press

KEYS = ["Sun", "Moon", "Leaf", "Drop", "Heart", "Bell", "Fish", "Crown"]
BASS = 55

# Each piano's lowest note, and a wiring for it.
PIANOS = {
    "toy": (60, [4, 0, 6, 2]),
    "school": (69, [7, 0, 10, 3, 5]),
    "parlor": (60, [5, 9, 0, 7, 2, 4]),
    "tavern": (67, [9, 14, 2, 7, 0, 12, 5]),
    "chapel": (62, [9, 2, 12, 5, 0, 10, 3, 7]),
    "grand": (71, [3, 6, 0, 5, 1, 7, 4, 2]),
}

# Peaks, where 1 would clip.
AUDIBLE = 0.1
SILENT = 0.002


def setUpModule():
    global tab
    tab = open_tab("tape.js")


def open_piano(piano, stage="listening"):
    open_round(tab, piano, PIANOS[piano][1], stage=stage)


def play(*labels, seconds):
    """Presses some buttons, lets that long be heard, and returns the time at which it began."""
    press(tab, *labels)
    return tab.run("tape.roll", seconds)


def loudest(start, end, pitches):
    strengths = tab.run("tape.strengths", start, end, pitches)
    return [pitch for _, pitch in sorted(zip(strengths, pitches), reverse=True)]


def note_between(start, end):
    return loudest(start, end, list(range(43, 94)))[0]


class Speaker(unittest.TestCase):
    def stop_the_tape(self):
        tab.run("tape.finish")
        self.assertLess(max(tab.run("tape.peaks", 0, 45)), 1, "the sound clips")

    def expect_note(self, start, end, note):
        self.assertGreater(min(tab.run("tape.peaks", start, end)), AUDIBLE)
        self.assertEqual(note_between(start, end), note)
        self.assertEqual(loudest(start, end, [note - 0.2, note, note + 0.2])[0], note)

    def expect_silence(self, start, end):
        self.assertLess(max(tab.run("tape.peaks", start, end)), SILENT)

    def test_every_gap_sounds_as_the_bass_and_then_the_note_above_and_then_both(self):
        for piano, (_, wiring) in PIANOS.items():
            pairs = itertools.combinations(range(len(wiring)), 2)
            gaps = {abs(wiring[one] - wiring[other]): (one, other) for one, other in pairs}
            open_piano(piano)
            times = {
                gap: play(KEYS[one], KEYS[other], seconds=3.6) for gap, (one, other) in gaps.items()
            }
            self.stop_the_tape()
            for gap, at in times.items():
                with self.subTest(piano=piano, gap=gap):
                    self.expect_note(at + 0.05, at + 0.45, BASS)
                    self.expect_note(at + 0.6, at + 1.0, BASS + gap)
                    together = loudest(at + 1.2, at + 1.7, list(range(43, 94)))[:2]
                    self.assertEqual(sorted(together), [BASS, BASS + gap])
                    self.expect_silence(at + 3.4, at + 3.6)

    def test_one_key_is_silent_until_the_final_note_which_is_its_own_string(self):
        open_piano("school")
        play("Sun", "Leaf", seconds=4)
        alone = play("Moon", seconds=1)
        final = play(*FINAL_NOTE_ANYWAY, seconds=3)
        self.stop_the_tape()
        self.expect_silence(alone, alone + 1)
        self.expect_note(final + 0.05, final + 1, 69)
        self.expect_silence(final + 2.8, final + 3)

    def test_every_string_of_every_piano_is_in_tune(self):
        for piano, (lowest, wiring) in PIANOS.items():
            open_piano(piano, {"finished": wiring.index(0)})
            times = [play(key, seconds=1) for key in KEYS[: len(wiring)]]
            self.stop_the_tape()
            for at, pitch in zip(times, wiring):
                with self.subTest(piano=piano, pitch=pitch):
                    self.expect_note(at + 0.1, at + 0.6, lowest + pitch)

    def test_a_tune_has_its_notes_in_time(self):
        buns = [(64, 2), (62, 2), (60, 4)]
        open_piano("toy", {"turning": 1})
        at = play("Play the tune", seconds=9) + 0.03
        self.stop_the_tape()
        for note, beats in buns * 2 + [(60, 1)] * 4 + [(62, 1)] * 4 + buns:
            self.assertEqual(note_between(at, at + 0.23), note)
            self.assertEqual(note_between(at + 0.23 * (beats - 1), at + 0.23 * beats), note)
            at += 0.23 * beats
        self.expect_silence(at + 1.2, at + 1.5)

    def test_no_tune_clips(self):
        for piano, (_, wiring) in PIANOS.items():
            with self.subTest(piano=piano):
                open_piano(piano, {"turning": wiring.index(0)})
                play("Play the tune", seconds=1)
                self.stop_the_tape()
                self.assertGreater(min(tab.run("tape.peaks", 5, 6)), AUDIBLE)

    def test_a_new_sound_or_a_stop_cuts_the_last_one_short(self):
        open_piano("toy", {"turning": 1})
        play("Play the tune", seconds=1)
        stopped = play("Stop", seconds=3)
        play("Play it again", seconds=1)
        alone = play("Leaf", seconds=4)
        self.stop_the_tape()
        self.expect_silence(stopped + 1.2, stopped + 3)
        self.expect_note(alone + 0.3, alone + 1.3, 66)
        self.expect_silence(alone + 2.8, alone + 4)

    def test_the_sound_comes_back_after_the_browser_has_put_it_to_sleep(self):
        open_piano("toy")
        play("Sun", "Moon", seconds=4)
        tab.run("(() => tape.isAwake = false)")
        at = play("Moon", "Leaf", seconds=2)
        self.stop_the_tape()
        self.expect_note(at + 0.6, at + 1.0, BASS + 6)


unittest.main()
