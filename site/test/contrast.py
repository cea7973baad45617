#!/usr/bin/env python3
"""Looks at the built page's pixels with forced colors on, as in Windows' contrast themes."""
import itertools
import statistics
import sys
import unittest

sys.dont_write_bytecode = True
from support.player import FINAL_NOTE_ANYWAY, open_round, open_tab, press

THEMES = ["dark", "light"]
TITLES = ["Toy", "School", "Parlor", "Tavern", "Chapel", "Grand"]

# The contrast ratios that WCAG asks of text and of a mark.
READABLE = 4.5
PLAIN = 3


def setUpModule():
    global tab
    tab = open_tab("pixels.js")


def open_toy(theme, width=1280, shows_steps=False):
    """Opens a Toy round whose line is already right."""
    features = {"forced-colors": "active", "prefers-color-scheme": theme}
    features["prefers-reduced-motion"] = "reduce"
    features = [{"name": name, "value": value} for name, value in features.items()]
    tab.call("Emulation.setEmulatedMedia", features=features)
    screen = {"width": width, "height": 800, "deviceScaleFactor": 2, "mobile": False}
    tab.call("Emulation.setDeviceMetricsOverride", **screen)
    open_round(tab, "toy", [4, 0, 6, 2], shows_steps=shows_steps)


def win_two_medals(theme, width=1280):
    open_toy(theme, width, shows_steps=True)
    press(tab, *FINAL_NOTE_ANYWAY, "Play the tune", "Stop")


def look(selector):
    """The luminances of the pixels of each match that shows."""
    picture = tab.call("Page.captureScreenshot", optimizeForSpeed=True)["data"]
    return tab.run("luminances", picture, selector)


def contrast(one, other):
    return (max(one, other) + 0.05) / (min(one, other) + 0.05)


def ground(pixels):
    return statistics.median(pixels)


def legibility(pixels):
    return max(contrast(ground(pixels), pixel) for pixel in [min(pixels), max(pixels)])


def piano_tab(number):
    return f"[role=tab]:nth-child({number + 1})"


class HighContrast(unittest.TestCase):
    def assert_readable(self, selector):
        self.assertGreaterEqual(min(map(legibility, look(selector))), READABLE, selector)

    def assert_stands_out(self, selector, expected):
        """The first match is the background for the rest, of which `expected` says which differ."""
        behind, *marks = map(ground, look(selector))
        self.assertEqual([contrast(behind, mark) >= PLAIN for mark in marks], expected, selector)

    def test_the_toys_medals_and_the_chosen_tab_can_be_seen_at_the_school_and_the_toy(self):
        for theme in THEMES:
            win_two_medals(theme)
            for chosen, title in [(1, "School"), (0, "Toy")]:
                press(tab, title)
                with self.subTest("medals", theme=theme, at=title):
                    self.assert_stands_out(f"{piano_tab(0)}, {piano_tab(0)} .dot", [True, True, False])
                with self.subTest("words", theme=theme, at=title):
                    self.assert_readable(f"{piano_tab(chosen)} :is(.title, .size)")
                with self.subTest("chosen", theme=theme, at=title):
                    self.assert_stands_out("header, [role=tab]", [at == chosen for at in range(6)])

    def test_whichever_piano_is_chosen_every_tab_and_medal_can_be_seen(self):
        for theme, width in itertools.product(THEMES, [360, 1280]):
            win_two_medals(theme, width)
            for chosen, title in enumerate(TITLES):
                press(tab, title)
                with self.subTest(theme=theme, width=width, at=title):
                    self.assert_readable("[role=tab] :is(.title, .size)")
                    self.assert_stands_out("header, [role=tab]", [at == chosen for at in range(6)])
                    self.assert_stands_out(f"{piano_tab(0)}, {piano_tab(0)} .dot", [True, True, False])

                    # A medal that isn't won is still a ring.
                    self.assertGreaterEqual(min(map(legibility, look(".dot:not(.won)"))), PLAIN)

    def test_the_medals_that_a_round_won_stand_out(self):
        for theme in THEMES:
            win_two_medals(theme)
            with self.subTest(theme=theme):
                self.assert_readable(".medal svg")
                self.assert_stands_out(".notebook h2, .medal", [True, True, False])

    def test_a_pencilled_number_stands_out_and_whatever_is_pressed_can_be_read(self):
        for theme in THEMES:
            open_toy(theme)
            press(tab, "Sun", "Moon", "Pencil in 4 steps")
            with self.subTest(theme=theme):
                self.assert_readable("[aria-pressed=true]")
                self.assert_stands_out("h1, .guesses button", [False, True, False])
                press(tab, "Leaf", "Drop at step 2")
                self.assert_readable("[aria-pressed=true] .name")


if __name__ == "__main__":
    unittest.main()
