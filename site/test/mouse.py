#!/usr/bin/env python3
"""Keeps a mouse button down on a key of the built page. A page test has only the left button."""
import sys
import unittest

sys.dont_write_bytecode = True
from support.player import open_round, open_tab, press

# Peaks, where 1 would clip.
AUDIBLE = 0.1
SILENT = 0.002


def setUpModule():
    global tab
    tab = open_tab("tape.js")
    screen = {"width": 1280, "height": 800, "deviceScaleFactor": 1, "mobile": False}
    tab.call("Emulation.setDeviceMetricsOverride", **screen)


def use_mouse(event, button, label):
    place = tab.run("middleOf", label)
    tab.call("Input.dispatchMouseEvent", type=event, button=button, clickCount=1, **place)
    tab.run("drawn")


def type_key(key):
    for event in ["keyDown", "keyUp"]:
        tab.call("Input.dispatchKeyEvent", type=event, key=key, code=f"Key{key.upper()}")
    tab.run("drawn")


class Mouse(unittest.TestCase):
    def expect_hint_with_drop_down(self, button, hint, held):
        open_round(tab, "parlor", [7, 0, 9, 2, 5, 4], line=[0, 2, 4, 5, 7, 9])
        press(tab, "Sun", "Moon", "Leaf", "Drop")
        before = tab.run("tape.roll", 4)

        use_mouse("mousePressed", button, "Drop")
        type_key("h")
        self.assertEqual(tab.run("texts", ".hint p"), [hint])
        use_mouse("mouseReleased", button, "Drop")
        self.assertEqual(tab.run("texts", ".piano-key[aria-pressed=true]"), held)

        after = tab.run("tape.roll", 1)
        tab.run("tape.finish")
        self.assertGreater(min(tab.run("tape.peaks", before, after)), AUDIBLE)
        self.assertLess(max(tab.run("tape.peaks", after, after + 1)), SILENT)

    def test_hint_takes_a_key_that_is_under_the_left_button(self):
        self.expect_hint_with_drop_down("left", "Try Drop and Heart.", held=["Drop"])

    def test_a_key_under_the_right_button_is_neither_taken_by_hint_nor_held_afterward(self):
        self.expect_hint_with_drop_down("right", "Try Sun and Heart.", held=[])


if __name__ == "__main__":
    unittest.main()
