"""Opens rounds on the built page, and presses its buttons. Each script has one tab."""
import json
import os
import pathlib
import unittest

from . import chromium

SAVE_KEY = "scrambled-piano"

# The buttons that take the final note in spite of a warning.
FINAL_NOTE_ANYWAY = ["Final note", "Take it anyway"]


def open_tab(*scripts):
    """For a setUpModule. The scripts are files in this folder, which run in every page."""
    tab = unittest.enterModuleContext(chromium.open_site(os.environ["SITE"]))
    for script in ["player.js", *scripts]:
        tab.run_in_every_page((pathlib.Path(__file__).parent / script).read_text())
    tab.load()
    return tab


def open_round(tab, piano, wiring, line=None, stage="listening", shows_steps=False):
    """Opens a round with no pair heard. Unless a line is given, it's already right."""
    game = {"piano": piano, "wiring": wiring, "line": line or wiring, "entries": [], "stage": stage}
    save = {"round": {"game": game, "aids": []}, "set_aside": [], "awards": []}
    save["shows_steps"] = shows_steps
    tab.run("localStorage.setItem", SAVE_KEY, json.dumps(save))
    tab.load()


def press(tab, *labels):
    for label in labels:
        tab.run("press", label)
