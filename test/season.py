#!/usr/bin/env python3
# Dozes through a season in the built program, PROGRAM, and kills it as soon as each dawn is drawn.
import tempfile
from terminal import running


def sit(arguments, steps):
    with running(arguments, columns=78, rows=22) as game:
        for keys, text in steps:
            game.press(keys)
            game.read_until(text)


with tempfile.TemporaryDirectory() as folder:
    season = ["--season", f"{folder}/season"]
    sit(season + ["--night", "998"], [("", "Night 998, the first of five")])
    for wood in [122, 137, 141, 137, 141]:
        sit(season, [("", f"You have {wood} splits"), (" \ry", "Dawn.")])
    sit(season, [("", "0 of 25 orders, and 0 of 15 colors")])
