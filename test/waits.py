#!/usr/bin/env python3
# Runs the built program, PROGRAM, through the two waits that take real time: for a terminal whose
# buffer is full, and for the old potter's longest search.
import contextlib, re, time
from terminal import DOWN, UP, running

TRUE_COLOR = {"TERM": "xterm-256color", "COLORTERM": "truecolor"}


@contextlib.contextmanager
def dusk(night):
    with running(["--night", str(night)], columns=80, rows=24, env=TRUE_COLOR) as game:
        game.read_until(f"Night {night}.")
        yield game


with dusk(1) as game:
    game.press(" qq1111")
    drawn = game.read_until("20:01")
    time.sleep(3)
    game.press(" ")
    time.sleep(5)
    drawn += game.read_until("Paused.")
    latest = max(re.findall(rb"20:\d\d", drawn))
    assert latest <= b"20:03" and b"cracked" not in drawn, f"it ran on until {latest}"
    game.press(" ")
    game.read_until("20:04")


def insist_on_swap(game):
    game.press("gs" + DOWN * 5)
    game.read_until("holding the lower chamber's copper dish")
    game.press("s" * 30)
    game.read_until("thinking", seconds=2)


with dusk(7) as game:
    insist_on_swap(game)
    game.read_until("can't see how to fill", seconds=50)

    # The arrows clear the refusal, so that it's drawn again.
    game.press(UP)
    game.read_until("> ", seconds=1)
    game.press(DOWN + "s")
    assert b"thinking" not in game.read_until("can't see how to fill", seconds=1)

with dusk(7) as game:
    insist_on_swap(game)
    game.press("s\x03")
    game.read_until("\x1b[?1049l", seconds=1)  # It leaves the full screen.
    assert game.process.wait(1) == 130
