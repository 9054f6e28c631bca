#!/usr/bin/env python3
# Dozes through a season in the built program, PROGRAM, and kills it as soon as each dawn is drawn.
# Then it asks for a swap that takes the longest search there is.
import fcntl, os, pty, select, struct, subprocess, tempfile, termios, time


def wait_for(terminal, text, seconds):
    drawn, deadline = b"", time.monotonic() + seconds
    while text.encode() not in drawn:
        assert time.monotonic() < deadline, f"it didn't show {text}"
        if select.select([terminal], [], [], 1)[0]:
            drawn += os.read(terminal, 65536)


def sit(arguments, steps, seconds=20):
    terminal, its_end = pty.openpty()
    fcntl.ioctl(its_end, termios.TIOCSWINSZ, struct.pack("4H", 22, 78, 0, 0))
    game = subprocess.Popen(
        [os.environ["PROGRAM"], *arguments], stdin=its_end, stdout=its_end, start_new_session=True
    )
    try:
        for typed, text in steps:
            os.write(terminal, typed.encode())
            wait_for(terminal, text, seconds)
    finally:
        game.kill()
        game.wait()


with tempfile.TemporaryDirectory() as folder:
    season = ["--season", f"{folder}/season"]
    sit(season + ["--night", "998"], [("", "Night 998, the first of five")])
    for wood in [122, 137, 141, 137, 141]:
        sit(season, [("", f"You have {wood} splits"), (" \ry", "Dawn.")])
    sit(season, [("", "0 of 25 orders, and 0 of 15 colors")])

hard_swap = "gs" + "\x1b[B" * 5 + "s"
sit(["--night", "7"], [("", "Night 7."), (hard_swap, "can't see how to fill")], seconds=50)
