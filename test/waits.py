#!/usr/bin/env python3
# Runs the built program, PROGRAM, through the two waits that take real time: for a terminal whose
# buffer is full, and for the old potter's longest search.
import contextlib, fcntl, os, pty, re, select, struct, subprocess, termios, time


def read_until(terminal, text, seconds=20):
    drawn, deadline = b"", time.monotonic() + seconds
    while text not in drawn:
        assert time.monotonic() < deadline, f"it didn't show {text}"
        if select.select([terminal], [], [], 0.1)[0]:
            drawn += os.read(terminal, 65536)
    return drawn


@contextlib.contextmanager
def dusk(night):
    terminal, its_end = pty.openpty()
    fcntl.ioctl(its_end, termios.TIOCSWINSZ, struct.pack("4H", 24, 80, 0, 0))
    game = subprocess.Popen(
        [os.environ["PROGRAM"], "--night", str(night)],
        stdin=its_end,
        stdout=its_end,
        start_new_session=True,
        env={"TERM": "xterm-256color", "COLORTERM": "truecolor"},
    )
    try:
        read_until(terminal, b"Night at the Kiln")
        yield game, terminal
    finally:
        game.kill()
        game.wait()


with dusk(1) as (game, terminal):
    os.write(terminal, b" qq1111")
    drawn = read_until(terminal, b"20:01")
    time.sleep(3)
    os.write(terminal, b" ")
    time.sleep(5)
    drawn += read_until(terminal, b"Paused.")
    latest = max(re.findall(rb"20:\d\d", drawn))
    assert latest <= b"20:03" and b"cracked" not in drawn, f"it ran on until {latest}"
    os.write(terminal, b" ")
    read_until(terminal, b"20:04")


def insist_on_swap(terminal):
    os.write(terminal, b"gs" + b"\x1b[B" * 5)
    read_until(terminal, b"holding the lower chamber's copper dish")
    os.write(terminal, b"s" * 30)
    read_until(terminal, b"thinking", seconds=2)


with dusk(7) as (game, terminal):
    insist_on_swap(terminal)
    read_until(terminal, b"can't see how to fill", seconds=50)

    # The arrows clear the refusal, so that it's drawn again.
    os.write(terminal, b"\x1b[A")
    read_until(terminal, b"> ", seconds=1)
    os.write(terminal, b"\x1b[Bs")
    assert b"thinking" not in read_until(terminal, b"can't see how to fill", seconds=1)

with dusk(7) as (game, terminal):
    insist_on_swap(terminal)
    os.write(terminal, b"s\x03")
    read_until(terminal, b"\x1b[?1049l", seconds=1)  # It leaves the full screen.
    assert game.wait(1) == 130
