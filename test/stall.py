#!/usr/bin/env python3
# Stops reading the built program, PROGRAM, for eight seconds, so that a real terminal's buffer
# fills, and pauses the game meanwhile.
import fcntl, os, pty, re, select, struct, subprocess, termios, time


def read_until(terminal, text):
    drawn, deadline = b"", time.monotonic() + 20
    while text not in drawn:
        assert time.monotonic() < deadline, f"it didn't show {text}"
        if select.select([terminal], [], [], 1)[0]:
            drawn += os.read(terminal, 65536)
    return drawn


terminal, its_end = pty.openpty()
fcntl.ioctl(its_end, termios.TIOCSWINSZ, struct.pack("4H", 24, 80, 0, 0))
game = subprocess.Popen(
    [os.environ["PROGRAM"], "--night", "1"],
    stdin=its_end,
    stdout=its_end,
    start_new_session=True,
    env={"TERM": "xterm-256color", "COLORTERM": "truecolor"},
)
try:
    read_until(terminal, b"Night 1.")
    os.write(terminal, b" qq1111")
    drawn = read_until(terminal, b"20:01")
    time.sleep(3)
    os.write(terminal, b" ")
    time.sleep(5)
    drawn += read_until(terminal, b"Paused.")
    latest = max(re.findall(rb"20:\d\d", drawn))
    assert latest <= b"20:03" and b"cracked" not in drawn, f"it ran on until {latest}"
    os.write(terminal, b" ")
    read_until(terminal, b"20:04")
finally:
    game.kill()
    game.wait()
