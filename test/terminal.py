# Runs the built program, PROGRAM, on a terminal of its own, for the scripts beside this file.
import contextlib, fcntl, os, pty, select, struct, subprocess, termios, time

UP, DOWN = "\x1b[A", "\x1b[B"


class Game:
    def __init__(self, process, terminal):
        self.process, self.terminal = process, terminal

    def press(self, keys):
        os.write(self.terminal, keys.encode())

    def read_until(self, text, seconds=20):
        """Returns all that was drawn by the time that the text was."""
        drawn, deadline = b"", time.monotonic() + seconds
        while text.encode() not in drawn:
            assert time.monotonic() < deadline, f"it didn't show {text}"
            if select.select([self.terminal], [], [], 0.1)[0]:
                drawn += os.read(self.terminal, 65536)
        return drawn


@contextlib.contextmanager
def running(arguments, columns, rows, env=None):
    """Starts the game, and kills it when the block ends."""
    terminal, its_end = pty.openpty()
    fcntl.ioctl(its_end, termios.TIOCSWINSZ, struct.pack("4H", rows, columns, 0, 0))
    process = subprocess.Popen(
        [os.environ["PROGRAM"], *arguments],
        stdin=its_end,
        stdout=its_end,
        start_new_session=True,
        env=env,
    )
    try:
        yield Game(process, terminal)
    finally:
        process.kill()
        process.wait()
