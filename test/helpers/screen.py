"""Runs the built program on a terminal of its own."""
import contextlib, fcntl, os, pty, select, signal, struct, termios


class Screen:
    def __init__(self, *arguments):
        self.child, self.terminal = pty.fork()
        if self.child == 0:
            fcntl.ioctl(0, termios.TIOCSWINSZ, struct.pack("HHHH", 24, 80, 0, 0))
            os.execve(os.environ["PROGRAM"], ["orbit", *arguments], {**os.environ, "TERM": "xterm"})

    def read(self, awaited):
        if not select.select([self.terminal], [], [], 30)[0]:
            os.kill(self.child, signal.SIGKILL)
            raise AssertionError(f"no {awaited}")
        return os.read(self.terminal, 65536)

    def press(self, keys, expected):
        """Only what changes is drawn again, so the expected text has to be all new."""
        os.write(self.terminal, keys)
        shown = b""
        while expected not in shown:
            shown += self.read(f"{expected} in {shown[-2000:]}")

    def wait(self):
        """Returns the exit code. It reads to the end, since a full terminal holds the program up."""
        with contextlib.suppress(OSError):  # On Linux, that's how the end is reported.
            while self.read("exit"):
                pass
        return self.close()

    def quit(self):
        """Presses q and returns the exit code. The terminal stays open for the last save."""
        self.press(b"q", b"\x1b[?1049l")  # This leaves the full screen.
        return self.wait()

    def close(self):
        """Closes the terminal, as closing its window does, and returns the exit code."""
        os.close(self.terminal)
        _, status = os.waitpid(self.child, 0)
        return os.waitstatus_to_exitcode(status)
