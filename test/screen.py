"""Runs the built program on a terminal of its own, for the scripts in this folder."""
import fcntl, os, pty, select, signal, struct, termios


class Screen:
    def __init__(self, *arguments):
        self.child, self.terminal = pty.fork()
        if self.child == 0:
            fcntl.ioctl(0, termios.TIOCSWINSZ, struct.pack("HHHH", 24, 80, 0, 0))
            os.execve(os.environ["PROGRAM"], ["orbit", *arguments], {**os.environ, "TERM": "xterm"})

    def press(self, keys, expected):
        os.write(self.terminal, keys)
        shown = b""
        while expected not in shown:
            if not select.select([self.terminal], [], [], 30)[0]:
                os.kill(self.child, signal.SIGKILL)
                raise AssertionError(f"no {expected} in {shown[-2000:]}")
            shown += os.read(self.terminal, 65536)

    def close(self):
        """Closes the terminal, as closing its window does, and waits for the program to end."""
        os.close(self.terminal)
        os.waitpid(self.child, 0)
