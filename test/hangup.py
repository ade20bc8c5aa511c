#!/usr/bin/env python3
"""Closes the terminal while the plan can't be saved, so that nothing can be printed either."""
import fcntl, json, os, pty, select, signal, struct, termios

child, terminal = pty.fork()
if child == 0:
    fcntl.ioctl(0, termios.TIOCSWINSZ, struct.pack("HHHH", 24, 80, 0, 0))
    os.execve(os.environ["PROGRAM"], ["orbit", "plan.json"], {**os.environ, "TERM": "xterm"})


def press(keys, expected):
    os.write(terminal, keys)
    shown = b""
    while expected not in shown:
        assert select.select([terminal], [], [], 30)[0], f"no {expected} in {shown[-2000:]}"
        shown += os.read(terminal, 65536)


try:
    press(b"", b"Repeatable.")
    with open("plan.json") as file:
        plan = json.load(file)
    with open("plan.json", "w") as file:
        file.write("someone else's")
    press(b"jjj2", b"Press w")
except BaseException:
    os.kill(child, signal.SIGKILL)
    raise

os.close(terminal)
os.waitpid(child, 0)

with open("plan.json") as file:
    assert file.read() == "someone else's"

plan["equipment"][1]["schedule"][0] = 2
with open("unsaved-plan-1.json") as file:
    assert json.load(file) == plan
