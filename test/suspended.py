#!/usr/bin/env python3
"""Edits a large plan while another run is suspended in the middle of saving it."""
import contextlib, glob, os, signal, time
from helpers.plans import idle_plan, read, start_afresh
from helpers.screen import Screen

EDITED = idle_plan(first_modes=[2, 2, 2, 2])


def is_saving():
    with contextlib.suppress(FileNotFoundError):
        return any(os.path.getsize(name) > 0 for name in glob.glob(".plan.json*"))


def suspend_in_save():
    for _ in range(20):  # On a busy machine, the save may be over before the signal comes.
        start_afresh()
        original = os.stat("plan.json").st_ino
        screen = Screen("plan.json")
        screen.press(b"", b"q quit")
        screen.press(b"jjj1q", b"\x1b[?1049l")
        deadline = time.monotonic() + 30
        while not is_saving() and os.stat("plan.json").st_ino == original:
            assert time.monotonic() < deadline
        os.kill(screen.child, signal.SIGSTOP)
        os.waitid(os.P_PID, screen.child, os.WSTOPPED | os.WEXITED | os.WNOWAIT)
        if is_saving():
            return screen
        os.kill(screen.child, signal.SIGKILL)
        screen.close()
    raise AssertionError("it was never caught saving")


@contextlib.contextmanager
def two_runs():
    first = suspend_in_save()
    try:
        second = Screen("plan.json")
        second.press(b"", b"q quit")
        second.press(b"jjj2222", b"Not saved: another run is busy with the file.")
        yield first, second
    finally:
        os.kill(first.child, signal.SIGKILL)
        first.close()


with two_runs() as (first, second):
    second.press(b"l?", b"closes")
    second.press(b"?", b"")
    assert second.quit() == 1 and read("unsaved-plan-1.json") == EDITED

with two_runs() as (first, second):
    second.close()
    assert read("unsaved-plan-1.json") == EDITED

with two_runs() as (first, second):
    os.kill(first.child, signal.SIGCONT)
    second.press(b"", b"overwrite")  # The new warning is drawn over the old, a word at a time.
    assert read("plan.json") == idle_plan(first_modes=[1])
    second.close()

with two_runs() as (first, second):
    os.kill(first.child, signal.SIGKILL)
    deadline = time.monotonic() + 30
    while read("plan.json") != EDITED:
        assert time.monotonic() < deadline
    assert second.quit() == 0 and os.listdir() == ["plan.json"]
