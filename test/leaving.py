#!/usr/bin/env python3
"""Interrupts the program while it's leaving, and so saving or copying a large plan."""
import os, signal, time
from helpers.plans import idle_plan, read, start_afresh, write
from helpers.screen import Screen


def press_ctrl_c(screen):
    screen.press(b"\x03", b"")
    return screen.wait()


def terminate(screen):
    os.kill(screen.child, signal.SIGTERM)
    return screen.wait()


def open_large_plan():
    start_afresh()
    screen = Screen("plan.json")
    screen.press(b"", b"q quit")
    return screen


def edit_replaced_plan():
    screen = open_large_plan()
    write("plan.json", idle_plan(first_modes=[1]))
    screen.press(b"0000", b"Press w to overwrite it.")
    return screen


def assert_copied():
    assert sorted(os.listdir()) == ["plan.json", "unsaved-plan-1.json"], os.listdir()
    assert read("unsaved-plan-1.json") == idle_plan(dark_slots=4)
    assert read("plan.json") == idle_plan(first_modes=[1])


for key, interrupt in [(b"\x03", press_ctrl_c), (b"q", terminate), (b"q", Screen.close)]:
    for delay in (0.002, 0.02, 0.1):
        screen = edit_replaced_plan()
        screen.press(key, b"")
        time.sleep(delay)
        assert interrupt(screen) != 0
        assert_copied()

for interrupt in (press_ctrl_c, terminate, Screen.close):
    for delay in (0.002, 0.02):
        screen = open_large_plan()
        screen.press(b"0q", b"\x1b")  # Any answer shows that the keys have been read.
        time.sleep(delay)
        interrupt(screen)
        assert os.listdir() == ["plan.json"], os.listdir()
        assert read("plan.json") == idle_plan(dark_slots=1)
