#!/usr/bin/env python3
# Saves a recipe just as the built program, $PROGRAM, is writing it back. No save may be lost.
import os
import subprocess
import time

RECIPE = "brews/ale.recipe"


def save(grain, by_rename):
    path = "brews/.new" if by_rename else RECIPE
    with open(path, "w") as file:
        file.write(f"grain: {grain}.0\ndouble: ?\ndouble = 2 * grain\nSave {grain}\n")
    if by_rename:
        os.rename(path, RECIPE)


def wait_until_balanced(grain):
    expected = f"grain: {grain}.0\ndouble: {2 * grain}\ndouble = 2 * grain\nSave {grain}\n"
    deadline = time.monotonic() + 20
    while True:
        with open(RECIPE) as file:
            text = file.read()
        if text.startswith(expected):
            return
        assert time.monotonic() < deadline, f"expected:\n{expected}but found:\n{text}"
        time.sleep(0.005)


os.mkdir("brews")
watcher = subprocess.Popen([os.environ["PROGRAM"], "brews"], stdout=subprocess.DEVNULL)
try:
    for turn in range(100):
        grain = 100 + 2 * turn
        save(grain, turn % 2 == 0)
        time.sleep(0.049 + turn * 0.0001)  # The watcher begins 50 ms after a save.
        save(grain + 1, turn % 4 < 2)
        wait_until_balanced(grain + 1)
finally:
    watcher.terminate()
    watcher.wait()
