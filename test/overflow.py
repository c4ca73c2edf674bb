#!/usr/bin/env python3
# Saves a recipe while the kernel is dropping the file events of the built program, $PROGRAM.
import os
import signal
import subprocess
import time
from pathlib import Path

recipe = Path("brews/ale.recipe")


def save(grain):
    recipe.write_text(f"grain: {grain}\ndouble: ?\ndouble = 2 * grain\n")


def wait_until_balanced(grain):
    deadline = time.monotonic() + 20
    while f"double: {2 * grain}\n" not in recipe.read_text():
        assert time.monotonic() < deadline, f"it wasn't balanced:\n{recipe.read_text()}"
        time.sleep(0.01)


os.mkdir("brews")
save(100)
watcher = subprocess.Popen([os.environ["PROGRAM"], "brews"], stdout=subprocess.DEVNULL)
try:
    wait_until_balanced(100)
    time.sleep(0.5)  # The watcher looks once more after its own write.
    watcher.send_signal(signal.SIGSTOP)
    os.waitpid(watcher.pid, os.WUNTRACED)

    # The kernel merges an event with the one before it if they're alike, so two files take turns.
    for turn in range(int(Path("/proc/sys/fs/inotify/max_queued_events").read_text()) + 1):
        Path(f"brews/{turn % 2}.txt").touch()
    save(200)
    watcher.send_signal(signal.SIGCONT)
    wait_until_balanced(200)
finally:
    watcher.kill()
    watcher.wait()
