#!/usr/bin/env python3
"""With no time limit, a long search says once, after five seconds, that it's still going."""
import os
import select
import subprocess
import time

from exports import overlapping_groups, ring_of_conflicts

# The first is slow to find its removals, and the second its additions.
for export, options in [(ring_of_conflicts(60), []), (overlapping_groups(300), ["--give-back-all"])]:
    with open("export.json", "w") as file:
        file.write(export.to_json())
    started = time.monotonic()
    search = subprocess.Popen([os.environ["PROGRAM"], *options, "export.json", "ann", "pay"],
                              stdout=subprocess.PIPE, stderr=subprocess.PIPE, text=True)
    try:
        assert select.select([search.stderr], [], [], 7)[0], "it's silent after 7 seconds"
        assert time.monotonic() - started >= 5, "it spoke before 5 seconds had passed"
        time.sleep(1)
        assert search.poll() is None, "it gave up"
    finally:
        search.kill()
    assert search.communicate() == (
        "", "revplan: still searching; --time-limit SECONDS gives a safe plan sooner\n")
