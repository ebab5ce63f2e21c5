#!/usr/bin/env python3
"""Checks that the work of a call grows with the items, and not with the answers on record.

Nearly every pair has been answered, so 4 times the items is 16 times the answers. `stet eval`
counts the work, so the result doesn't depend on the machine's speed.
"""
import re
import subprocess
import sys

SETUP = "n = each(40, 160); var r = compared(n, n - 2); r.add(-1)"

# How many times the work each call may take. One that's linear in the items takes 4.
LIMITS = {
    "r.add(-2)": 6,
    "r.answer(-1, :beats, 0)": 6,  # It's new.
    "r.answer(0, :beats, n - 1)": 6,  # It follows from others.
    "r.answer(1, :beats, n - 1)": 6,  # It was given before.
    "r.answer(n - 1, :beats, 0) catch :contradicts(_) {}": 6,
    "r.answer(n / 2, :ties, 1) catch :contradicts(_) {}": 6,
    "r.remove(1); r.put_back(1)": 6,
    "r.ask(); r.open_questions()": 6,
    "r.order(); r.pending(); r.is_complete()": 6,
    "r.has(1); r.verdict(0, 1); r.ranks(1); r.bounds(1)": 6,
    "r.in_running(); r.winners()": 6,
    # These have to handle every answer, or every pair.
    "r.set_places(3)": 16 * 2,
    "r.snapshot()": 16 * 2,
    "r.correct(1, :beats, 0)": 16 * 2,
    "r.retract(0, 1)": 16 * 2,
    "Ranking.restore(r.snapshot())": 16 * 6,
}


def is_too_slow(setup):
    lines = setup + "; ()\n" + "".join(f"  {call}; ()\n" for call in LIMITS)
    command = ["stet", "eval", "tests/scale.tests", "--cost"]
    output = subprocess.run(command, input=lines, text=True, stdout=subprocess.PIPE, check=True).stdout

    # A line's count includes the setup's.
    counts = [int(count) for count in re.findall(r"(\d+) units of work", output)]
    if len(counts) != 2 * (1 + len(LIMITS)) or "PANIC" in output or "fails" in output:
        sys.exit(f"not every call ran:\n{output}")

    result = False
    for (call, limit), small, large in zip(LIMITS.items(), counts[2::2], counts[3::2]):
        growth = (large - counts[1]) / (small - counts[0])
        if growth > limit:
            print(f"After {setup}, {call} took {growth:.1f} times the work, and its limit is {limit}")
            result = True

    return result


sys.exit(any([is_too_slow(SETUP), is_too_slow(SETUP + "; r.set_places(n / 2)")]))
