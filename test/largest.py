#!/usr/bin/env python3
"""Prints the steps for a model that fills the whole space, with a good box and with the worst one,
and then with half of it built."""
import json
import os
import subprocess

LAYERS = [["R" * 24] * 16] * 16


def summary(box, **marks):
    with open("largest.json", "w") as file:
        json.dump({"box": box, "layers": LAYERS, **marks}, file)
    command = [os.environ["PROGRAM"], "largest.json", "--steps"]
    steps = subprocess.run(command, capture_output=True, encoding="utf-8", check=True, timeout=30).stdout
    assert "STEP 16 OF 16" in steps
    return steps.splitlines()[1]


good = summary({"red 1x1": 500, "red 1x2": 500, "red 2x2": 500, "red 2x4": 900})
assert good.endswith("and it holds together!"), good

# Single studs can only make towers, and one of those counts as the sculpture.
towers = summary({"red 1x1": 9999})
assert towers == "6,144 blocks, 6,128 would fall off", towers

# With the box as it was at the marking, the marked plan is read back. With another, the rest is
# planned again.
studs = [f"red 1x1 {row}{column}" for row in "ABCDEFGHIJKLMNOP" for column in range(1, 25)]
marked_plan = {"box": {"red 1x1": 9999}, "layers": LAYERS, "unbuilt_blocks": [studs] * 8}
for count in [9999, 6144]:
    half = summary({"red 1x1": count}, built={"blocks": [studs] * 8, "marked_plan": marked_plan})
    assert half == towers, half
