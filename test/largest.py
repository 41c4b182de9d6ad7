#!/usr/bin/env python3
"""Prints the steps for a model that fills the whole space, with a good box and with the worst one."""
import json
import os
import subprocess

LAYERS = [["R" * 24] * 16] * 16


def summary(box):
    with open("largest.json", "w") as file:
        json.dump({"box": box, "layers": LAYERS}, file)
    command = [os.environ["PROGRAM"], "largest.json", "--steps"]
    steps = subprocess.run(command, capture_output=True, encoding="utf-8", check=True, timeout=30).stdout
    assert "STEP 16 OF 16" in steps
    return steps.splitlines()[1]


good = summary({"red 1x1": 500, "red 1x2": 500, "red 2x2": 500, "red 2x4": 900})
assert good.endswith("and it holds together!"), good

# Single studs can only make towers, and one of those counts as the sculpture.
towers = summary({"red 1x1": 9999})
assert towers == "6,144 blocks, 6,128 would fall off", towers
