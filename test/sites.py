"""What the scripts share: the frame of a large site, and a timed run of its sheets."""
import json
import os
import resource
import subprocess

DEMAND = {f"Rock {number}": number % 5 for number in range(12)}

ORIGIN = {"east": 0, "north": 0, "elevation": 0, "azimuth": 0}
ON_NATIONAL_GRID = {"east": 2_692_000, "north": 1_188_000, "elevation": 460, "azimuth": 180}


def describe(name, diameter, start, legs, layers, faults, log=()):
    """A round tunnel through the rocks in DEMAND. "Rock 0" lies under the given layers."""
    return {
        "name": name,
        "profile": {"shape": "circle", "diameter": diameter},
        "route": {"start": start, "legs": legs},
        "support_classes": [{"name": f"SK{demand}", "demand": demand} for demand in range(5)],
        "rocks": [{"name": rock, "support_class": f"SK{demand}"} for rock, demand in DEMAND.items()],
        "layers": layers + [{"rock": "Rock 0"}],
        "faults": faults,
        "log": list(log),
    }


def sheets_within(seconds, label, site, options=()):
    """Returns the finished run. The seconds are processor time, so a busy machine doesn't count."""
    with open("site.json", "w") as file:
        json.dump(site, file)
    run = subprocess.run(
        [os.environ["PROGRAM"], "sheets", "site.json", *options], capture_output=True, text=True,
        preexec_fn=lambda: resource.setrlimit(resource.RLIMIT_CPU, (seconds, seconds)))
    assert run.returncode >= 0, f"stopped after {seconds} s: {label}"
    assert run.returncode == 0, run.stderr
    return run
