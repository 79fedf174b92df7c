#!/usr/bin/env python3
"""The sheets take seconds, even where many faults are in doubt at once."""
import json
import os
import random
import resource
import subprocess

# Processor time, so that a busy machine doesn't count. No site needs much over a quarter of it.
MOST_SECONDS = 30


def any_site(seed, length, layers, faults, shift, tilt, slip):
    """Faults strike in any direction. The last three numbers are uncertainties."""
    draw = random.Random(seed)

    def plane(chainage, dip, dip_direction):
        return {"chainage": chainage, "dip": dip, "dip_direction": dip_direction % 360,
                "uncertainty": shift, "angle_uncertainty": tilt}

    def layer(number):
        chainage = (number + 0.5) * length / layers
        return {"rock": f"Rock {number % 11}",
                "base": plane(chainage, draw.uniform(35, 50), draw.uniform(-20, 20))}

    def fault(number):
        return {"name": f"F{number}",
                "plane": plane(draw.uniform(0, length), draw.uniform(50, 88), draw.uniform(0, 360)),
                "slip": {"distance": draw.uniform(5, 60), "rake": draw.uniform(-180, 180),
                         "uncertainty": slip},
                "zone": {"rock": "Rock 11", "width": 4, "uncertainty": 2}}

    return {
        "name": "Faulted ground",
        "profile": {"shape": "circle", "diameter": 10},
        "route": {"start": {"east": 2_692_000, "north": 1_188_000, "elevation": 460, "azimuth": 180},
                  "legs": [{"kind": "straight", "length": length, "grade": 0.5}]},
        "support_classes": [{"name": f"SK{demand}", "demand": demand} for demand in range(5)],
        "rocks": [{"name": f"Rock {n}", "support_class": f"SK{n % 5}"} for n in range(12)],
        "layers": [layer(number) for number in range(layers)] + [{"rock": "Rock 0"}],
        "faults": [fault(number) for number in range(faults)],
    }


def check_time(**shape):
    with open("site.json", "w") as file:
        json.dump(any_site(**shape), file)
    run = subprocess.run(
        [os.environ["PROGRAM"], "sheets", "site.json"], capture_output=True, text=True,
        preexec_fn=lambda: resource.setrlimit(resource.RLIMIT_CPU, (MOST_SECONDS, MOST_SECONDS)))
    assert run.returncode >= 0, f"stopped after {MOST_SECONDS} s: {shape}"
    assert run.returncode == 0, run.stderr
    assert "either side" in run.stderr and run.stdout.rstrip().endswith("</html>")


check_time(seed=4, length=10_000, layers=30, faults=30, shift=20, tilt=5, slip=5)

# Each kind of uncertainty can put a swarm of faults in doubt, for every point and every meter.
for seed, (shift, tilt, slip) in enumerate([(40, 0, 0), (0, 15, 0), (1, 0, 30), (20, 10, 5)]):
    check_time(seed=seed, length=250, layers=10, faults=20, shift=shift, tilt=tilt, slip=slip)
