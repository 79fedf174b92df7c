#!/usr/bin/env python3
"""Runs the built program on a 57 km tunnel with 150 layers and 60 faults, and checks the
spec's three rules on the page that it writes."""
import json
import os
import subprocess
from xml.etree import ElementTree

from sites import DEMAND, ON_NATIONAL_GRID, describe

LENGTH = 57_000
SVG = "{http://www.w3.org/2000/svg}"


def plane(chainage, dip, dip_direction):
    return {"chainage": chainage, "dip": dip, "dip_direction": dip_direction,
            "uncertainty": 15, "angle_uncertainty": 1}


def leg(number):
    if number % 2 == 0:
        return {"kind": "straight", "length": 1000, "grade": 0.4}
    return {"kind": "arc", "length": 1000, "radius": 5000,
            "turn": "left" if number % 4 == 1 else "right"}


site = describe(
    "Base tunnel", diameter=9.5, start=ON_NATIONAL_GRID,
    legs=[leg(number) for number in range(LENGTH // 1000)],
    layers=[{"rock": f"Rock {n % 12}", "base": plane(200 + 375 * n, 60 + n % 20, 10)}
            for n in range(149)],
    faults=[{"name": f"F{n}", "plane": plane(513.5 + 940 * n, 70 + n % 15, 160 + n % 30),
             "slip": {"distance": 40, "rake": 90 - 180 * (n % 2), "uncertainty": 2},
             "zone": {"rock": "Rock 4", "width": 6, "uncertainty": 3}} for n in range(60)])
with open("site.json", "w") as file:
    json.dump(site, file)
subprocess.run([os.environ["PROGRAM"], "sheets", "site.json", "--out", "sheets.html"], check=True)

with open("sheets.html", encoding="utf-8") as file:
    page = ElementTree.fromstring(file.read().removeprefix("<!doctype html>"))

by_meter = []
for line in page.find(".//tbody"):
    start, end, _, support, expected, possible = (cell.text for cell in line)
    rocks = expected.split("; ") + (possible.split("; ") if possible else [])
    assert len(by_meter) == int(start) < int(end), f"a gap or an overlap at {start}"
    assert support == f"SK{max(DEMAND[rock] for rock in rocks)}", f"the wrong class at {start}"
    by_meter += [(f"Support {support}", rocks)] * (int(end) - int(start))
assert len(by_meter) == LENGTH

faces = page.find(".//div[@class='faces']")
assert len(faces) == len(page.find(".//tbody")) > 500
for face in faces:
    title, _, support, *texts = (text.text for text in face.iter(SVG + "text"))
    rocks = [text.split(". ")[1] for text in texts if ". Rock" in text]
    assert (support, rocks) == by_meter[int(title.split()[2])], f"{title} isn't as in the table"
