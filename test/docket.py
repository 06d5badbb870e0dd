#!/usr/bin/env python3
"""Burns the demo's boxes into a long docket, and checks the pages against blackouts.csv alone."""
import csv
import math
import os
import subprocess
import time
from pathlib import Path

DEMO = Path(__file__).resolve().parent.parent / "demo"
PAGES = 300


def read_ink(path):
    _, size, pixels = Path(path).read_bytes().split(b"\n", 2)
    stride = (int(size.split()[0]) + 7) // 8
    return {
        (at % stride * 8 + bit, at // stride)
        for at, byte in enumerate(pixels)
        if byte
        for bit in range(8)
        if byte & (0x80 >> bit)
    }


def covers(bar, pixel):
    angle = math.radians(float(bar["angle"]))
    dx, dy = pixel[0] + 0.5 - int(bar["x"]), pixel[1] + 0.5 - int(bar["y"])
    along = dx * math.cos(angle) + dy * math.sin(angle)
    down = dy * math.cos(angle) - dx * math.sin(angle)
    slack = 0.001  # The program rounds an angle's sine and cosine.
    return (
        int(bar["left"]) - slack <= along < int(bar["right"]) + slack
        and int(bar["top"]) - slack <= down < int(bar["bottom"]) + slack
    )


def redact(boxes, scan, out, *options):
    command = [os.environ["PROGRAM"], "--boxes", boxes, "--out", out, *options, scan]
    result = subprocess.run(command, capture_output=True, text=True)
    assert result.returncode == 1, result
    with open(f"{out}/blackouts.csv", encoding="utf-8") as table:
        return result.stdout, list(csv.DictReader(table))


scan = read_ink(DEMO / "scan.pbm")
for out, step in [("plain", 1), ("rounded", 150)]:
    summary, bars = redact(DEMO / "boxes.csv", DEMO / "scan.pbm", out, "--round", str(step))
    assert summary == "1 page, 6 blackouts, 1 to check\n"
    assert all((int(bar["right"]) - int(bar["left"])) % step == 0 for bar in bars)
    for pixel in scan ^ read_ink(f"{out}/pages/0001.pbm"):
        assert any(covers(bar, pixel) for bar in bars), pixel

    # The first box clips the tops and tails of a name. Nothing of it may be left around the bar.
    name = {"x": 363, "y": 129, "angle": 1.5, "left": -8, "top": -20, "right": 383, "bottom": 38}
    assert all(covers(bars[0], pixel) for pixel in scan if covers(name, pixel))

# In real type, --dots takes in the comma after the name and the hyphen after the account's digits.
_, plain = redact(DEMO / "boxes.csv", DEMO / "scan.pbm", "undotted")
summary, dotted = redact(DEMO / "boxes.csv", DEMO / "scan.pbm", "dotted", "--dots")
assert summary == "1 page, 6 blackouts, 1 to check\n"
plain[0]["right"], plain[3]["right"] = "393", "272"
assert dotted == plain

# Each page of a long scan comes out just as it does alone.
heading, *rows = (DEMO / "boxes.csv").read_text(encoding="utf-8").splitlines()
rows = [f"{page},{row.split(',', 1)[1]}" for row in rows for page in range(1, PAGES + 1)]
Path("docket.csv").write_text("\n".join([heading, *rows]), encoding="utf-8")
Path("docket.pbm").write_bytes((DEMO / "scan.pbm").read_bytes() * PAGES)
start = time.monotonic()
summary, _ = redact("docket.csv", "docket.pbm", "docket")
print(f"{summary.strip()} in {time.monotonic() - start:.1f} s")
assert summary == "300 pages, 1,800 blackouts, 300 to check\n"
expected = Path("plain/pages/0001.pbm").read_bytes()
for page in range(1, PAGES + 1):
    assert Path(f"docket/pages/{page:04}.pbm").read_bytes() == expected, page

# The longest sides that a page may have, with a box from end to end.
for width, height in [(100_000, 800), (800, 100_000)]:
    Path("long.pbm").write_bytes(b"P4 %d %d\n" % (width, height) + b"\xff" * (width // 8 * height))
    Path("long.csv").write_text(f"{heading}\n1,0,0,{width},{height},0,B6\n")
    _, (bar,) = redact("long.csv", "long.pbm", f"long-{width}")
    assert [int(bar[edge]) for edge in ["left", "top", "right", "bottom"]] == [0, 0, width, height]

    # The page's only ink is a dot in each of two far corners, and both are just in reach.
    pixels = b"\x80" + bytes(width // 8 * height - 2) + b"\x01"
    Path("long.pbm").write_bytes(b"P4 %d %d\n" % (width, height) + pixels)
    Path("long.csv").write_text(f"{heading}\n1,8,8,{width - 16},{height - 16},0,B6\n")
    _, (bar,) = redact("long.csv", "long.pbm", f"long-dots-{width}", "--dots")
    edges = [int(bar[edge]) for edge in ["left", "top", "right", "bottom"]]
    assert edges == [-8, -8, width - 8, height - 8] and bar["notes"] == "no_ink over_ink"
