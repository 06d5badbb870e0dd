#!/usr/bin/env python3
"""Reads the filed parts with a strict parser and Python's zlib, and accounts for every byte."""
import os
import random
import re
import subprocess
import time
import zlib
from pathlib import Path

DEMO = Path(__file__).resolve().parent.parent / "demo"
TOKEN = re.compile(rb"[ \n]*(<<|>>|\[|\]|/\w+|\d+ 0 R\b|\d+(?:\.\d+)?)")


def read_value(data, at):
    """Returns a value and where it ends. Text has no token, so a part with any is rejected."""
    match = TOKEN.match(data, at)
    token, at = match[1].decode(), match.end()
    if token in ("<<", "["):
        items = []
        while True:
            item, at = read_value(data, at)
            if item == {"<<": ">>", "[": "]"}[token]:
                return (items if token == "[" else dict(zip(items[::2], items[1::2]))), at
            items.append(item)
    return (float(token) if re.fullmatch(r"[\d.]+", token) else token), at


def read_objects(data):
    """Returns the catalog's reference, and each object's dictionary and stream by its own."""
    table_at = int(re.search(rb"startxref\n(\d+)\n%%EOF\n\Z", data[-40:])[1])
    table = re.compile(rb"xref\n0 (\d+)\n0{10} 65535 f \n((?:\d{10} 00000 n \n)*)trailer\n")
    table = table.match(data, table_at)
    trailer, at = read_value(data, table.end())
    assert data[at:] == b"\nstartxref\n%d\n%%%%EOF\n" % table_at
    positions = [int(entry[:10]) for entry in table[2].splitlines()]
    assert set(trailer) == {"/Size", "/Root"}
    assert trailer["/Size"] == int(table[1]) == len(positions) + 1

    objects, at = {}, re.match(rb"%PDF-1\.4\n%[\x80-\xff]{4}\n", data).end()
    for position, number in sorted(zip(positions, range(1, len(positions) + 1))):
        start = b"%d 0 obj\n" % number
        assert position == at and data.startswith(start, at)
        fields, at = read_value(data, at + len(start))
        stream, end = None, b"\nendobj\n"
        if data.startswith(b"\nstream\n", at):
            stream = data[at + 8 : at + 8 + int(fields.pop("/Length"))]
            at, end = at + 8 + len(stream), b"\nendstream\nendobj\n"
        assert data.startswith(end, at)
        at += len(end)
        objects[f"{number} 0 R"] = fields, stream
    assert at == table_at
    return trailer["/Root"], objects


def read_pages(data, dpi):
    """Yields each page as a PBM. Every object has to be used, and only once."""
    root, objects = read_objects(data)
    catalog, _ = objects.pop(root)
    assert catalog == {"/Type": "/Catalog", "/Pages": catalog["/Pages"]}
    tree, _ = objects.pop(catalog["/Pages"])
    assert tree == {"/Type": "/Pages", "/Count": len(tree["/Kids"]), "/Kids": tree["/Kids"]}
    for kid in tree["/Kids"]:
        page, _ = objects.pop(kid)
        _, _, across, down = page["/MediaBox"]
        assert page == {
            "/Type": "/Page",
            "/Parent": catalog["/Pages"],
            "/MediaBox": [0, 0, across, down],
            "/Contents": page["/Contents"],
            "/Resources": {"/XObject": {"/Im": page["/Resources"]["/XObject"]["/Im"]}},
        }
        fields, drawing = objects.pop(page["/Contents"])
        scale = re.fullmatch(rb"q ([\d.]+) 0 0 ([\d.]+) 0 0 cm /Im Do Q", drawing)
        assert fields == {} and (float(scale[1]), float(scale[2])) == (across, down)

        image, stream = objects.pop(page["/Resources"]["/XObject"]["/Im"])
        width, height = image.pop("/Width"), image.pop("/Height")
        assert abs(across - width * 72 / dpi) < 0.01 and abs(down - height * 72 / dpi) < 0.01
        assert image == {
            "/Type": "/XObject",
            "/Subtype": "/Image",
            "/BitsPerComponent": 1,
            "/ColorSpace": "/DeviceGray",
            "/Decode": [1, 0],
            "/Filter": "/FlateDecode",
        }
        inflater = zlib.decompressobj()
        yield b"P4\n%d %d\n" % (width, height) + inflater.decompress(stream)
        assert inflater.eof and not inflater.unused_data
    assert not objects


def file(out, scans, boxes, dpi=300, max_bytes=None):
    """Runs the program, checks its parts against pages/ and its output, and returns their sizes."""
    options = ["--pdf", "--dpi", str(dpi)] + (["--max-bytes", str(max_bytes)] if max_bytes else [])
    start = time.monotonic()
    command = [os.environ["PROGRAM"], "--boxes", boxes, "--out", out, *options, *scans]
    result = subprocess.run(command, capture_output=True, text=True)
    print(f"{out}: {time.monotonic() - start:.1f} s")
    assert result.returncode in (0, 1), result

    *names, index = sorted(os.listdir(f"{out}/filing"))
    assert names == [f"{part + 1:04}.pdf" for part in range(len(names))] and index == "index.csv"
    sizes, lines, last = [], [], 0
    for name in names:
        data, first, allowed = Path(out, "filing", name).read_bytes(), last + 1, 0
        for last, page in enumerate(read_pages(data, dpi), first):
            assert page == Path(f"{out}/pages/{last:04}.pbm").read_bytes(), last
            allowed += len(page) * 1.01 + 1000
        assert len(data) <= min(allowed, max_bytes or allowed)
        sizes.append(len(data))
        pages = f"pages {first} to {last}" if last > first else f"page {last}"
        lines.append(f"filing/{name}: {pages}")
    assert last == len(os.listdir(f"{out}/pages"))
    assert result.stdout.splitlines()[1:] == lines
    return sizes


def scan_of(name, width, height, pixels):
    Path(name).write_bytes(b"P4 %d %d\n" % (width, height) + pixels)
    return name


(size,) = file("demo", [DEMO / "scan.pbm"], DEMO / "boxes.csv")
assert size < 25_000
assert len(file("docket", [DEMO / "scan.pbm"] * 500, DEMO / "boxes.csv", max_bytes=2_000_000)) > 1

# Noise doesn't compress. The last two pages have the longest sides that a page may have, which are
# exactly 200 inches here.
rng = random.Random(1)
Path("one.csv").write_text("page,x,y,width,height,angle,code\n1,0,0,1,1,0,A\n")
for width, height in [(1, 1), (2550, 3300), (100_000, 801), (801, 100_000)]:
    noise = scan_of("noise.pbm", width, height, rng.randbytes((width + 7) // 8 * height))
    file(f"noise-{width}", [noise], "one.csv", dpi=500)

# Page numbers past 999 have no commas, and pages that are alike still have an image each.
tiny = [scan_of("tiny.pbm", 8, 1, b"\x5a")] * 1200
assert len(file("many", tiny, "one.csv", dpi=73, max_bytes=500_000)) == 2
