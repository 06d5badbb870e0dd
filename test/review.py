#!/usr/bin/env python3
"""Reads the review sheet and its pictures with Python's own parsers."""
import csv
import os
import struct
import subprocess
import zlib
from html.parser import HTMLParser
from pathlib import Path


def read_png(path):
    data = Path(path).read_bytes()
    assert data[:8] == b"\x89PNG\r\n\x1a\n"
    chunks, at = {}, 8
    while at < len(data):
        (size,) = struct.unpack_from(">I", data, at)
        body = data[at + 4 : at + 8 + size]
        assert struct.unpack_from(">I", data, at + 8 + size) == (zlib.crc32(body),)
        chunks[body[:4]] = body[4:]
        at += 12 + size
    assert list(chunks) == [b"IHDR", b"PLTE", b"IDAT", b"IEND"]
    assert chunks[b"PLTE"] == b"\xff\xff\xff\0\0\0"
    width, height, *kind = struct.unpack(">IIBBBBB", chunks[b"IHDR"])
    assert kind == [1, 3, 0, 0, 0]
    rows, stride = zlib.decompress(chunks[b"IDAT"]), (width + 7) // 8 + 1
    assert len(rows) == stride * height and not any(rows[::stride])
    pixels = b"".join(rows[y * stride + 1 : (y + 1) * stride] for y in range(height))
    return b"P4\n%d %d\n" % (width, height) + pixels


class Sheet(HTMLParser):
    def __init__(self, path):
        super().__init__()
        self.tags, self.texts = {}, []
        self.feed(Path(path).read_text(encoding="utf-8"))

    def handle_starttag(self, tag, attributes):
        self.tags.setdefault(tag, []).append(dict(attributes))

    def handle_data(self, text):
        self.texts.append(text.strip())


# The rows have every byte, and runs of every length that DEFLATE has a code for.
rows = [(bytes([length % 256]) * length).ljust(400, b"\x55") for length in range(400)]
Path("scan.pbm").write_bytes(b"P4 3200 400\n" + b"".join(rows) + b"P1 1 1 0")
Path("boxes.csv").write_text("page,x,y,width,height,angle,code\n1,2900,20,200,40,2,<b>&\n")
command = [os.environ["PROGRAM"], "-b", "boxes.csv", "-o", "out", "scan.pbm"]
assert subprocess.run(command).returncode == 1  # The box is on stripes, which count as shading.

# The picture is of the burned page, and not of the scan.
assert read_png("out/review/0001.png") == Path("out/pages/0001.pbm").read_bytes()
assert os.listdir("out/review") == ["0001.png"]

sheet = Sheet("out/review.html")
assert "<b>&" in sheet.texts and "b" not in sheet.tags
assert "Pages with no blackouts: 2" in sheet.texts
assert [image["src"] for image in sheet.tags["img"]] == ["review/0001.png"]
assert sheet.tags["g"] == [{"transform": "translate(2900 20) rotate(2.000000)"}]

# The sheet outlines the bar that the table reports, and then the box.
(row,) = csv.DictReader(Path("out/blackouts.csv").read_text().splitlines())
left, top, right, bottom = (int(row[edge]) for edge in ["left", "top", "right", "bottom"])
outlines = [[int(rect[key]) for key in ["x", "y", "width", "height"]] for rect in sheet.tags["rect"]]
assert outlines == [[left, top, right - left, bottom - top], [0, 0, 200, 40]]
