#!/usr/bin/env python3
# Prints a set from a real browser, on A4 and on US Letter, and measures the PDF. Each page has to
# take one piece of paper, and be at full size.
import os
import re
import shutil
import subprocess
import sys
import zlib

POINTS_PER_MM = 72 / 25.4
PAPERS = {"A4": (210, 297), "letter": (215.9, 279.4)}

browser = shutil.which("chromium")
if browser is None:
    with open(os.environ["SKIP_FILE"], "w") as reason:
        reason.write("there's no chromium to print from")
    sys.exit(0)


# The browser's command line has no option for the paper, so a copy of the file names it.
def print_to_pdf(name, paper):
    with open(name, "rb") as original, open("copy.html", "wb") as copy:
        copy.write(original.read() + f"<style>@page {{ size: {paper} }}</style>".encode())
    options = ["--headless", "--no-sandbox", "--user-data-dir=profile", "--print-to-pdf=out.pdf"]
    subprocess.run([browser, *options, "copy.html"], check=True, capture_output=True, timeout=120)
    with open("out.pdf", "rb") as pdf:
        return pdf.read()


# Gives each piece of paper's size in millimeters, and the commands that draw on it.
def pieces_of_paper(pdf):
    pattern = rb"/Type /Page\n.*?/MediaBox \[0 0 (\S+) (\S+)\].*?/Contents (\d+) 0 R"
    for width, height, number in re.findall(pattern, pdf, re.S):
        start = pdf.index(b"stream\n", pdf.index(b"\n%s 0 obj" % number)) + len(b"stream\n")
        commands = zlib.decompressobj().decompress(pdf[start:]).decode("latin-1")
        yield (float(width) / POINTS_PER_MM, float(height) / POINTS_PER_MM), commands


# Gives the left, bottom, right and top of each page's white backdrop, in millimeters.
def backdrops(commands):
    stack = [(1.0, 1.0, 0.0, 0.0)]
    for line in commands.splitlines():
        across, up, x, y = stack[-1]
        if line == "q":
            stack.append(stack[-1])
        elif line == "Q":
            stack.pop()
        elif line.endswith(" cm"):
            a, _, _, d, e, f = map(float, line.split()[:6])
            stack[-1] = (across * a, up * d, x + across * e, y + up * f)
        elif size := re.fullmatch(r"0 0 (2[01]\d[\d.]*) (27\d[\d.]*) re", line):
            edges = (x, y + up * float(size[2]), x + across * float(size[1]), y)
            yield [edge / POINTS_PER_MM for edge in edges]


def is_near(found, wanted):
    return all(abs(a - b) < 0.3 for a, b in zip(found, wanted))


counts = ["--easy", "2", "--medium", "18", "--hard", "1"]
subprocess.run([os.environ["PROGRAM"], *counts, "--seed", "455", "--out", "."], check=True)
for file, page_count in [("sheets", 21), ("keys", 23)]:
    for paper, paper_size in PAPERS.items():
        pdf = print_to_pdf(f"set-455-2-18-1-{file}.html", paper)
        assert pdf.count(b"/Type /Page\n") == page_count, (file, paper, "pages spill or are lost")
        pieces = list(pieces_of_paper(pdf))
        assert len(pieces) == page_count, (file, paper, len(pieces))
        for size, commands in pieces:
            [edges] = backdrops(commands)
            assert is_near(size, paper_size), (file, paper, size)
            assert is_near(edges, (0, size[1] - 279, 210, size[1])), (file, paper, edges)
