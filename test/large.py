#!/usr/bin/env python3
"""Runs a large survey through the built program, and reads its plot with a real XML parser."""
import collections, os, random, re, subprocess, sys
import xml.etree.ElementTree as xml

COUNT = int(sys.argv[1]) if len(sys.argv) > 1 else 100_000
SVG = "{http://www.w3.org/2000/svg}"


def reading(row):
    """Half are near vertical and dip both ways, a third dip southeast, and the rest are strays."""
    if row % 6 < 3:
        return random.gauss(15, 6) + random.choice([0, 180]), 90 - abs(random.gauss(0, 6))
    if row % 6 < 5:
        return random.gauss(60, 8), min(90, random.gauss(45, 6))
    return random.uniform(0, 360), 90 - random.triangular(0, 90, 0)


def run(*options):
    command = [os.environ["PROGRAM"], "large.csv", *options]
    return subprocess.run(command, check=True, capture_output=True, encoding="utf-8").stdout


random.seed(1)
names = [f"<{row}&>" for row in range(COUNT)]
with open("large.csv", "w") as survey:
    survey.write("name,strike,dip\n")
    for row, name in enumerate(names):
        strike, dip = reading(row)
        survey.write(f"{name},{strike % 360:.1f},{dip:.1f}\n")


def listed_in(report):
    listed = []
    for line in report.splitlines():
        if heading := re.match(r"F\d+|Scattered", line):
            group = heading[0].replace("Scattered", "scattered")
        elif line.startswith("  <"):
            listed.append((line.split(":")[0].strip(), group))
    return listed


def compare(report, plot):
    listed = listed_in(report)
    assert sorted(name for name, _ in listed) == sorted(names), "each fault is listed once"

    titles = xml.fromstring(plot).iterfind(f".//{SVG}circle/{SVG}title")
    drawn = [re.fullmatch(r"(.*): .* \((.*)\)", title.text).groups() for title in titles]
    assert collections.Counter(drawn) == collections.Counter(listed), "the plot matches the report"


report = run("--format", "text")
planes = re.findall(r"^F\d+: .*average (.*)", report, re.M)
assert planes == ["strike 015°, vertical", "strike 060°, dip 45° SSE"], planes
assert "F1 and F2: 60°" in report
compare(report, run())

gathered = run("--format", "text", "--gather", "30")
marked = re.findall(r"^  (<.*?): .* \(gathered\)$", gathered, re.M)
moved = set(listed_in(report)) - set(listed_in(gathered))
assert marked and moved == {(name, "scattered") for name in marked}, "just the marked strays move"
compare(gathered, run("--gather", "30"))

sets = ["--set", "<east&>:015/80E", "--set", "west:015/80W", "--set", "far\x01:200/30:1"]
options = ["--min-size", str(COUNT // 100), *sets]
report = run("--format", "text", *options)
headings = re.findall(r"^F\d+(.*?): .*average strike (\d+)", report, re.M)
assert sorted(headings) == [("", "060"), (" (<east&>)", "015"), (" (west)", "195")], headings
assert "\nSets too small for a family\n  far\ufffd: " in report
compare(report, run(*options))
