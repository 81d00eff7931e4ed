#!/usr/bin/env python3
# Sets a century of shuffled tides with the built program, on small pages and on the tallest ones,
# and reads every page back. Each tide looks at its whole month and booklet, which would take
# minutes if those totals were worked out again each time.
import datetime
import os
import random
import re
import subprocess

BANDS = """
columns 3
gutter "|"
width 74
page heading
  |{page.count()} tides from {page.first(date)}
month heading
  |{month} {year}
tide
  |{date} {time}{marks}{if height == booklet.max(height) then "!"}
footnote "*" when height == month.min(height)
  |{page.count(height == month.min(height))} lowest
"""

random.seed(1)
start = datetime.datetime(2000, 1, 1)
times = [f"{start + datetime.timedelta(minutes=372 * n):%Y-%m-%d %H:%M}" for n in range(141_000)]
rows = [f"{time.replace(' ', ',')},high,{random.randrange(600) / 100}\n" for time in times]
random.shuffle(rows)
with open("tides.csv", "w") as file:
    file.writelines(["date,time,kind,height\n"] + rows)

for height in (40, 10_000):
    with open("layout.bands", "w") as file:
        file.write(f"height {height}\n{BANDS}")
    command = [os.environ["PROGRAM"], "layout.bands", "tides.csv"]
    output = subprocess.run(command, check=True, stdout=subprocess.PIPE, text=True, timeout=60).stdout

    seen = []
    for page in output.split("\f"):
        lines = page.splitlines()
        assert len(lines) == height and all(len(line) == 74 for line in lines)
        first = len(seen)
        for column in zip(*(line.split("|") for line in lines if "|" in line)):
            found = re.findall(r"\d+-\d+-\d+ \d+:\d+", "\n".join(column))
            assert not (seen and found and seen[-1][:10] == found[0][:10]), "a day was split"
            seen += found

        assert lines[0].strip() == f"{len(seen) - first} tides from {seen[first][:10]}"
        marks = len(re.findall(r"\d\*", page))
        assert re.findall(r"\* (\d+) lowest", page) == ([str(marks)] if marks else [])

    assert seen == times


def run(layout):
    with open("layout.bands", "w") as file:
        file.write(layout)
    return subprocess.run(command, capture_output=True, text=True, timeout=60)


# Here a day is twice as tall below another as it is at the top of a column.
spaced = run("width 24\nheight 10000\nbetween days\n|\ntide across 4\n|{time}")
assert spaced.stdout.split() == [time[11:] for time in times]

# Each tide's neighbors, and a total that's asked for its own month and for each neighbor's in turn.
heights = {row[:16].replace(",", " "): round(float(row.split(",")[3]) * 100) for row in rows}
rises = {time: heights[time] - heights[before] for before, time in zip(times, times[1:])}
tops = {}
for time, rise in rises.items():
    tops[time[:7]] = max(rise, tops.get(time[:7], rise))

neighbors = run("""width 48
height 40
let rise = (height - previous(height)) * 100
let top = month.max(rise)
tide
|{rise},{next("{date} {time}")},{previous(top)},{top},{next(top)},{next(booklet.max(rise))}
""")
greatest = max(rises.values())
assert [line.strip() for line in neighbors.stdout.splitlines() if line.strip()] == [
    f"{rises.get(time, '')},{after},{tops.get(before[:7], '')},{tops[time[:7]]},"
    f"{tops.get(after[:7], '')},{greatest if after else ''}"
    for before, time, after in zip([""] + times, times, times[1:] + [""])
]

# The past week's highest tide, and its square root, from `let`s that each use the last twice.
lets = ["top0 = height"]
lets += [f"top{n + 1} = if previous(top{n}) > height then previous(top{n}) else height" for n in range(28)]
lets += ["s0 = top28"] + [f"s{n + 1} = (s{n} + top28 / s{n}) / 2" for n in range(20)]
chained = run("".join(f"let {line}\n" for line in lets) + """width 20
height 40
page heading
|{page.count(height == top28)}
tide
|{top28 * 100} {s20 * s20 * 100:.0}{marks}
footnote "*" when height == top28
|highest
""")
levels = [heights[time] for time in times]
weekly = [max(levels[max(at - 28, 0):at + 1]) for at in range(len(levels))]
assert re.findall(r"\d+ \d+\*?", chained.stdout) == [
    f"{top} {top}{'*' if level == top else ''}" for level, top in zip(levels, weekly)
]
for page in chained.stdout.split("\f"):
    assert int(page.split()[0]) == len(re.findall(r"\d\*", page))

# A total that can't be worked out mustn't be tried again for each tide. These fail in each way
# that a formula can, late in the century, and in each place that decides how tall a page is.
for total, message in [
    ("booklet.sum(height * 100000000)", "a number is too large"),
    ("booklet.mean(height * 100000000)", "a number is too large"),
    ("booklet.max(if year == 2099 then 999999999999 * 10)", "a number is too large"),
    ('booklet.count("{if year == 2099 then 9223372036854.7:.0}" == "")', "a number is too large"),
    ('booklet.count("{if year == 2099 then 10:1}" == "")', "its field has room for 1"),
]:
    for lines in (f"if height > {total}\nend", f"> {{{total}}}", f"footnote when height > {total}"):
        refused = run(f"width 9\nheight 40\ntide\n|x\n{lines}")
        assert (refused.returncode, refused.stdout) == (1, ""), lines
        assert refused.stderr.endswith(f"{message}\n"), refused.stderr
