#!/usr/bin/env python3
# Runs the built program on a century of shuffled tides, and reads its answers back. Work that's
# repeated for each tide would take minutes at this size, so each run has a time limit. It checks:
# - every page, column and footnote, on small pages and on the tallest ones
# - days whose height depends on where they land
# - `previous` and `next`, with totals inside them and around them
# - long chains of `let`s
# - the refusal of a total that can't be worked out
import datetime
import os
import random
import re
import subprocess

PAGE_BANDS = """
columns 3
gutter "|"
width 74
page heading
  |{page.count()} tides from {page.first(date)}
month heading
  |{month} {year}
tide
  |{date} {time}{marks}{if height == booklet.max(height) then "!"}
footnote "*" when height == month.min(height)
  |{page.count(height == month.min(height))} lowest
"""

NEIGHBOR_BANDS = """
width 48
height 40
let rise = (height - previous(height)) * 100
let top = month.max(rise)
tide
  |{rise},{next("{date} {time}")},{previous(top)},{top},{next(top)},{next(booklet.max(rise))}
"""

CHAIN_BANDS = """
width 20
height 40
page heading
  |{page.count(height == top28)}
tide
  |{top28 * 100} {s20 * s20 * 100:.0}{marks}
footnote "*" when height == top28
  |highest
"""


def write_tides():
    """Writes tides.csv. Returns its times and its heights in hundredths, both in time order."""
    random.seed(1)
    start = datetime.datetime(2000, 1, 1)
    step = datetime.timedelta(minutes=372)
    times = [f"{start + step * n:%Y-%m-%d %H:%M}" for n in range(141_000)]
    levels = [random.randrange(600) for _ in times]
    rows = [f"{time.replace(' ', ',')},high,{level / 100}\n" for time, level in zip(times, levels)]
    random.shuffle(rows)
    with open("tides.csv", "w") as file:
        file.writelines(["date,time,kind,height\n"] + rows)
    return times, levels


def run(layout, exit_code=0):
    """Runs the layout over tides.csv, and checks the exit code."""
    with open("layout.bands", "w") as file:
        file.write(layout)
    command = [os.environ["PROGRAM"], "layout.bands", "tides.csv"]
    result = subprocess.run(command, capture_output=True, text=True, timeout=60)
    assert result.returncode == exit_code, (layout, result.stderr)
    return result


def check_pages(times, height):
    """Each tide looks at its whole month and booklet, so those totals have to be kept."""
    output = run(f"height {height}\n{PAGE_BANDS}").stdout
    seen = []
    for page in output.split("\f"):
        lines = page.splitlines()
        assert len(lines) == height and all(len(line) == 74 for line in lines)
        first = len(seen)
        for column in zip(*(line.split("|") for line in lines if "|" in line)):
            found = re.findall(r"\d+-\d+-\d+ \d+:\d+", "\n".join(column))
            assert not (seen and found and seen[-1][:10] == found[0][:10]), "a day was split"
            seen += found

        assert lines[0].strip() == f"{len(seen) - first} tides from {seen[first][:10]}"
        marks = len(re.findall(r"\d\*", page))
        assert re.findall(r"\* (\d+) lowest", page) == ([str(marks)] if marks else [])

    assert seen == times


def check_spaced_days(times):
    """Here a day is twice as tall below another as it is at the top of a column."""
    output = run("width 24\nheight 10000\nbetween days\n|\ntide across 4\n|{time}").stdout
    assert output.split() == [time[11:] for time in times]


def check_neighbors(times, levels):
    """A total is asked for each tide's own month, and for each of its neighbors' in turn."""
    rises = {time: level - before for time, level, before in zip(times[1:], levels[1:], levels)}
    tops = {}
    for time, rise in rises.items():
        tops[time[:7]] = max(rise, tops.get(time[:7], rise))
    greatest = max(rises.values())

    output = run(NEIGHBOR_BANDS).stdout
    assert [line.strip() for line in output.splitlines() if line.strip()] == [
        f"{rises.get(time, '')},{after},{tops.get(before[:7], '')},{tops[time[:7]]},"
        f"{tops.get(after[:7], '')},{greatest if after else ''}"
        for before, time, after in zip([""] + times, times, times[1:] + [""])
    ]


def check_let_chains(levels):
    """The past week's highest tide and its square root come from `let`s that use the last twice."""
    lets = ["top0 = height"]
    for n in range(28):
        lets.append(f"top{n + 1} = if previous(top{n}) > height then previous(top{n}) else height")
    lets += ["s0 = top28"] + [f"s{n + 1} = (s{n} + top28 / s{n}) / 2" for n in range(20)]

    output = run("".join(f"let {line}\n" for line in lets) + CHAIN_BANDS).stdout
    weekly = [max(levels[max(at - 28, 0):at + 1]) for at in range(len(levels))]
    assert re.findall(r"\d+ \d+\*?", output) == [
        f"{top} {top}{'*' if level == top else ''}" for level, top in zip(levels, weekly)
    ]
    for page in output.split("\f"):
        assert int(page.split()[0]) == len(re.findall(r"\d\*", page))


def check_failing_totals():
    """A total that can't be worked out mustn't be tried again for each tide.

    These fail in each way that a formula can, late in the century, and in each place that decides
    how tall a page is.
    """
    for total, message in [
        ("booklet.sum(height * 100000000)", "a number is too large"),
        ("booklet.mean(height * 100000000)", "a number is too large"),
        ("booklet.max(if year == 2099 then 999999999999 * 10)", "a number is too large"),
        ('booklet.count("{if year == 2099 then 9223372036854.7:.0}" == "")', "a number is too large"),
        ('booklet.count("{if year == 2099 then 10:1}" == "")', "its field has room for 1"),
    ]:
        for lines in [
            f"if height > {total}\nend",
            f"> {{{total}}}",
            f"footnote when height > {total}",
        ]:
            refused = run(f"width 9\nheight 40\ntide\n|x\n{lines}", exit_code=1)
            assert refused.stdout == "", lines
            assert refused.stderr.endswith(f"{message}\n"), refused.stderr


def main():
    times, levels = write_tides()
    check_pages(times, height=40)
    check_pages(times, height=10_000)
    check_spaced_days(times)
    check_neighbors(times, levels)
    check_let_chains(levels)
    check_failing_totals()


if __name__ == "__main__":
    main()
