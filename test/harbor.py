#!/usr/bin/env python3
# Moves a century of shuffled tides to a British harbor with the built program, and reads every one
# back. Summer time is worked out here from its rule, and the machine is told of another zone.
import os
import random
import subprocess
from datetime import datetime, timedelta
from decimal import ROUND_HALF_UP, Decimal

HARBOR = """
zone Europe/London
supplied -05:00
high time +03:35
high ratio 0.853217
low time -03:20
low add -0.1
"""

BANDS = """
width 60
height 66
tide
  |{date} {time} {clock} {offset} {kind} {height:.6} {tide.id} {booklet.count()}
"""


def clocks_change(year, month):
    last = datetime(year, month, 31, 1)
    return last - timedelta(days=last.isoweekday() % 7)


random.seed(1)
rows, expected = [], []
for n in range(141_000):
    supplied = datetime(2000, 1, 1) + timedelta(minutes=372 * n)
    height = Decimal(random.randrange(-100, 600)) / 100
    kind = ["high", "low"][n % 2]
    rows.append(f"{supplied:%Y-%m-%d,%H:%M},{kind},{height},{n}\n")

    # Each low overtakes the high before it.
    utc = supplied + timedelta(hours=5, minutes=215 if kind == "high" else -200)
    ahead = int(clocks_change(utc.year, 3) <= utc < clocks_change(utc.year, 10))
    local = f"{utc + timedelta(hours=ahead):%Y-%m-%d %H:%M}"
    height = height * Decimal("0.853217") if kind == "high" else height - Decimal("0.1")
    height = height.quantize(Decimal("0.000001"), ROUND_HALF_UP)
    if "2000-06-02" <= local[:10] <= "2099-06-29":
        expected.append((utc, f"{local} {['GMT', 'BST'][ahead]} {ahead} {kind} {height} {n}"))

random.shuffle(rows)
for name, text in [
    ("tides.csv", "date,time,kind,height,id\n" + "".join(rows)),
    ("quay.harbor", HARBOR),
    ("layout.bands", BANDS),
]:
    with open(name, "w") as file:
        file.write(text)

options = "--harbor quay.harbor --from 2000-06-02 layout.bands tides.csv --to 2099-06-29"
output = subprocess.run(
    [os.environ["PROGRAM"], *options.split()],
    env={**os.environ, "TZ": "Asia/Tokyo", "TZDIR": "missing"},
    check=True,
    stdout=subprocess.PIPE,
    text=True,
    timeout=60,
).stdout

printed = [line.strip() for line in output.splitlines() if line.strip()]
assert printed == [f"{line} {len(expected)}" for _, line in sorted(expected)]
