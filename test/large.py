#!/usr/bin/env python3
"""Plans a day at a very large packhouse, and checks the printed plan against the files.

The checks use exact fractions, and share nothing with the program. An argument multiplies the
size of the line.
"""
import json
import math
import os
import random
import re
import subprocess
import sys
from collections import Counter
from fractions import Fraction

SCALE = int(sys.argv[1]) if len(sys.argv) > 1 else 1
SIZES = [("small", 0, None), ("42", 72, 42), ("39", 80, 39), ("36", 88, 36), ("33", 102, 33),
         ("30", 113, 30), ("27", 123, 27), ("25", 133, 25), ("22", 143, 22), ("big", 165, None)]
PER_TRAY = {name: count for name, _, count in SIZES if count}
GRADES = ["1", "2", "reject"]

rng = random.Random(1)
tables = {
    f"T{n}": {"name": f"T{n}", "rate": rng.randint(90, 200), "places": rng.randint(1, 3),
              "sizes": rng.sample(sorted(PER_TRAY), 6), "grades": rng.choice([["1"], ["1", "2"]])}
    for n in range(40 * SCALE)
}
packers = {f"P{n}": rng.randint(40, 80) for n in range(60 * SCALE)}
bins = {f"B{n}": 900 * SCALE + 100 * n for n in range(3)}
top_rate = 5000 * SCALE
orders = {f"O{n}": (rng.choice(sorted(PER_TRAY)), rng.choice("1112"), rng.randint(100, 2000))
          for n in range(100)}
crops = {f"G{n}": rng.randint(5000, 40000) for n in range(20)}
samples = {}
for grower in crops:
    mean = rng.randint(95, 125)
    samples[grower] = [(max(30, round(rng.gauss(mean, 18))), rng.choices(GRADES, [80, 15, 5])[0])
                       for _ in range(5000)]


def write_csv(name, header, rows):
    with open(f"day/{name}", "w") as file:
        for row in [header, *rows]:
            print(*row, sep=",", file=file)


def write_day():
    os.makedirs("day", exist_ok=True)
    with open("day/line.json", "w") as file:
        json.dump({
            "belt_rate": top_rate, "grades": GRADES, "tables": list(tables.values()),
            "sizes": [{"name": n, "from_grams": g, "per_tray": c} for n, g, c in SIZES],
            "bins": [{"name": name, "rate": rate} for name, rate in bins.items()],
        }, file)
    write_csv("packers.csv", ["packer", "rate"], packers.items())
    write_csv("orders.csv", ["order", "size", "grade", "trays"],
              [(name, *order) for name, order in orders.items()])
    write_csv("crops.csv", ["grower", "kilograms"], crops.items())
    write_csv("samples.csv", ["grower", "grams", "grade"],
              [(grower, *fruit) for grower in samples for fruit in samples[grower]])


def rows_of(text, first_cell):
    return [re.split(r"  +", row) for row in re.findall(rf"^{first_cell}\d+ .*", text, re.M)]


def check_stage(stage, shares):
    belt_rate = int(re.search(r"^Belt rate (\d+)", stage, re.M)[1])
    capacities, flows, working, lanes = Counter(), Counter(), [], []
    for row in rows_of(stage, "T"):
        if row[1] == "idle":
            continue
        name, size, grade, order, flow, rate, crew = row[:7]
        table, crew = tables[name], crew.replace("*", "").split(", ")
        assert size in table["sizes"] and grade in table["grades"], row
        assert orders[order][:2] == (size, grade) and len(crew) <= table["places"], row
        assert int(flow) <= int(rate) == min(table["rate"], sum(packers[p] for p in crew)), row
        capacities[size, grade] += int(rate)
        flows[size, grade] += int(flow)
        working += crew
        lanes.append((name, (size, grade), int(flow), int(rate)))
    assert len(working) == len(set(working)), stage

    streams = [(shares[kind], flows[kind], capacities[kind]) for kind in capacities]
    binned = 1 - sum(share for share, _, _ in streams)
    streams.append((binned, sum(int(row[3]) for row in rows_of(stage, "B")), sum(bins.values())))
    assert all(belt_rate * share <= flow <= most for share, flow, most in streams), stage
    assert belt_rate == min(top_rate, *(most // share for share, _, most in streams if share)), stage

    for name, kind, flow, rate in lanes:
        assert flow == math.ceil(belt_rate * shares[kind] * rate / capacities[kind]), (name, stage)
    for name, _, _, flow, rate in rows_of(stage, "B"):
        exact = belt_rate * binned * Fraction(bins[name], sum(bins.values()))
        assert int(flow) == math.ceil(exact) <= int(rate) == bins[name], (name, stage)


def check_crop(grower, text):
    """Returns the trays that the crop gave each order."""
    sample = samples[grower]
    kinds = Counter(([name for name, low, _ in SIZES if low <= grams][-1], grade)
                    for grams, grade in sample)
    shares = {kind: Fraction(count, len(sample)) for kind, count in kinds.items()}
    stages = text.split("\nStage ")[1:]
    assert stages, text
    for stage in stages:
        check_stage(stage, shares)

    fruit = Fraction(crops[grower] * 1000 * len(sample), sum(grams for grams, _ in sample))
    trays, in_trays = Counter(), Counter()
    for order, size, grade, count, *_ in rows_of(text, "O"):
        trays[order] = int(count.replace(",", ""))
        in_trays[size, grade] += trays[order] * PER_TRAY[size]
    assert all(count <= fruit * shares[kind] for kind, count in in_trays.items()), grower
    return trays


write_day()
plan = subprocess.check_output([os.environ["PROGRAM"], "day"], text=True)
_, *crop_texts, summary = re.split(r"^== .* ==$", plan, flags=re.M)
assert len(crop_texts) == len(crops)
packed = sum(map(check_crop, crops, crop_texts), Counter())
assert packed and len(rows_of(summary, "O")) == len(orders)
for order, _, _, *counts in rows_of(summary, "O"):
    ordered, given, short = (int(count.replace(",", "")) for count in counts)
    assert ordered == orders[order][2] == given + short and given == packed[order] <= ordered, order
