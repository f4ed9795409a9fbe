#!/usr/bin/env python3
"""Plans a day at a very large packhouse, and checks the printed plan against the files.

The checks use exact fractions, and share nothing with the program. An argument multiplies the
size of the line, a second one is the margin, if it isn't empty, and a third is a number of loads to
run in place of one crop from each grower.
"""
import functools
import json
import math
import os
import random
import re
import subprocess
import sys
from collections import Counter
from fractions import Fraction

SCALE = float(sys.argv[1]) if len(sys.argv) > 1 else 1
MARGIN = sys.argv[2] if len(sys.argv) > 2 else None
LOADS = int(sys.argv[3]) if len(sys.argv) > 3 else None
SIZES = [("small", 0, None), ("42", 72, 42), ("39", 80, 39), ("36", 88, 36), ("33", 102, 33),
         ("30", 113, 30), ("27", 123, 27), ("25", 133, 25), ("22", 143, 22), ("big", 165, None)]
PER_TRAY = {name: count for name, _, count in SIZES if count}
GRADES = ["1", "2", "reject"]

rng = random.Random(1)
tables = {
    f"T{n}": {"name": f"T{n}", "rate": rng.randint(90, 200), "places": rng.randint(1, 3),
              "sizes": rng.sample(sorted(PER_TRAY), 6), "grades": rng.choice([["1"], ["1", "2"]])}
    for n in range(round(40 * SCALE))
}
packers = {f"P{n}": rng.randint(40, 80) for n in range(round(60 * SCALE))}
bins = {f"B{n}": round(900 * SCALE) + 100 * n for n in range(3)}
top_rate = round(5000 * SCALE)
orders = {f"O{n}": (rng.choice(sorted(PER_TRAY)), rng.choice("1112"), rng.randint(100, 2000))
          for n in range(100)}
crops = [(f"G{n}", rng.randint(5000, 40000)) for n in range(20)]
if LOADS:
    # A grower's loads come together and apart, and many are too small to finish every part tray.
    crops, grower = [], "G0"
    for _ in range(LOADS):
        crops.append((grower, rng.randint(1, rng.choice([20, 200, 20000]))))
        grower = rng.choice([grower, grower, f"G{rng.randrange(4)}"])
samples = {}
for grower in dict(crops):
    mean = rng.randint(95, 125)
    samples[grower] = [(max(30, round(rng.gauss(mean, 18))), rng.choices(GRADES, [80, 15, 5])[0])
                       for _ in range(5000)]


def write_csv(name, header, rows):
    with open(f"day/{name}", "w") as file:
        for row in [header, *rows]:
            print(*row, sep=",", file=file)


def write_day():
    os.makedirs("day", exist_ok=True)
    with open("day/line.json", "w") as file:
        json.dump({
            "belt_rate": top_rate, "grades": GRADES, "tables": list(tables.values()),
            "sizes": [{"name": n, "from_grams": g, "per_tray": c} for n, g, c in SIZES],
            "bins": [{"name": name, "rate": rate} for name, rate in bins.items()],
        }, file)
    write_csv("packers.csv", ["packer", "rate"], packers.items())
    write_csv("orders.csv", ["order", "size", "grade", "trays"],
              [(name, *order) for name, order in orders.items()])
    write_csv("crops.csv", ["grower", "kilograms"], crops)
    write_csv("samples.csv", ["grower", "grams", "grade"],
              [(grower, *fruit) for grower in samples for fruit in samples[grower]])


def rows_of(text, first_cell):
    return [re.split(r"  +", row) for row in re.findall(rf"^{first_cell}\d+ .*", text, re.M)]


def outlets_of(stage, first_cell):
    """Without a margin there's no Peak, so this repeats Flow in its place."""
    flow = 3 if first_cell == "B" else 4  # A bin has no order.
    return [row if MARGIN else row[:flow + 1] + row[flow:] for row in rows_of(stage, first_cell)]


@functools.cache
def low_and_high(s, n):
    if not MARGIN:
        return s, s
    z = Fraction(MARGIN)
    steps = (Fraction(step, 1000) for step in range(1001))
    far = [p for p in steps if n * (p - s) ** 2 >= z ** 2 * p * (1 - p)]
    return max((p for p in far if p < s), default=0), min((p for p in far if p > s), default=1)


def check_stage(stage, shares, sample_size):
    """Returns the stage's belt rate."""
    def high(share):
        return low_and_high(share, sample_size)[1]

    belt_rate = int(re.search(r"^Belt rate (\d+)", stage, re.M)[1])
    capacities, flows, working, lanes = Counter(), Counter(), [], []
    for row in outlets_of(stage, "T"):
        if row[1] == "idle":
            continue
        name, size, grade, order, flow, peak, rate, crew = row[:8]
        table, crew = tables[name], crew.replace("*", "").split(", ")
        assert size in table["sizes"] and grade in table["grades"], row
        assert orders[order][:2] == (size, grade) and len(crew) <= table["places"], row
        assert int(flow) <= int(rate) == min(table["rate"], sum(packers[p] for p in crew)), row
        capacities[size, grade] += int(rate)
        flows[size, grade] += int(flow)
        working += crew
        lanes.append((name, (size, grade), int(flow), int(peak), int(rate)))
    assert len(working) == len(set(working)), stage

    streams = [(shares[kind], flows[kind], capacities[kind]) for kind in capacities]
    binned = 1 - sum(share for share, _, _ in streams)
    streams.append((binned, sum(int(row[3]) for row in rows_of(stage, "B")), sum(bins.values())))
    assert all(belt_rate * share <= flow <= most for share, flow, most in streams), stage
    limits = [most // high(share) for share, _, most in streams if high(share)]
    assert belt_rate == min(top_rate, *limits), stage

    for name, kind, flow, peak, rate in lanes:
        part = Fraction(belt_rate * rate, capacities[kind])
        assert flow == math.ceil(part * shares[kind]), (name, stage)
        assert flow <= peak == math.ceil(part * high(shares[kind])) <= rate, (name, stage)
    for name, _, _, flow, peak, rate in outlets_of(stage, "B"):
        part = Fraction(belt_rate * bins[name], sum(bins.values()))
        assert int(flow) == math.ceil(part * binned) <= int(rate) == bins[name], (name, stage)
        assert int(flow) <= int(peak) == math.ceil(part * high(binned)) <= int(rate), (name, stage)
    return belt_rate


def can_seat(kinds):
    """Whether each kind can have a packer and a table of its own, by augmenting paths."""
    seated = {}

    def seat(kind, tried):
        for name, table in tables.items():
            if name not in tried and kind[0] in table["sizes"] and kind[1] in table["grades"]:
                tried.add(name)
                if name not in seated or seat(seated[name], tried):
                    seated[name] = kind
                    return True
        return False

    return len(kinds) <= len(packers) and all(seat(kind, set()) for kind in kinds)


def time_text(seconds):
    if seconds <= 59:
        return f"{math.ceil(seconds)} s"
    hours, minutes = divmod((seconds + 30) // 60, 60)
    return f"{hours} h {minutes} min".removeprefix("0 h ")


def estimate(grower, kilograms):
    """Returns the crop's number of fruit, and each kind's sampled share."""
    sample = samples[grower]
    kinds = Counter(([name for name, low, _ in SIZES if low <= grams][-1], grade)
                    for grams, grade in sample)
    shares = Counter({kind: Fraction(count, len(sample)) for kind, count in kinds.items()})
    return kilograms * 1000 * len(sample) // sum(grams for grams, _ in sample), shares


def serve(fruit, shares, to_go, part_trays):
    """Returns each stage's fruit, its orders and those that end it, and then each order's trays."""
    trays_per_fruit = {order: Fraction(shares[size, grade], PER_TRAY[size])
                       for order, (size, grade, _) in orders.items()}

    left, got, stages = fruit, Counter(part_trays), []  # `got` includes part trays.
    while left:
        serving = {}
        for order, (size, grade, _) in orders.items():
            at_most = min(to_go[order], int(got[order] + left * trays_per_fruit[order]))
            is_free = (size, grade) not in serving.values()
            if at_most > got[order] and is_free and can_seat([*serving.values(), (size, grade)]):
                serving[order] = size, grade

        span = min([left, *(math.ceil((to_go[order] - got[order]) / trays_per_fruit[order])
                            for order in serving)])
        got.update({order: span * trays_per_fruit[order] for order in serving})
        left -= span
        full = [order for order in serving if got[order] >= to_go[order]]
        stages.append((span, set(serving), full if left else []))
    return stages, got


def part_trays_after(got, carried_in):
    """Returns how full of whole fruit each part tray is, but for those that have had their wait."""
    left = {}
    for order, (size, _, _) in orders.items():
        trays, loose = divmod(int(got[order] * PER_TRAY[size]), PER_TRAY[size])
        if trays or not carried_in.get(order):
            left[order] = Fraction(loose, PER_TRAY[size])
    return left


def short_at_low_shares():
    to_go = {order: trays for order, (_, _, trays) in orders.items()}
    waiting = {}
    for grower, kilograms in crops:
        sample, part_trays = samples[grower], waiting.get(grower, {})
        fruit, shares = estimate(grower, kilograms)
        lows = {kind: low_and_high(share, len(sample))[0] for kind, share in shares.items()}
        _, got = serve(fruit, Counter(lows), to_go, part_trays)
        waiting = {grower: part_trays_after(got, part_trays)}
        to_go = {order: trays - int(got[order]) for order, trays in to_go.items()}
    return to_go


def check_crop(grower, kilograms, text, to_go, part_trays, unpacked):
    """Runs the crop through its printed stages, and returns the part trays that it leaves.

    It takes its trays off `to_go`, and their fruit off `unpacked`, the grower's fruit of each kind.
    """
    fruit, shares = estimate(grower, kilograms)
    sample_size = len(samples[grower])
    if MARGIN:
        for (size, grade), share in shares.items():
            low, high = (f"{float(end):.1%}" for end in low_and_high(share, sample_size))
            assert re.search(rf"^{size} +{grade} .*% +{low} +{high} ", text, re.M), (grower, size)

    spans, got = serve(fruit, shares, to_go, part_trays)
    ran = []  # each stage's seconds, belt rate and bottleneck
    for stage, (span, serving, full) in zip(text.split("\nStage ")[1:], spans, strict=True):
        belt_rate = check_stage(stage, shares, sample_size)
        assert {row[3] for row in rows_of(stage, "T") if row[1] != "idle"} == serving, stage

        took = Fraction(span * 60, belt_rate)
        heading = stage.splitlines()[0]
        assert span > 0 and f": {time_text(took)}, until " in heading, stage
        assert re.findall(r"O\d+", heading) == full, stage
        ran.append((took, belt_rate, re.search("held by (.*)", stage)[1]))

    times = [took for took, _, _ in ran]
    assert f"about {fruit:,} fruit, in {time_text(sum(times))}\n" in text, grower
    lasting = [(rate, held_by) for took, rate, held_by in ran if took >= max(times) / 10]
    rate, held_by = min(lasting, key=lambda stage: stage[0])
    assert f"\nBottleneck at {rate}: {held_by}\n" in text, grower

    expected = []
    unpacked.update({kind: int(fruit * share) for kind, share in shares.items()})
    for order, (size, grade, _) in orders.items():
        trays, loose = divmod(int(got[order] * PER_TRAY[size]), PER_TRAY[size])
        to_go[order] -= trays
        unpacked[size, grade] -= trays * PER_TRAY[size]
        if trays:
            expected.append([order, size, grade, f"{trays:,}", f"{loose:,}", f"{to_go[order]:,}"])
    assert rows_of(text, "O") == expected, grower
    assert all(count >= 0 for count in unpacked.values()), grower
    return part_trays_after(got, part_trays)


def check_changes(stages):
    """Checks what each stage says about switches, moves and spare packers."""
    before = None
    for stage in stages:
        rows = outlets_of(stage, "T")
        assert [row[0] for row in rows] == list(tables), stage
        now = {row[0]: (f"size {row[1]} grade {row[2]}", row[7].replace("*", "").split(", "))
               for row in rows if row[1] != "idle"}
        for name, *cells in rows:
            old_kind, old_crew = (now if before is None else before).get(name, (None, []))
            if name not in now:
                assert cells[1:] == (["closes"] if old_kind else []), (name, stage)
                continue
            kind, crew = now[name]
            marked = ", ".join(packer + "*" * (packer not in old_crew) for packer in crew)
            switch = [] if old_kind == kind else [f"from {old_kind}" if old_kind else "opens"]
            assert cells[6:] == [marked, *switch], (name, stage)

        spare = [packer for packer in packers if all(packer not in crew for _, crew in now.values())]
        assert re.findall(r"^Spare packers: (.*)", stage, re.M) == [", ".join(spare)] * bool(spare)
        before = now


write_day()
options = ["--margin", MARGIN] if MARGIN else []
plan = subprocess.check_output([os.environ["PROGRAM"], "day", *options], text=True)
_, *crop_texts, summary = re.split(r"^== .* ==$", plan, flags=re.M)
assert len(crop_texts) == len(crops)
to_go = {order: trays for order, (_, _, trays) in orders.items()}
last_grower = None
for (grower, kilograms), text in zip(crops, crop_texts):
    if grower != last_grower:
        last_grower, part_trays, unpacked = grower, {}, Counter()
    part_trays = check_crop(grower, kilograms, text, to_go, part_trays, unpacked)
check_changes(plan.split("\nStage ")[1:])

assert 0 in to_go.values() and [row[0] for row in rows_of(summary, "O")] == list(orders)
for order, size, grade, *counts in rows_of(summary, "O"):
    ordered, given, short = (int(count.replace(",", "")) for count in counts[:3])
    assert (size, grade, ordered) == orders[order] and ordered == given + short, order
    assert short == to_go[order] >= 0, order

if MARGIN:
    at_risk = [max(short - to_go[order], 0) for order, short in short_at_low_shares().items()]
    assert any(at_risk) and [row[6] for row in rows_of(summary, "O")] == [f"{n:,}" for n in at_risk]
