#!/usr/bin/env python3
"""Checks that lines whose tables can each pack only a few sizes get within 10% of their best rate.

The lines have 5 to 12 tables, and as many ordered sizes or up to four fewer. Half of the crops
follow another, so that the line is already laid out for a different mix. The best rate is known
without the program. An argument is the number of lines to draw of each sort. A second one is a
number of tables for them all, and leaves out the sorts that need an exhaustive search.
"""
import functools
import itertools
import json
import math
import os
import random
import re
import subprocess
import sys
import tempfile
from concurrent.futures import ThreadPoolExecutor
from fractions import Fraction
from pathlib import Path

LINES = int(sys.argv[1]) if len(sys.argv) > 1 else 40
TABLES = int(sys.argv[2]) if len(sys.argv) > 2 else None


def draw_tables(rng):
    """Returns tables that can each pack two to four sizes, and one of those sizes for each."""
    count = TABLES or rng.choice([5, 7, 9, 10, 11, 12, 12, 12])
    sizes = range(max(4, count - rng.choice([0, 0, 0, 1, 2, 4])))
    jobs = [*sizes, *rng.choices(sizes, k=count - len(sizes))]
    rng.shuffle(jobs)
    most_places, extra_sizes = rng.choice([1, 3]), rng.choice([[1], [1, 2], [2], [2, 3]])
    tables = []
    for n, job in enumerate(jobs):
        others = rng.sample([size for size in sizes if size != job], rng.choice(extra_sizes))
        tables.append({"name": f"T{n}", "places": rng.randint(1, most_places),
                       "sizes": [f"S{size}" for size in sorted([job, *others])]})
    return tables, jobs


def plan_crop(rng, tables, packers, counts, options=()):
    """Returns the plan for a crop whose sample has these numbers of each size."""
    samples = rng.choice([[counts], [[rng.randint(1, 50) for _ in counts], counts]])
    sizes = [{"name": f"S{n}", "from_grams": 100 + n, "per_tray": 30} for n in range(len(counts))]
    files = {
        "line.json": [json.dumps({
            "belt_rate": 100000, "grades": ["1"], "tables": tables,
            "sizes": [{"name": "small", "from_grams": 0}, *sizes],
            "bins": [{"name": "Bin", "rate": 100000}],
        })],
        "packers.csv": ["packer,rate", *(f"P{n},{rate}" for n, rate in enumerate(packers))],
        "orders.csv": ["order,size,grade,trays", *(f"A,{size['name']},1,9000" for size in sizes)],
        "crops.csv": ["grower,kilograms", *(f"G{n},20000" for n in range(len(samples)))],
        "samples.csv": ["grower,grams,grade"],
    }
    for n, sample in enumerate(samples):
        for size, count in enumerate(sample):
            files["samples.csv"] += [f"G{n},{100 + size},1"] * count

    with tempfile.TemporaryDirectory() as day:
        for name, rows in files.items():
            Path(day, name).write_text("\n".join(rows))
        plan = subprocess.check_output([os.environ["PROGRAM"], day, *options], text=True)
    return plan.split("== Crop ")[-1]


def built_line(speeds, rng):
    """The sample is made to suit a layout that uses all of the packers' speed, so none is faster."""
    tables, jobs = draw_tables(rng)
    packers, counts, headroom = [], [0] * (max(jobs) + 1), rng.choice([[0], [0, 50, 1000]])
    for table, job in zip(tables, jobs):
        crew = rng.choices(speeds, k=table["places"])
        table["rate"] = sum(crew) + rng.choice(headroom)
        counts[job] += sum(crew)
        packers += crew
    rng.shuffle(packers)
    return plan_crop(rng, tables, packers, counts), sum(packers)


def random_line(options, rng):
    """The packers all pack 60 a minute, so only their number at each table has to be searched."""
    tables, jobs = draw_tables(rng)
    for table in tables:
        table["rate"] = rng.randint(20, 70 * table["places"])
    counts = [rng.randint(1, 50) for _ in range(max(jobs) + 1)]
    packers = rng.randint(len(counts), sum(table["places"] for table in tables))
    plan = plan_crop(rng, tables, [60] * packers, counts, options)
    if options:
        shares = [Fraction(high) / 100 for high in re.findall(r"^S\d.* (\S+)%", plan, re.M)]
    else:
        shares = [Fraction(count, sum(counts)) for count in counts]

    best = belt_rate(plan)
    assert fewest_packers(tables, [best * share for share in shares]) <= packers, plan
    while fewest_packers(tables, [(best + 1) * share for share in shares]) <= packers:
        best += 1
    return plan, best


def fewest_packers(tables, flows):
    """Tries every way to share the tables among the sizes."""
    @functools.cache
    def for_sizes_from(size, free):
        return for_rest_of(size, math.ceil(flows[size]), free, 0) if size < len(flows) else 0

    def for_rest_of(size, flow, free, first):
        if flow <= 0:
            return for_sizes_from(size + 1, free)
        return min((crew + for_rest_of(size, flow - min(table["rate"], 60 * crew), free - {n}, n)
                    for n, table in enumerate(tables)
                    if n >= first and n in free and f"S{size}" in table["sizes"]
                    for crew in range(1, table["places"] + 1)), default=math.inf)

    return for_sizes_from(0, frozenset(range(len(tables))))


def belt_rate(plan):
    return int(re.search(r"^Belt rate: (\d+)$", plan, re.M)[1])


SORTS = {
    "built, packers of 60": functools.partial(built_line, [60]),
    "built, packers of 30 to 90": functools.partial(built_line, range(30, 91)),
    "built, packers of 5 to 250": functools.partial(built_line, [5, 8, 14, 25, 45, 80, 140, 250]),
    "built, packers of 1 to 4": functools.partial(built_line, range(1, 5)),
}
if not TABLES:
    SORTS["random"] = functools.partial(random_line, [])
    SORTS["random, with a margin"] = functools.partial(random_line, ["--margin", "2"])


def share_of_best(sort, seed):
    plan, best = SORTS[sort](random.Random(f"{sort} {seed}"))
    assert belt_rate(plan) <= best, plan
    return belt_rate(plan) / best


too_slow = []
with ThreadPoolExecutor(4) as pool:
    for sort in SORTS:
        found = list(pool.map(share_of_best, itertools.repeat(sort), range(LINES)))
        print(f"{sort}: mean {sum(found) / LINES:.1%} of the best rate, worst {min(found):.1%}")
        too_slow += [(sort, seed) for seed, share in enumerate(found) if share < 0.9]
assert not too_slow, f"{len(too_slow)} lines are over 10% below their best rate: {too_slow}"
