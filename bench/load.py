#!/usr/bin/env python3
"""Times builds on twenty loose notebooks, and checks that they all write the same.

usage: bench/load.py [--rounds N] [--seed N] [--limit STEPS] [--to file|pipe|null] PROGRAM...
"""
import argparse
import hashlib
import os
import random
import subprocess
import tempfile
import time

# Five notebooks of each kind: the grades, the width of a range, and whether the weight is known.
KINDS = [(7, 50, False), (8, 50, True), (10, 10, False), (12, 10, True)]


def notebook(rng, grades, width, is_weighed):
    lines, paid, weight = [], 0, 0
    for grade in range(1, grades + 1):
        price, quantity = rng.randint(2000, 12000), rng.randint(0, 400)
        low = max(0, quantity - rng.randint(0, width))
        lines.append(f"grade g{grade} {price // 100}.{price % 100:02} {low}..{low + width}")
        paid += price * quantity
        weight += quantity
    lines.append(f"paid {paid // 100}.{paid % 100:02}")
    if is_weighed:
        lines.append(f"weight {weight}")
    return "\n".join(lines) + "\n"


def run(command, to, path):
    """Returns the seconds that it took. Its output ends up at `path` if it goes to a file."""
    with open(path if to == "file" else os.devnull, "wb") as out:
        reader = subprocess.Popen("cat", stdin=subprocess.PIPE, stdout=out) if to == "pipe" else None
        start = time.perf_counter()
        subprocess.run(command, stdout=reader.stdin if reader else out, check=True)
        seconds = time.perf_counter() - start
        if reader:
            reader.communicate()
    return seconds


def main():
    parser = argparse.ArgumentParser(usage=__doc__)
    parser.add_argument("--rounds", type=int, default=1)
    parser.add_argument("--seed", type=int, default=1)
    parser.add_argument("--limit", default=str(10**12))
    parser.add_argument("--to", choices=["file", "pipe", "null"], default="file")
    parser.add_argument("programs", nargs="+")
    options = parser.parse_args()

    rng = random.Random(options.seed)
    totals = {program: dict.fromkeys(KINDS, 0) for program in options.programs}
    with tempfile.TemporaryDirectory() as folder:
        source, out = f"{folder}/notebook", f"{folder}/out"
        for kind in [kind for kind in KINDS for _ in range(5)]:
            with open(source, "w") as file:
                file.write(notebook(rng, *kind))
            times, digests = {program: [] for program in totals}, set()
            for turn in range(options.rounds):
                for program in totals:
                    command = [program, "--limit", options.limit, source]
                    times[program].append(run(command, options.to, out))
                    if options.to == "file":
                        if turn == 0:
                            with open(out, "rb") as file:
                                digests.add(hashlib.sha1(file.read()).digest())
                        os.remove(out)
            assert len(digests) <= 1, "the outputs differ"
            for program, seconds in times.items():
                totals[program][kind] += sorted(seconds)[len(seconds) // 2] * 1000

    for program, by_kind in totals.items():
        parts = ", ".join(f"{kind[0]} grades {ms:.1f}" for kind, ms in by_kind.items())
        print(f"{program}: {sum(by_kind.values()):.1f} ms ({parts})")


main()
