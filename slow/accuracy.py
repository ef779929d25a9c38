#!/usr/bin/env python3
"""Compares the built program's colours with true_levels.c's, on random coatings in both lights.

Run it from the project's top, as `slow/accuracy.py tmp/main [COATINGS]`. It needs a C compiler.
"""
import math
import os
import random
import re
import subprocess
import sys
import tempfile
from concurrent.futures import ThreadPoolExecutor

SAMPLES_PER_NANOMETRE = 2000
CIE = " ".join(re.findall(r"^  \((\d.*)\),$", open("src/cie.stet").read(), re.M)).replace(",", "")


def index(rng):
    return rng.choice([1, 4, round(rng.uniform(1, 4), 3), round(rng.uniform(1.3, 2.5), 3)])


# Each kind returns the viewer's index, the angle, and a list of (index, thickness).
def slant(rng):
    return rng.choice([0, round(rng.uniform(0, 89), 2), round(rng.uniform(80, 89.9), 2)])


def single(rng):
    n = index(rng)
    return rng.choice([1, index(rng)]), slant(rng), [(n, rng.uniform(0, 20_000) / n)]


def jumble(rng):
    count = rng.choice([2, 3, 5, 12, 30, 100])
    most = rng.choice([300, 40_000 / count])
    layers = [(n, rng.uniform(0, most) / n) for n in (index(rng) for _ in range(count))]
    return rng.choice([1, index(rng)]), slant(rng), layers


def repeated(rng):
    layers = [(n, rng.uniform(30, 500) / n) for n in (index(rng) for _ in range(rng.randint(2, 4)))]
    return rng.choice([1, index(rng)]), slant(rng), layers * rng.randint(2, 100 // len(layers))


def cavities(rng):
    high, low, quarter = rng.choice([2.3, 3, 4]), rng.choice([1, 1.46]), rng.uniform(100, 170)
    mirror = [(high, quarter / high), (low, quarter / low)] * rng.randint(1, 7)
    mirror.append(mirror[0])
    cavity = (low, 2 * quarter / low * rng.choice([1, 2, rng.uniform(1, 60)]))
    count = rng.randint(1, (100 - len(mirror)) // (len(mirror) + 1))
    return 1, slant(rng), mirror + ([cavity] + mirror) * rng.choice([1, count])


def tunnels(rng):
    prism, n = round(rng.uniform(1.5, 4), 3), round(rng.uniform(1.5, 4), 3)
    sine = rng.uniform(1.01, min(prism, n) - 0.01)
    gap = (1, rng.uniform(30, 400) / math.sqrt(sine**2 - 1))
    count = rng.choice([1, 2, 4, 10, 49])
    layers = [gap] + [(n, rng.uniform(100, 20_000 / count) / n), gap] * count
    return prism, round(math.degrees(math.asin(sine / prism)), 3), layers


def coating(seed):
    rng = random.Random(seed)
    kind = [single, jumble, repeated, cavities, tunnels][seed % 5]
    above, angle, layers = kind(rng)
    shrink = min(1, 19_999 / sum(n * d for n, d in layers))
    below = rng.choice([above, above, index(rng)])
    return above, below, angle, [(n, round(d * shrink, 3)) for n, d in layers]


def run(command, text=""):
    return subprocess.run(command, input=text, capture_output=True, text=True, check=True).stdout


def shown(program, above, below, angle, layers):
    (film, thickness), rest = layers[0], ",".join(f"{n}:{d}" for n, d in layers[1:])
    request = (
        f"--out /dev/null --size 1 --steps 1 --exposure 1 --from {thickness} --to {thickness} "
        f"--film {film} --above {above} --below {below} --angle {angle}"
    ).split() + (["--layers", rest] if rest else [])
    codes = [run([program, *request, "--light", light])[-7:] for light in ("reflected", "transmitted")]
    return [level for code in codes for level in bytes.fromhex(code)]


def true(model, above, below, angle, layers):
    head = f"{CIE} {SAMPLES_PER_NANOMETRE} {above} {below} {angle} {len(layers)} "
    return [float(word) for word in run([model], head + " ".join(f"{n} {d}" for n, d in layers)).split()]


def main(program, count="1000"):
    with tempfile.TemporaryDirectory() as folder, ThreadPoolExecutor(os.cpu_count()) as pool:
        model = f"{folder}/true_levels"
        run(["cc", "-O2", "-o", model, "slow/true_levels.c", "-lm"])

        def errors(seed):
            pairs = zip(shown(program, *coating(seed)), true(model, *coating(seed)), strict=True)
            return [(abs(level - expected), seed) for level, expected in pairs]

        found = [error for each in pool.map(errors, range(int(count))) for error in each]

    print("worst error: %.3f of a level, at seed %d" % max(found))
    failed = sorted({seed for error, seed in found if not error <= 1})
    for seed in failed:
        print("too far out:", seed, coating(seed))
    return 1 if failed else 0


if __name__ == "__main__":
    sys.exit(main(*sys.argv[1:]))
