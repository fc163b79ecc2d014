#!/usr/bin/env python3
"""Checks the built program, $PROGRAM, against the construction done in 40-digit arithmetic.

Each end of an interval has to reject the count, and the tested strength just inside has to accept
it. Each brightness has to be its end over the exposure, rounded outward. The sensitivity has to be
the mean upper limit of a whole belt, which is built here in floats, since it has millions of terms.
A limit has to have a caution exactly when it's under half the sensitivity.

Arguments such as 7,4,0.9 (count, background, confidence) replace the usual cases.
"""
import math
import os
import re
import subprocess
import sys
from concurrent.futures import ProcessPoolExecutor
from decimal import Decimal, getcontext

getcontext().prec = 40

CASES = [
    "7,4,0.9",
    "0,3,0.9",
    "30,4,0.9999994",
    "60,100,0.95",
    "1700,1590.5,0.6827",
    "20000,2.5,0.99",
    "50000,50000,0.9",
    "3,0,0.6827",
    "12,17.25,0.3",
    "520,400,0.9999999",
]

# In cm² s, for the flight in `report`.
EXPOSURE = Decimal("47.3") * (600 * Decimal("0.8") + 1750 * Decimal("0.37"))


def accepts(count, signal, background, confidence):
    """Whether the counts that outrank this one hold less than the confidence."""
    mean = signal + background
    if mean == 0:
        return count == 0

    def log_ratio(n):
        best = max(Decimal(n), background)
        return (n * (mean / best).ln() if n else 0) - mean + best

    spread = int(10 * mean.sqrt()) + 50
    weight, total, outranking, own = Decimal(1), 0, 0, log_ratio(count)
    for n in range(max(int(mean) - spread, 0), int(mean) + spread):
        total += weight
        if log_ratio(n) > own:
            outranking += weight
        weight *= mean / (n + 1)
    return outranking / total < confidence


def log_probability(count, mean):
    if mean == 0:
        return -math.inf if count else 0
    return count * math.log(mean) - mean - math.lgamma(count + 1)


def accepted(mean, background, confidence):
    """The accepted counts, in floats. Rank falls away from the mean, so they grow from there."""

    def log_ratio(n):
        if n <= 0:
            return -math.inf if n else background - mean
        best = n if n > background else background
        return n * math.log(mean / best) + (best - mean) if mean else -math.inf

    below, above, held = int(mean), int(mean) + 1, 0
    chance_below = math.exp(log_probability(below, mean))
    chance_above = chance_below * mean / above
    rank_below, rank_above = log_ratio(below), log_ratio(above)
    while held < confidence or rank_below >= 0:
        if rank_below > rank_above:
            held += chance_below
            chance_below *= below / mean if below else 0
            below -= 1
            rank_below = log_ratio(below)
        else:
            held += chance_above
            above += 1
            chance_above *= mean / above
            rank_above = log_ratio(above)
    return range(below + 1, above)


def mean_upper_limit(background, confidence):
    """The mean over the counts that background alone gives, apart from 1e-8 of the probability."""
    spread = 5.8 * math.sqrt(background) + 10
    counts = range(max(int(float(background) - spread), 0), int(float(background) + spread))
    signal, regions = Decimal(0), []
    while not regions or regions[-1][0].start < counts.stop:
        mean = signal + background
        signal += step(mean)
        regions.append((accepted(float(mean), float(background), float(confidence)), signal))

    def upper_limit(count):
        return next(float(beyond) for region, beyond in reversed(regions) if count in region)

    return sum(math.exp(log_probability(n, float(background))) * upper_limit(n) for n in counts)


def report(count, background, confidence):
    flight = (
        "target,segment,altitude_km,health,seconds,counts,background,transmission\n"
        f"A,s1,38,good,600,{count // 3},{background / 2},0.8\n"
        "A,s2,31,good,900,77,5,0.2\n"
        f"A,s3,36,good,1750,{count - count // 3},{background / 2},0.37\n"
    )
    options = ["--area", "47.3", "--min-altitude", "35", "--confidence", str(confidence)]
    return subprocess.run(
        [os.environ["PROGRAM"], *options], input=flight.encode(), stdout=subprocess.PIPE, check=True
    ).stdout.decode()


def ends(text, label):
    lower, upper = re.search(label + r" +(?:at most|(\S+) to) (\S+) photons", text).groups()
    return Decimal(lower or 0), Decimal(upper)


def last_place(number):
    """What the fourth digit is worth."""
    return Decimal(10) ** (number.adjusted() - 3)


def step(mean):
    return Decimal("0.005") * max(int(mean.sqrt() / 20), 1)


def slack(mean):
    """The most probability that the program gives up by rounding down and dropping far tails."""
    return Decimal("3e-14") * (mean + 100) + Decimal("2e-9")


def interval_faults(text, count, background, confidence):
    lower, upper = ends(text, "signal")
    for end in [lower, upper]:
        if end > 0 and accepts(count, end, background, confidence):
            yield f"the interval {lower} to {upper} is too narrow at {end}"
    # An end at 0 needn't be outside: a count far below the background may be accepted only there.
    starts_at_zero = lower == 0 and accepts(count, lower, background, confidence)
    weakest = lower if starts_at_zero else lower + step(lower + background)
    for inside in [weakest, upper - step(upper + background)]:
        if not accepts(count, inside, background, confidence + slack(inside + background)):
            yield f"the interval {lower} to {upper} is too wide at {inside}"


def brightness_faults(text):
    lower, upper = (end / EXPOSURE for end in ends(text, "signal"))
    faintest, brightest = ends(text, "brightness")
    if not 0 <= faintest <= lower < faintest + last_place(lower):
        yield f"{faintest} isn't {lower} rounded down"
    if not brightest - last_place(upper) < upper <= brightest:
        yield f"{brightest} isn't {upper} rounded up"


def sensitivity_faults(text, background, confidence):
    printed = re.search(r"sensitivity +(\S+) photons/cm²/s \((\S+) photons\)", text)
    brightness, photons = map(Decimal, printed.groups())

    # The program's slack can only raise it. A part in a million allows for the floats here.
    least = Decimal(mean_upper_limit(background, confidence) * (1 - 1e-6))
    most = Decimal(mean_upper_limit(background, confidence + slack(background)) * (1 + 1e-6))
    if not least - Decimal("0.005") <= photons <= most + Decimal("0.005"):
        yield f"the sensitivity is {photons} photons, and not {least:.3f} to {most:.3f}"
    if not least / EXPOSURE <= brightness < most / EXPOSURE + last_place(brightness):
        yield f"the sensitivity {brightness} isn't {least / EXPOSURE:.6e} rounded up"


def caution_faults(text):
    _, upper = ends(text, "signal")
    sensitivity = Decimal(re.search(r"\((\S+) photons\)", text)[1])
    if ("under half the sensitivity" in text) != (2 * upper < sensitivity):
        yield f"the caution is wrong for a limit of {upper} and a sensitivity of {sensitivity}"


def faults(case):
    count, background, confidence = map(Decimal, case.split(","))
    text = report(count, background, confidence)
    found = [
        *interval_faults(text, int(count), background, confidence),
        *brightness_faults(text),
        *sensitivity_faults(text, background, confidence),
        *caution_faults(text),
    ]
    return [f"{case}: {fault}" for fault in found]


if __name__ == "__main__":
    with ProcessPoolExecutor(4) as pool:
        all_faults = sum(pool.map(faults, sys.argv[1:] or CASES), [])
    sys.exit("\n".join(all_faults) or 0)
