#!/usr/bin/env python3
"""Checks the built program, $PROGRAM, on a known background, in 40-digit arithmetic.

Each end of an interval has to reject the count, and the tested strength just inside has to accept
it. Each brightness has to be its end over the exposure, rounded outward. The sensitivity has to be
the mean upper limit of a whole belt, which is built here in floats, since it has millions of terms.
A limit has to have a caution exactly when it's under half the sensitivity.

Arguments such as 7,4,0.9 (count, background, confidence) replace the usual cases.
"""
import math
import re
from decimal import Decimal

from common import EXPOSURE, FIRST, SECOND, check_cases, run_program
from common import brightness_faults, caution_faults, ends, last_place, log_probability, slack, step

CASES = [
    "7,4,0.9",
    "0,3,0.9",
    "30,4,0.9999994",
    "60,100,0.95",
    "1700,1590.5,0.6827",
    "20000,2.5,0.99",
    "50000,50000,0.9",
    "3,0,0.6827",
    "12,17.25,0.3",
    "520,400,0.9999999",
]


def accepts(count, signal, background, confidence):
    """Whether the counts that outrank this one hold less than the confidence."""
    mean = signal + background
    if mean == 0:
        return count == 0

    def log_ratio(n):
        best = max(Decimal(n), background)
        return (n * (mean / best).ln() if n else 0) - mean + best

    spread = int(10 * mean.sqrt()) + 50
    weight, total, outranking, own = Decimal(1), 0, 0, log_ratio(count)
    for n in range(max(int(mean) - spread, 0), int(mean) + spread):
        total += weight
        if log_ratio(n) > own:
            outranking += weight
        weight *= mean / (n + 1)
    return outranking / total < confidence


def accepted(mean, background, confidence):
    """The accepted counts, in floats. Rank falls away from the mean, so they grow from there."""

    def log_ratio(n):
        if n <= 0:
            return -math.inf if n else background - mean
        best = n if n > background else background
        return n * math.log(mean / best) + (best - mean) if mean else -math.inf

    below, above, held = int(mean), int(mean) + 1, 0
    chance_below = math.exp(log_probability(below, mean))
    chance_above = chance_below * mean / above
    rank_below, rank_above = log_ratio(below), log_ratio(above)
    while held < confidence or rank_below >= 0:
        if rank_below > rank_above:
            held += chance_below
            chance_below *= below / mean if below else 0
            below -= 1
            rank_below = log_ratio(below)
        else:
            held += chance_above
            above += 1
            chance_above *= mean / above
            rank_above = log_ratio(above)
    return range(below + 1, above)


def mean_upper_limit(background, confidence):
    """The mean over the counts that background alone gives, apart from 1e-8 of the probability."""
    spread = 5.8 * math.sqrt(background) + 10
    counts = range(max(int(float(background) - spread), 0), int(float(background) + spread))
    signal, regions = Decimal(0), []
    while not regions or regions[-1][0].start < counts.stop:
        mean = signal + background
        signal += step(mean)
        regions.append((accepted(float(mean), float(background), float(confidence)), signal))

    def upper_limit(count):
        return next(float(beyond) for region, beyond in reversed(regions) if count in region)

    return sum(math.exp(log_probability(n, float(background))) * upper_limit(n) for n in counts)


def report(count, background, confidence):
    early, late, half = count // 3, count - count // 3, background / 2
    flight = (
        "target,segment,altitude_km,health,seconds,counts,background,transmission\n"
        f"A,s1,38,good,{FIRST.seconds},{early},{half},{FIRST.transmission}\n"
        "A,s2,31,good,900,77,5,0.2\n"
        f"A,s3,36,good,{SECOND.seconds},{late},{half},{SECOND.transmission}\n"
    )
    return run_program(flight, confidence)


def interval_faults(text, count, background, confidence):
    lower, upper = ends(text, "signal")
    for end in [lower, upper]:
        if end > 0 and accepts(count, end, background, confidence):
            yield f"the interval {lower} to {upper} is too narrow at {end}"
    # An end at 0 needn't be outside: a count far below the background may be accepted only there.
    starts_at_zero = lower == 0 and accepts(count, lower, background, confidence)
    weakest = lower if starts_at_zero else lower + step(lower + background)
    for inside in [weakest, upper - step(upper + background)]:
        if not accepts(count, inside, background, confidence + slack(inside + background)):
            yield f"the interval {lower} to {upper} is too wide at {inside}"


def sensitivity_faults(text, background, confidence):
    printed = re.search(r"sensitivity +(\S+) photons/cm²/s \((\S+) photons\)", text)
    brightness, photons = map(Decimal, printed.groups())

    # The program's slack can only raise it. A part in a million allows for the floats here.
    least = Decimal(mean_upper_limit(background, confidence) * (1 - 1e-6))
    most = Decimal(mean_upper_limit(background, confidence + slack(background)) * (1 + 1e-6))
    if not least - Decimal("0.005") <= photons <= most + Decimal("0.005"):
        yield f"the sensitivity is {photons} photons, and not {least:.3f} to {most:.3f}"
    if not least / EXPOSURE <= brightness < most / EXPOSURE + last_place(brightness):
        yield f"the sensitivity {brightness} isn't {least / EXPOSURE:.6e} rounded up"


def faults(case):
    count, background, confidence = map(Decimal, case.split(","))
    text = report(count, background, confidence)
    found = [
        *interval_faults(text, int(count), background, confidence),
        *brightness_faults(text),
        *sensitivity_faults(text, background, confidence),
        *caution_faults(text),
    ]
    return [f"{case}: {fault}" for fault in found]


if __name__ == "__main__":
    check_cases(faults, CASES, processes=4)
