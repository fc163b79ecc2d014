#!/usr/bin/env python3
"""Checks the built program, $PROGRAM, against the construction done in 40-digit arithmetic.

Each end of an interval has to reject the count, and the tested strength just inside has to accept
it. Arguments such as 7,4,0.9 (count, background, confidence) replace the usual cases.
"""
import os
import re
import subprocess
import sys
from decimal import Decimal, getcontext

getcontext().prec = 40

CASES = [
    "7,4,0.9",
    "0,3,0.9",
    "30,4,0.9999994",
    "60,100,0.95",
    "1700,1590.5,0.6827",
    "20000,2.5,0.99",
    "50000,50000,0.9",
]


def accepts(count, signal, background, confidence):
    """Whether the counts that outrank this one hold less than the confidence."""
    mean = signal + background
    if mean == 0:
        return count == 0

    def log_ratio(n):
        best = max(Decimal(n), background)
        return (n * (mean / best).ln() if n else 0) - mean + best

    spread = int(10 * mean.sqrt()) + 50
    weight, total, outranking, own = Decimal(1), 0, 0, log_ratio(count)
    for n in range(max(int(mean) - spread, 0), int(mean) + spread):
        total += weight
        if log_ratio(n) > own:
            outranking += weight
        weight *= mean / (n + 1)
    return outranking / total < confidence


def reported_interval(count, background, confidence):
    flight = (
        "target,segment,altitude_km,health,seconds,counts,background,transmission\n"
        f"A,s1,38,good,600,{count},{background},0.8\n"
    )
    options = ["--area", "50", "--min-altitude", "35", "--confidence", str(confidence)]
    report = subprocess.run(
        [os.environ["PROGRAM"], *options], input=flight.encode(), stdout=subprocess.PIPE, check=True
    ).stdout.decode()
    lower, upper = re.search(r"signal +(?:at most|(\S+) to) (\S+) photons", report).groups()
    return Decimal(lower or 0), Decimal(upper)


def step(mean):
    return Decimal("0.005") * max(int(mean.sqrt() / 20), 1)


def slack(mean):
    """The most probability that the program gives up by rounding down and dropping far tails."""
    return Decimal("3e-14") * (mean + 100) + Decimal("2e-9")


for case in sys.argv[1:] or CASES:
    count, background, confidence = map(Decimal, case.split(","))
    lower, upper = reported_interval(count, background, confidence)
    for end in [lower, upper]:
        if end > 0 and accepts(int(count), end, background, confidence):
            sys.exit(f"{case}: the interval {lower} to {upper} is too narrow at {end}")
    for inside in [lower + step(lower + background), upper - step(upper + background)]:
        if not accepts(int(count), inside, background, confidence + slack(inside + background)):
            sys.exit(f"{case}: the interval {lower} to {upper} is too wide at {inside}")
