#!/usr/bin/env python3
"""Checks the built program, $PROGRAM, on a measured background, at sizes beyond the slow model's.

Each end of an interval has to reject the count, and the tested strength just inside has to accept
it. A chance is added up here term by term, with none of the program's recurrence.

Arguments such as 7,4,1,0.9 (count on, count off, time ratio, confidence) replace the usual cases.
"""
import bisect
import itertools
import math
from decimal import Decimal

from common import FIRST, SECOND, check_cases, run_program
from common import brightness_faults, caution_faults, ends, log_probability, slack, step

CASES = [
    "7,4,1,0.9",
    "0,0,10,0.9",
    "250,0,10,0.9999999",
    "12,9,2.5,0.3",
    "0,1200,1,0.9",
    "900,3,0.5,0.99",
    "1750,1000000,0.0016,0.6827",
]


def log_sum(logs):
    top = max(logs)
    return top + math.log(math.fsum(math.exp(term - top) for term in logs))


class Construction:
    def __init__(self, off_count, ratio, size):
        """It knows the counts below `size`, and the tested strengths up to there."""
        self.size = size
        self.background = [
            math.fsum(math.log1p(off_count / factor) for factor in range(1, k + 1))
            + k * math.log(ratio)
            - (off_count + k + 1) * math.log1p(ratio)
            for k in range(size)
        ]
        self.strengths = [Decimal(0)]
        while self.strengths[-1] < size:
            self.strengths.append(self.strengths[-1] + step(self.strengths[-1] + off_count * ratio))

    def log_chance(self, count, at):
        signal = float(self.strengths[at])
        return log_sum(
            [log_probability(n, signal) + self.background[count - n] for n in range(count + 1)]
        )

    def best_fit(self, count):
        def is_falling(at):
            return self.log_chance(count, at + 1) <= self.log_chance(count, at)

        return first_where(0, len(self.strengths) - 1, is_falling)

    def accepts(self, count, at, confidence):
        """Whether the counts that outrank this one hold less than the confidence."""

        def rank(n):
            return self.log_chance(n, at) - self.log_chance(n, self.best_fit(n))

        # Rank has one peak, so those counts lie together on one side of this one.
        own, best = rank(count), self.best_fit(count)
        if best == at:
            return True
        if best < at:
            first, end = count + 1, first_where(count + 1, self.size, lambda n: rank(n) <= own)
        else:
            first, end = first_where(0, count, lambda n: rank(n) > own), count

        signal = float(self.strengths[at])
        below = [0, *itertools.accumulate(map(math.exp, self.background))]
        outranking = math.fsum(
            math.exp(log_probability(n, signal)) * (below[end - n] - below[max(first - n, 0)])
            for n in range(end)
        )
        return outranking < confidence


def first_where(start, end, holds):
    return start + bisect.bisect_left(range(start, end), True, key=holds)


def report(count, off_count, ratio, confidence):
    seconds_on, brief = FIRST.seconds + SECOND.seconds, 350
    flight = (
        "target,segment,pointing,altitude_km,health,seconds,counts,transmission\n"
        f"A,s1,on,38,good,{FIRST.seconds},{count // 3},{FIRST.transmission}\n"
        f"A,s2,off,37,good,{brief / ratio},{off_count // 2},0.9\n"
        "A,s3,off,31,good,900,77,\n"
        "B,s1,off,38,good,900,77,\n"
        f"A,s4,on,36,good,{SECOND.seconds},{count - count // 3},{SECOND.transmission}\n"
        f"A,s5,off,37,good,{(seconds_on - brief) / ratio},{off_count - off_count // 2},\n"
    )
    return run_program(flight, confidence, "--measure-background")


def interval_faults(text, count, off_count, ratio, confidence):
    lower, upper = ends(text, "signal")
    mean = upper + (off_count + 1) * ratio
    size = int(mean + 7 * (mean * (1 + ratio)).sqrt() + 30 * (1 + ratio))
    belt = Construction(off_count, ratio, size)
    first, last = belt.strengths.index(lower), belt.strengths.index(upper)
    for at in [0, first, last] if lower > 0 else [last]:
        if belt.accepts(count, at, confidence):
            yield f"the interval {lower} to {upper} is too narrow at {belt.strengths[at]}"
    starts_at_zero = lower == 0 and belt.accepts(count, 0, confidence)
    for at in [0 if starts_at_zero else first + 1, last - 1]:
        if not belt.accepts(count, at, confidence + slack(mean)):
            yield f"the interval {lower} to {upper} is too wide at {belt.strengths[at]}"


def faults(case):
    count, off_count, ratio, confidence = map(Decimal, case.split(","))
    text = report(count, off_count, ratio, confidence)
    found = [
        *interval_faults(text, int(count), int(off_count), ratio, confidence),
        *brightness_faults(text),
        *caution_faults(text),
    ]
    return [f"{case}: {fault}" for fault in found]


if __name__ == "__main__":
    check_cases(faults, CASES, processes=2)
