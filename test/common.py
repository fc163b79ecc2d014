"""What known_background.py and measured_background.py share: the part of their flights that sets
the exposure, the rules that hold for either background, and the checks of a printed report.

Each script has its own construction, and nothing here comes from the program.
"""
import math
import os
import re
import subprocess
import sys
from collections import namedtuple
from concurrent.futures import ProcessPoolExecutor
from decimal import Decimal, getcontext

getcontext().prec = 40

Stay = namedtuple("Stay", "seconds transmission")

# A script's flight has just these two usable segments on source, so that EXPOSURE is its own.
FIRST = Stay(600, Decimal("0.8"))
SECOND = Stay(1750, Decimal("0.37"))

AREA = Decimal("47.3")  # in cm²
EXPOSURE = AREA * sum(stay.seconds * stay.transmission for stay in [FIRST, SECOND])  # in cm² s


def run_program(flight, confidence, *options):
    """Returns the report that $PROGRAM prints."""
    method = ["--area", str(AREA), "--min-altitude", "35", "--confidence", str(confidence)]
    command = [os.environ["PROGRAM"], *method, *options]
    return subprocess.check_output(command, input=flight.encode()).decode()


def check_cases(faults, usual_cases, processes):
    """Tries the cases on the command line, or else the usual ones, and exits with their faults."""
    with ProcessPoolExecutor(processes) as pool:
        all_faults = sum(pool.map(faults, sys.argv[1:] or usual_cases), [])
    sys.exit("\n".join(all_faults) or 0)


def log_probability(count, mean):
    if mean == 0:
        return -math.inf if count else 0
    return count * math.log(mean) - mean - math.lgamma(count + 1)


def step(mean):
    return Decimal("0.005") * max(int(mean.sqrt() / 20), 1)


def slack(mean):
    """The most probability that the program gives up by rounding down and dropping far tails."""
    return Decimal("3e-14") * (mean + 100) + Decimal("2e-9")


def ends(text, label):
    lower, upper = re.search(label + r" +(?:at most|(\S+) to) (\S+) photons", text).groups()
    return Decimal(lower or 0), Decimal(upper)


def last_place(number):
    """What the fourth digit is worth."""
    return Decimal(10) ** (number.adjusted() - 3)


def brightness_faults(text):
    lower, upper = (end / EXPOSURE for end in ends(text, "signal"))
    faintest, brightest = ends(text, "brightness")
    if not 0 <= faintest <= lower < faintest + last_place(lower):
        yield f"{faintest} isn't {lower} rounded down"
    if not brightest - last_place(upper) < upper <= brightest:
        yield f"{brightest} isn't {upper} rounded up"


def caution_faults(text):
    _, upper = ends(text, "signal")
    sensitivity = Decimal(re.search(r"\((\S+) photons\)", text)[1])
    if ("under half the sensitivity" in text) != (2 * upper < sensitivity):
        yield f"the caution is wrong for a limit of {upper} and a sensitivity of {sensitivity}"
