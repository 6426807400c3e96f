#!/usr/bin/env python3
"""Runs the built program on a route of real size, whose fractions have thousands of digits.

It checks that the printed fractions balance exactly, and that they agree with a plain forecast in
floats, which uses the binomial formula and follows both buses from each start that it tries.
The --csv table has to have those same fractions, rounded, and the same start.
"""
import csv
import os
import re
import subprocess
import sys
from collections import defaultdict
from fractions import Fraction
from math import comb, isclose

if hasattr(sys, "set_int_max_str_digits"):
    sys.set_int_max_str_digits(0)

CAPACITY, RELIEF = 60, 16

# For each stop, the percentage who get off, and the odds of 0 to 25 people waiting.
STOPS = [(5 + at * 7 % 26, [1 + (at + n * n) % 9 for n in range(26)]) for at in range(30)]


def route_file():
    lines = [f"capacity {CAPACITY}", f"relief {RELIEF}"]
    for percent, odds in STOPS:
        waiting = " ".join(f"{people}:{weight}" for people, weight in enumerate(odds))
        lines.append(f"stop Somewhere | off {percent}% | waiting {waiting}")
    return "\n".join(lines)


def printed_tables():
    """Returns the cells after each stop's name in the three tables, and the whole route's risks."""
    command = [os.environ["PROGRAM"], "--exact", "-"]
    report = subprocess.check_output(command, input=route_file(), text=True)
    rows = [cells.split() for cells in re.findall(r"^ *\d+  Somewhere(.*)", report, re.MULTILINE)]
    assert len(rows) == 3 * len(STOPS)
    tables = [rows[at : at + len(STOPS)] for at in range(0, len(rows), len(STOPS))]
    return tables, [Fraction(cell) for cell in re.findall(r"Whole route +(\S+)", report)]


def let_off(loads, bus, chance):
    after = defaultdict(float)
    for load, weight in loads.items():
        riders = load[bus]
        for staying in range(riders + 1):
            share = comb(riders, staying) * (1 - chance) ** staying * chance ** (riders - staying)
            after[(staying, load[1]) if bus == 0 else (load[0], staying)] += weight * share
    return after


def forecast(relief_start, ends_when_left=False):
    loads, table = {(0, 0): 1.0}, []
    for at, (percent, odds) in enumerate(STOPS):
        relief_capacity = RELIEF if at >= relief_start else 0
        staying = let_off(let_off(loads, 0, percent / 100), 1, percent / 100)
        loads, figures = defaultdict(float), [0.0] * 6
        for (main, relief), weight in staying.items():
            for waiting, queue_odds in enumerate(odds):
                chance = weight * queue_odds / sum(odds)
                on_main = min(main + waiting, CAPACITY)
                on_relief = min(relief + main + waiting - on_main, relief_capacity)
                boarded = on_main + on_relief - main - relief
                if boarded == waiting or not ends_when_left:
                    loads[on_main, on_relief] += chance
                counts = (boarded < waiting, waiting, boarded, waiting - boarded, on_main, on_relief)
                figures = [figure + chance * count for figure, count in zip(figures, counts)]
        table.append(figures)
    return table


def check_stops(printed, expected):
    for at, (_, odds) in enumerate(STOPS):
        figures = [Fraction(cell) for cell in printed[at]]
        assert list(map(str, figures)) == printed[at], f"stop {at + 1} isn't in lowest terms"
        _, waiting, boarded, left = figures[:4]
        average = Fraction(sum(people * weight for people, weight in enumerate(odds)), sum(odds))
        assert boarded + left == waiting == average, f"stop {at + 1} doesn't balance"
        assert all(map(isclose, figures, expected[at])), f"stop {at + 1} isn't {expected[at]}"


def check_whole_risk(printed, stops, relief_start):
    risks = [Fraction(cells[0]) for cells in stops]
    assert max(risks) <= printed <= sum(risks)
    assert isclose(printed, sum(stop[0] for stop in forecast(relief_start, ends_when_left=True)))


def people_field(average):
    units = int(Fraction(average) * 10_000 + Fraction(1, 2))
    return f"{units // 10_000}.{units % 10_000:04}"


def risk_field(risk):
    return people_field(max(Fraction(risk), Fraction(1, 10_000)) if Fraction(risk) else 0)


def with_whole_route(stops, whole_risk):
    """Returns the fields for Risk, Waiting and Left, at each stop and then for the whole route."""
    rows = [(risk, Fraction(waiting), Fraction(left)) for risk, waiting, _, left, *_ in stops]
    rows.append((whole_risk, sum(row[1] for row in rows), sum(row[2] for row in rows)))
    return [[risk_field(risk), *map(people_field, averages)] for risk, *averages in rows]


def check_csv(alone, both, best):
    command = [os.environ["PROGRAM"], "--csv", "-"]
    printed = subprocess.check_output(command, input=route_file(), text=True)
    labels = [[str(at + 1), "Somewhere"] for at in range(len(STOPS))] + [["", "Whole route"]]
    assert list(csv.reader(printed.splitlines()))[1:] == [
        label + alone[at] + [both[at][0], both[at][2], "here" if at == best else ""]
        for at, label in enumerate(labels)
    ]


(alone, starts, both), (risk_alone, risk_with_relief) = printed_tables()
stranded = [Fraction(cells[0]) for cells in starts]
[best] = [at for at, cells in enumerate(starts) if cells[-1] == "here"]
assert stranded[best] == min(stranded) < min(stranded[best + 1 :])

check_stops(alone, forecast(len(STOPS)))
check_stops(both, forecast(best))
check_whole_risk(risk_alone, alone, len(STOPS))
check_whole_risk(risk_with_relief, both, best)
for start in (best, 20, 29):
    assert isclose(stranded[start], sum(left for _, _, _, left, _, _ in forecast(start))), start

check_csv(with_whole_route(alone, risk_alone), with_whole_route(both, risk_with_relief), best)
