#!/usr/bin/env python3
"""Runs the built program on a long route with twelve kinds of night, and on each kind by itself.

It checks that the figures for all nights are exactly those of the twelve routes, weighted by their
shares. The kinds' chances of getting off have different denominators, which makes long fractions.
"""
import os
import re
import subprocess
import sys
from fractions import Fraction

if hasattr(sys, "set_int_max_str_digits"):
    sys.set_int_max_str_digits(0)

KINDS, STOPS = range(12), range(24)
SHARES = [Fraction(kind + 1, 78) for kind in KINDS]


def route_file(kinds):
    lines = ["capacity 30", "relief 8"]
    if len(kinds) > 1:
        lines += [f"night K{kind} | odds {SHARES[kind]}" for kind in kinds]
    for at in STOPS:
        off = ";".join(f"{1 + at % 3}/{kind + 7}" for kind in kinds)
        waiting = ";".join(f"{at % 4}:{kind + 2} {kind + 2 + at % 5}" for kind in kinds)
        lines.append(f"stop S | off {off} | waiting {waiting}")
    return "\n".join(lines)


def printed_tables(kinds):
    """Returns the cells after the name, for each row of each table."""
    command = [os.environ["PROGRAM"], "--exact", "-"]
    report = subprocess.check_output(command, input=route_file(kinds), text=True)
    tables = [part for part in report.split("\n\n") if part.lstrip().startswith("#")]
    label = r"^ *(?:\d+  \w+|Whole route|No relief bus)"
    return [[row.split() for row in re.findall(label + "(.*)", table, re.M)] for table in tables]


def weighted(cells):
    return sum(share * Fraction(cell) for share, cell in zip(SHARES, cells))


def chosen(starts):
    [start] = [at for at, cells in enumerate(starts) if cells[-1] == "here"]
    return start


alone, starts, both, kinds = printed_tables(KINDS)
separate = [printed_tables([kind]) for kind in KINDS]

for at, cells in enumerate(alone):
    for column, cell in enumerate(cells):
        assert Fraction(cell) == weighted(own[0][at][column] for own in separate), (at, column)

stranded = [Fraction(cells[0]) for cells in starts]
for at, people in enumerate(stranded):
    assert people == weighted(own[1][at][0] for own in separate), at

best = chosen(starts)
assert stranded[best] == min(stranded) < min(stranded[best + 1 :])
assert Fraction(both[-1][0]) == weighted(cells[3] for cells in kinds)
assert Fraction(both[-1][3]) == stranded[best]

for share, cells, (own_alone, own_starts, _) in zip(SHARES, kinds, separate):
    assert cells[:3] == [str(share), own_alone[-1][0], own_alone[-1][3]]
    assert cells[4:] == [own_starts[best][0], str(chosen(own_starts) + 1)]
