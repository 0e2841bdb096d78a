#!/usr/bin/env python3
"""Runs a search far larger than any real one, and checks it with Python's own fractions."""
import heapq
import os
import random
import subprocess
import sys
from fractions import Fraction

COLUMNS, ROWS, ACCOUNTS, EMPTY, LEFT = 26, 400, 10, 100, 1000
SQUARES = range(COLUMNS * ROWS)

if hasattr(sys, "set_int_max_str_digits"):
    sys.set_int_max_str_digits(0)


def name(square):
    return f"{chr(ord('A') + square % COLUMNS)}{square // COLUMNS + 1}"


def rows(numbers):
    return [" ".join(map(str, numbers[at : at + COLUMNS])) for at in SQUARES[::COLUMNS]]


random.seed(1)
detection = [Fraction(random.randint(0, 100), 100) for _ in SQUARES]
spreads = [[random.randint(0, 99) for _ in SQUARES] for _ in range(ACCOUNTS)]
closed = set(random.sample(SQUARES, 500))
empty = random.choices([square for square in range(30) if square not in closed], k=EMPTY)

lines = [f"dives {EMPTY + LEFT}", "detection", *rows(detection)]
for number, spread in enumerate(spreads):
    lines += [f"account {number + 1} story{number}", *rows(spread)]
lines += [f"closed {name(square)}" for square in closed]
with open("bay", "w") as file:
    file.write("\n".join(lines))

command = [os.environ["PROGRAM"], "empty", "bay", *map(name, empty)]
report = subprocess.run(command, check=True, stdout=subprocess.PIPE, text=True).stdout
_, _, exact_map, standings, plan, _ = [part.splitlines() for part in report.split("\n\n")]

joint = []
for number, spread in enumerate(spreads):
    factor = Fraction(number + 1, sum(spread))
    row = [factor * share for share in spread]
    for square in empty:
        row[square] *= 1 - detection[square]
    joint.append(row)
total = sum(map(sum, joint))
odds = [sum(column) / total for column in zip(*joint)]

printed = [Fraction(cell) for line in exact_map[2:] for cell in line.split()[1:]]
assert sum(printed) == 1
assert printed == odds
assert {line.split()[0]: Fraction(line.split()[-1]) for line in standings[1:]} == {
    f"story{number}": sum(row) / total for number, row in enumerate(joint)
}

gains = [(-odds[square] * detection[square], square) for square in SQUARES if square not in closed]
heapq.heapify(gains)
dives, chance = {}, 0
for _ in range(LEFT):
    gain, square = gains[0]
    heapq.heapreplace(gains, (gain * (1 - detection[square]), square))
    dives[name(square)] = dives.get(name(square), 0) + 1
    chance -= gain
assert {line.split()[0]: int(line.split()[1]) for line in plan[1:-1]} == dives
assert Fraction(plan[-1].split()[-1]) == chance
