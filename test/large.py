#!/usr/bin/env python3
"""Runs a search far larger than any real one, and checks it with Python's own fractions."""
import heapq
import os
import random
import subprocess
import sys
from fractions import Fraction

COLUMNS, ROWS, ACCOUNTS, EMPTY, LEFT = 26, 400, 10, 100, 1000
SQUARES = range(COLUMNS * ROWS)

if hasattr(sys, "set_int_max_str_digits"):
    sys.set_int_max_str_digits(0)


def name(square):
    return f"{chr(ord('A') + square % COLUMNS)}{square // COLUMNS + 1}"


def word(dive):
    return "+".join(name(at) if own is None else f"{name(at)}@{own}" for at, own in dive.items())


def run(*arguments):
    command = [os.environ["PROGRAM"], *arguments]
    report = subprocess.run(command, check=True, stdout=subprocess.PIPE, text=True).stdout
    return [part.splitlines() for part in report.split("\n\n")]


def rows(numbers):
    return [" ".join(map(str, numbers[at : at + COLUMNS])) for at in SQUARES[::COLUMNS]]


random.seed(1)
detection = [Fraction(random.randint(0, 100), 100) for _ in SQUARES]
spreads = [[random.randint(0, 99) for _ in SQUARES] for _ in range(ACCOUNTS)]
closed = set(random.sample(SQUARES, 500))
empty = random.choices([square for square in range(30) if square not in closed], k=EMPTY)

# Each dive maps its squares to its own chance there, or to None. The last crosses the whole bay.
swims = [random.sample(SQUARES[:300], 5) for _ in range(EMPTY)] + [SQUARES]
own_chances = [None] * 30 + [Fraction(top, 21) for top in range(22)]
made = [{square: None} for square in empty]
made += [{square: random.choice(own_chances) for square in swim} for swim in swims]
missed = [Fraction(1) for _ in SQUARES]
for dive in made:
    for square, own in dive.items():
        missed[square] *= 1 - (detection[square] if own is None else own)

lines = [f"dives {len(made) + LEFT}", "detection", *rows(detection)]
for number, spread in enumerate(spreads):
    lines += [f"account {number + 1} story{number}", *rows(spread)]
lines += [f"closed {name(square)}" for square in closed]
with open("bay", "w") as file:
    file.write("\n".join(lines))

_, _, exact_map, standings, plan, _ = run("empty", "bay", *map(word, made))

joint = []
for number, spread in enumerate(spreads):
    factor = Fraction(number + 1, sum(spread))
    joint.append([factor * share * miss for share, miss in zip(spread, missed)])
total = sum(map(sum, joint))
odds = [sum(column) / total for column in zip(*joint)]

printed = [Fraction(cell) for line in exact_map[2:] for cell in line.split()[1:]]
assert sum(printed) == 1
assert printed == odds
assert {line.split()[0]: Fraction(line.split()[-1]) for line in standings[1:]} == {
    f"story{number}": sum(row) / total for number, row in enumerate(joint)
}


def check_plan(plan, owed, left):
    gains = {square: odds[square] * detection[square] for square in SQUARES if square not in closed}
    first = sorted(owed, key=lambda square: (-gains[square], square))[:left]
    dives = {name(square): 1 for square in first}
    chance = sum(gains[square] for square in first)
    for square in first:
        gains[square] *= 1 - detection[square]

    heap = [(-gain, square) for square, gain in gains.items()]
    heapq.heapify(heap)
    for _ in range(left - len(first)):
        gain, square = heap[0]
        heapq.heapreplace(heap, (gain * (1 - detection[square]), square))
        dives[name(square)] = dives.get(name(square), 0) + 1
        chance -= gain
    assert {line.split()[0]: int(line.split()[1]) for line in plan[1:-1]} == dives
    assert Fraction(plan[-1].split()[-1]) == chance


check_plan(plan, owed=[], left=LEFT)

_, _, table = run("searched", "bay")
*searched, in_all = [Fraction(line.split()[-1]) for line in table[1:]]
assert searched == [1 - sum(row) / (number + 1) for number, row in enumerate(joint)]
assert in_all == 1 - total / sum(range(1, ACCOUNTS + 1))

# With the whole bay promised, the squares where every dive was abandoned are still waiting.
visited = {square for dive in made for square, own in dive.items() if own != 0}
waiting = [square for square in SQUARES if square not in visited]
owed = [square for square in waiting if square not in closed]
assert 1 < len(owed) < min(len(waiting), LEFT)
with open("bay") as file:
    _, saved = file.read().split("\n", 1)
for left in LEFT, len(owed) // 2:
    with open("promised", "w") as file:
        file.write(f"dives {len(made) + left}\n{saved}promised {' '.join(map(name, SQUARES))}")
    heading, _, *same_odds, plan, _ = run("show", "promised")
    planned = {line.split()[0] for line in plan[1:-1]}
    unplanned = [
        f"{name(square)} ({'closed' if square in closed else 'too few dives'})"
        for square in waiting
        if name(square) not in planned
    ]
    assert heading[2:] == [
        f"Still promised: {', '.join(map(name, waiting))}",
        f"Promised but not planned: {', '.join(unplanned)}",
    ]
    assert same_odds == [exact_map, standings]
    check_plan(plan, owed, left)
