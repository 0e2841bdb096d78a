#!/usr/bin/env python3
"""Runs a search far larger than any real one, and checks it with Python's own fractions."""
import heapq
import os
import random
import subprocess
import sys
from dataclasses import dataclass
from fractions import Fraction
from pathlib import Path

COLUMNS, ROWS, ACCOUNTS, EMPTY, LEFT = 26, 400, 10, 100, 1000
SQUARES = range(COLUMNS * ROWS)


# The search, and how it's entered.


@dataclass
class Search:
    detection: list  # a chance for each square
    spreads: list  # each account's numbers; the accounts have weights of 1, 2, 3 and so on
    closed: set
    dives: list  # each maps its squares to its own chance there, or to None


def draw_search():
    random.seed(1)
    detection = [Fraction(random.randint(0, 100), 100) for _ in SQUARES]
    spreads = [[random.randint(0, 99) for _ in SQUARES] for _ in range(ACCOUNTS)]
    closed = set(random.sample(SQUARES, 500))
    plain = random.choices([square for square in range(30) if square not in closed], k=EMPTY)

    # The last dive crosses the whole bay.
    routes = [random.sample(SQUARES[:300], 5) for _ in range(EMPTY)] + [SQUARES]
    own_chances = [None] * 30 + [Fraction(top, 21) for top in range(22)]
    dives = [{square: None} for square in plain]
    dives += [{square: random.choice(own_chances) for square in route} for route in routes]
    return Search(detection, spreads, closed, dives)


def name(square):
    return f"{chr(ord('A') + square % COLUMNS)}{square // COLUMNS + 1}"


def word(dive):
    return "+".join(name(at) if own is None else f"{name(at)}@{own}" for at, own in dive.items())


def rows(numbers):
    return [" ".join(map(str, numbers[at : at + COLUMNS])) for at in SQUARES[::COLUMNS]]


def file_before_dives(search):
    lines = [f"dives {len(search.dives) + LEFT}", "detection", *rows(search.detection)]
    for number, spread in enumerate(search.spreads):
        lines += [f"account {number + 1} story{number}", *rows(spread)]
    lines += [f"closed {name(square)}" for square in search.closed]
    return "\n".join(lines)


def run(*arguments):
    """Returns the lines of each paragraph of the report."""
    command = [os.environ["PROGRAM"], *arguments]
    report = subprocess.run(command, check=True, stdout=subprocess.PIPE, text=True).stdout
    return [part.splitlines() for part in report.split("\n\n")]


# What should come out, worked out without the program.


@dataclass
class Expected:
    accounts: list  # each account's weight, times its chance that every dive would miss
    odds: list  # of each square, after the dives


def apply_bayes_rule(search):
    missed = [Fraction(1) for _ in SQUARES]
    for dive in search.dives:
        for square, own in dive.items():
            missed[square] *= 1 - (search.detection[square] if own is None else own)

    joint = []
    for number, spread in enumerate(search.spreads):
        factor = Fraction(number + 1, sum(spread))
        joint.append([factor * share * miss for share, miss in zip(spread, missed)])
    accounts = [sum(row) for row in joint]
    total = sum(accounts)
    return Expected(accounts, odds=[sum(column) / total for column in zip(*joint)])


def best_plan(search, odds, owed, left):
    """Returns the number of dives for each square's name, and the chance that they succeed."""
    detection = search.detection
    gains = {at: odds[at] * detection[at] for at in SQUARES if at not in search.closed}
    first = sorted(owed, key=lambda square: (-gains[square], square))[:left]
    dives = {name(square): 1 for square in first}
    chance = sum(gains[square] for square in first)
    for square in first:
        gains[square] *= 1 - detection[square]

    heap = [(-gain, square) for square, gain in gains.items()]
    heapq.heapify(heap)
    for _ in range(left - len(first)):
        gain, square = heap[0]
        heapq.heapreplace(heap, (gain * (1 - detection[square]), square))
        dives[name(square)] = dives.get(name(square), 0) + 1
        chance -= gain
    return dives, chance


# The checks.


def check_odds(exact_map, standings, expected):
    printed = [Fraction(cell) for line in exact_map[2:] for cell in line.split()[1:]]
    assert sum(printed) == 1
    assert printed == expected.odds
    total = sum(expected.accounts)
    assert {line.split()[0]: Fraction(line.split()[-1]) for line in standings[1:]} == {
        f"story{number}": share / total for number, share in enumerate(expected.accounts)
    }


def check_plan(plan, dives, chance):
    assert {line.split()[0]: int(line.split()[1]) for line in plan[1:-1]} == dives
    assert Fraction(plan[-1].split()[-1]) == chance


def check_searched(table, expected):
    *searched, in_all = [Fraction(line.split()[-1]) for line in table[1:]]
    assert searched == [1 - share / (number + 1) for number, share in enumerate(expected.accounts)]
    assert in_all == 1 - sum(expected.accounts) / sum(range(1, ACCOUNTS + 1))


def check_promises(search, expected, saved_file, odds_without_promises):
    """Promises the whole bay, first with enough dives left and then with too few."""
    # The squares where every dive was abandoned are still waiting.
    visited = {square for dive in search.dives for square, own in dive.items() if own != 0}
    waiting = [square for square in SQUARES if square not in visited]
    owed = [square for square in waiting if square not in search.closed]
    assert 1 < len(owed) < min(len(waiting), LEFT)

    _, after_dives_line = saved_file.split("\n", 1)
    promises = f"promised {' '.join(map(name, SQUARES))}"
    for left in LEFT, len(owed) // 2:
        total = len(search.dives) + left
        Path("promised").write_text(f"dives {total}\n{after_dives_line}{promises}")
        heading, _, *same_odds, plan, _ = run("show", "promised")
        planned = {line.split()[0] for line in plan[1:-1]}
        unplanned = [
            f"{name(square)} ({'closed' if square in search.closed else 'too few dives'})"
            for square in waiting
            if name(square) not in planned
        ]
        assert heading[2:] == [
            f"Still promised: {', '.join(map(name, waiting))}",
            f"Promised but not planned: {', '.join(unplanned)}",
        ]
        assert same_odds == odds_without_promises
        check_plan(plan, *best_plan(search, expected.odds, owed, left))


def main():
    if hasattr(sys, "set_int_max_str_digits"):
        sys.set_int_max_str_digits(0)

    search = draw_search()
    expected = apply_bayes_rule(search)
    bay = Path("bay")
    bay.write_text(file_before_dives(search))

    _, _, exact_map, standings, plan, _ = run("empty", "bay", *map(word, search.dives))
    check_odds(exact_map, standings, expected)
    check_plan(plan, *best_plan(search, expected.odds, owed=[], left=LEFT))

    _, _, table = run("searched", "bay")
    check_searched(table, expected)

    check_promises(search, expected, bay.read_text(), [exact_map, standings])


if __name__ == "__main__":
    main()
