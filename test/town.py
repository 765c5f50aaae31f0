#!/usr/bin/env python3
"""Runs the built program, PROGRAM, on a town as large as any in the Arctic, and times each key.

Usage: town.py [SIDE [WORKERS [--all]]]

It accepts just the first suggestions, or with --all, every one.
"""
import json
import os
import pty
import re
import select
import sys
import termios
import time

ENTER, ESC = "\r", "\x1b"
DOWN, RIGHT, LEFT = "\x1b[B", "\x1b[C", "\x1b[D"
END_OF_FRAME = b"\x1b[?2026l"


class Town:
    """A square grid of streets, and a river that every fifth of them crosses.

    Each house has two dwellings. The areas are strips, and the last worker has nothing.
    """

    def __init__(self, side, workers):
        self.side = side  # in squares
        self.lines = ["name: Town", "metres per square: 20"]
        self.areas = [[] for _ in range(workers)]
        for row in range(side):
            drawing = "".join(self.symbol(column, row) for column in range(side))
            names = [f"House {row}-{column}" for column in range(side) if drawing[column] == "o"]
            self.lines.append(f"|{drawing}| " + "; ".join(f"{name}=2" for name in names))
            street = (row + 1) // 4
            self.areas[street // 2 * (workers - 1) // (side // 8 + 1)] += names
        self.houses = [name for area in self.areas for name in area]

    def symbol(self, column, row):
        if column == row == 0:
            return "@"
        if column == self.side // 2 + 1:
            return "=" if row % 20 == 0 else "~"
        if row % 4 == 0 or column % 12 == 0:
            return "#"
        return "o" if row % 2 == 1 and column % 2 == 0 and row < self.side - 1 else "."

    def crew(self):
        return [{"name": f"Worker {n}", "buildings": area} for n, area in enumerate(self.areas)]

    def write(self):
        write_files(self.lines, {}, self.crew())

    def write_with_stuck_worker(self):
        """Adds a worker whose one building is huge, so that the heaviest load can't be eased.

        There's time for some of the others, and the rest are late.
        """
        barracks = "|o" + "." * (self.side - 1) + "| Barracks=10000"
        stuck = {"name": "Stuck", "buildings": ["Barracks"]}
        days = len(self.houses) // len(self.areas) // 8
        write_files(self.lines + [barracks], {"days": days}, self.crew() + [stuck])


def write_files(map_lines, terms, workers):
    os.makedirs("work", exist_ok=True)
    with open("town.txt", "w") as file:
        file.write("\n".join(map_lines))
    with open("work/plan.json", "w") as file:
        json.dump({"hamlet": "Town", "terms": terms, "workers": workers}, file)


def saved_areas():
    with open("work/plan.json") as file:
        return [worker["buildings"] for worker in json.load(file)["workers"]]


class Program:
    """The program, on a terminal of its own.

    Machines and builds differ in speed, so each key is timed against the first opening of the map.
    """

    def __init__(self):
        self.child = self.terminal = self.seconds_to_open = None

    def start(self, expected):
        self.child, self.terminal = pty.fork()
        if self.child == 0:
            termios.tcsetwinsize(0, (50, 160))
            os.execv(os.environ["PROGRAM"], ["walking_areas", "town.txt", "work"])
        self.press("", expected)

    def press(self, keys, *expected):
        """Types the keys, and returns what's drawn to the end of a frame with one of the texts."""
        start, output = time.monotonic(), b""
        os.write(self.terminal, keys.encode())
        while not any(END_OF_FRAME in output.partition(text.encode())[2] for text in expected):
            assert select.select([self.terminal], [], [], 60)[0], f"no {expected!r} after {keys!r}"
            output += os.read(self.terminal, 1 << 16)
        seconds = time.monotonic() - start
        print(f"{keys!r}: {seconds:.2f} s")

        if self.seconds_to_open is None:
            self.seconds_to_open = seconds
        assert seconds < 10 * self.seconds_to_open, f"{keys!r} was too slow"
        return output

    def quit(self):
        os.write(self.terminal, b"q")
        try:
            while os.read(self.terminal, 1 << 16):
                pass
        except OSError:
            pass  # That's how Linux ends a terminal's output.

        _, status, usage = os.wait4(self.child, 0)
        assert status == 0, status
        print(usage.ru_maxrss // 1024, "MB")


def accept_one(program):
    """Makes the best suggestion, and returns what's drawn next."""
    before = saved_areas()
    drawn = program.press(ENTER, "gives", "arrows")
    assert saved_areas() != before, "the transfer was left unsaved during the search for the next"
    return drawn


def accept_two(program):
    accept_one(program)
    assert b"then" in accept_one(program), "the third suggestion should have two steps"


def accept_all(program):
    while b"gives" in accept_one(program):
        pass


def read_list(program, keys):
    program.press(keys, "'s list")
    program.press(ESC, "Its block has")


def record_first_day(program, town):
    """Finishes five houses and begins a sixth, ends the day, and makes the last one short."""
    program.press("m", "0 of 2 done")
    program.press(" ", f"2 of {2 * len(town.houses)} done")
    program.press("    " + RIGHT + ESC, "Its block has")
    program.press("e", "End day 1?")
    program.press(ENTER, "Day")
    program.press("t" + DOWN + DOWN + LEFT + ENTER, "6 hours")


def check_second_days_pages(town):
    with open("work/sheets.html", encoding="utf-8") as file:
        sheets = file.read()
    assert sorted(re.findall(r"<td>(House [^<]*)</td>", sheets)) == sorted(town.houses)
    assert sheets.count("☐") == 2 * len(town.houses) - 11
    assert sheets.count("<td>done</td>") == 5 and "<td>day 1</td>" not in sheets
    assert sheets.count("1 day and 6 hours") == 2 * len(town.areas)


def check_saved_transfers(town):
    areas = saved_areas()
    assert areas != town.areas, "the transfer wasn't saved"
    assert sorted(name for area in areas for name in area) == sorted(town.houses)


def plan_two_days(program, town, accept, other_answers=()):
    """Evens out the loads, records a day's work, searches again and prints.

    The second search has to find a transfer, or give one of the other answers.
    """
    town.write()
    program.start("Plane in 3 days")
    program.press("s", "Transfers that ease")
    accept(program)
    program.press(ESC, "Its block has")
    read_list(program, "v")
    record_first_day(program, town)
    program.press("s", "Transfers that ease", *other_answers)
    read_list(program, ESC + "v")
    program.press("p", "0 dwellings are unassigned")
    program.quit()
    check_second_days_pages(town)
    check_saved_transfers(town)


def ease_late_workers(program, town, accept):
    """Begins again with a stuck worker, in a folder that has the pages from `plan_two_days`."""
    town.write_with_stuck_worker()
    program.start("Pages out of date")
    program.press("s", "Stuck has the heaviest load, and couldn't be eased")
    accept(program)
    program.press(ESC + ".", "Its block has")
    program.quit()


def main(side="120", workers="15", option=None):
    program, town = Program(), Town(int(side), int(workers))
    print(len(town.houses), "buildings")
    if option == "--all":
        plan_two_days(program, town, accept_all, ["No border transfer", "that area is in pieces"])
        ease_late_workers(program, town, accept_all)
    else:
        plan_two_days(program, town, accept_two)
        ease_late_workers(program, town, accept_one)


if __name__ == "__main__":
    main(*sys.argv[1:])
