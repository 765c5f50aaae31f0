#!/usr/bin/env python3
# Runs the built program, PROGRAM, on a town as large as any in the Arctic, and times each key.
import json
import os
import pty
import re
import select
import sys
import termios
import time

SIDE = int(sys.argv[1]) if len(sys.argv) > 1 else 120  # in squares
WORKERS = int(sys.argv[2]) if len(sys.argv) > 2 else 15
ACCEPTS_ALL = sys.argv[3:] == ["--all"]  # or else just two suggestions
END_OF_FRAME = b"\x1b[?2026l"


def symbol(column, row):
    """A grid of streets, and a river that every fifth of them crosses."""
    if column == row == 0:
        return "@"
    if column == SIDE // 2 + 1:
        return "=" if row % 20 == 0 else "~"
    if row % 4 == 0 or column % 12 == 0:
        return "#"
    return "o" if row % 2 == 1 and column % 2 == 0 and row < SIDE - 1 else "."


def write_town():
    """Writes the map, and a plan in which the last worker has nothing. Returns the areas."""
    lines, areas = ["name: Town", "metres per square: 20"], [[] for _ in range(WORKERS)]
    for row in range(SIDE):
        drawing = "".join(symbol(column, row) for column in range(SIDE))
        names = [f"House {row}-{column}" for column in range(SIDE) if drawing[column] == "o"]
        lines.append(f"|{drawing}| " + "; ".join(f"{name}=2" for name in names))
        street = (row + 1) // 4
        areas[street // 2 * (WORKERS - 1) // (SIDE // 8 + 1)] += names

    workers = [{"name": f"Worker {n}", "buildings": area} for n, area in enumerate(areas)]
    os.makedirs("work", exist_ok=True)
    with open("town.txt", "w") as file:
        file.write("\n".join(lines))
    with open("work/plan.json", "w") as file:
        json.dump({"hamlet": "Town", "terms": {}, "workers": workers}, file)
    return areas


waits = []  # in seconds, and the first is for opening the map


def press(terminal, keys, *expected):
    """Types the keys, and returns what's drawn up to the end of a frame with one of the texts."""
    start, output = time.monotonic(), b""
    os.write(terminal, keys.encode())
    while not any(END_OF_FRAME in output.partition(text.encode())[2] for text in expected):
        assert select.select([terminal], [], [], 60)[0], f"no {expected!r} after {keys!r}"
        output += os.read(terminal, 1 << 16)
    waits.append(time.monotonic() - start)
    print(f"{keys!r}: {waits[-1]:.2f} s")

    # Each key is timed against opening the map, since machines and builds differ in speed.
    assert waits[-1] < 10 * waits[0], f"{keys!r} was too slow"
    return output


def saved_areas():
    with open("work/plan.json") as file:
        return [worker["buildings"] for worker in json.load(file)["workers"]]


def accept(terminal):
    """Makes the best suggestion, and returns what's drawn next."""
    before = saved_areas()
    drawn = press(terminal, "\r", "gives", "arrows")
    assert saved_areas() != before, "the transfer was left unsaved during the search for the next"
    return drawn


def start(expected):
    child, terminal = pty.fork()
    if child == 0:
        termios.tcsetwinsize(0, (50, 160))
        os.execv(os.environ["PROGRAM"], ["walking_areas", "town.txt", "work"])
    press(terminal, "", expected)
    return child, terminal


def leave(child, terminal):
    os.write(terminal, b"q")
    try:
        while os.read(terminal, 1 << 16):
            pass
    except OSError:
        pass  # That's how Linux ends a terminal's output.

    _, status, usage = os.wait4(child, 0)
    assert status == 0, status
    print(usage.ru_maxrss // 1024, "MB")


painted = write_town()
buildings = [name for area in painted for name in area]
print(len(buildings), "buildings")
child, terminal = start("Plane in 3 days")
press(terminal, "s", "Transfers that ease")
if ACCEPTS_ALL:
    while b"gives" in accept(terminal):
        pass
else:
    accept(terminal)
    assert b"then" in accept(terminal), "the third suggestion should have two steps"
press(terminal, "\x1b", "Its block has")
press(terminal, "v", "'s list")
press(terminal, "\x1b", "Its block has")

# Finish five buildings and begin a sixth, end the day, make the last one short, and ask for a
# transfer of what's left.
press(terminal, "m", "0 of 2 done")
press(terminal, " ", f"2 of {2 * len(buildings)} done")
press(terminal, "    \x1b[C\x1b", "Its block has")
press(terminal, "e", "End day 1?")
press(terminal, "\r", "Day")
press(terminal, "t\x1b[B\x1b[B\x1b[D\r", "6 hours")
none_left = ["No border transfer", "that area is in pieces"] if ACCEPTS_ALL else []
press(terminal, "s", "Transfers that ease", *none_left)
press(terminal, "\x1bv", "'s list")
press(terminal, "\x1b", "Its block has")
press(terminal, "p", "0 dwellings are unassigned")
leave(child, terminal)
with open("work/sheets.html", encoding="utf-8") as file:
    sheets = file.read()
assert sorted(re.findall(r"<td>(House [^<]*)</td>", sheets)) == sorted(buildings)
assert sheets.count("☐") == 2 * len(buildings) - 11
assert sheets.count("<td>done</td>") == 5 and "<td>day 1</td>" not in sheets
assert sheets.count("1 day and 6 hours") == 2 * WORKERS
areas = saved_areas()
assert areas != painted, "the transfer wasn't saved"
assert sorted(name for area in areas for name in area) == sorted(buildings)

# Begin again, with one more worker whose one building is huge, so that the heaviest load can't be
# eased. There's time for some of the others, and the rest are late.
write_town()
with open("town.txt", "a") as file:
    file.write("\n|o" + "." * (SIDE - 1) + "| Barracks=10000")
with open("work/plan.json") as file:
    plan = json.load(file)
plan["workers"].append({"name": "Stuck", "buildings": ["Barracks"]})
plan["terms"]["days"] = len(buildings) // WORKERS // 8
with open("work/plan.json", "w") as file:
    json.dump(plan, file)

child, terminal = start("Pages out of date")
press(terminal, "s", "Stuck has the heaviest load, and couldn't be eased")
while b"gives" in accept(terminal) and ACCEPTS_ALL:
    pass
press(terminal, "\x1b.", "Its block has")
leave(child, terminal)
