#!/usr/bin/env python3
"""Crosses a network of 22,500 junctions in a wind, with the longest limit that's allowed.

The strip is checked against the network, and its arrival against a search of this script's own.
Then each key is timed on that ride. Next, rivers force her onto ferries, to try the last chances
and the times to spare, and she's given three errands. Then she types that ride as a string.
Last, she opens each picker, and the ferries' timetables are divided among many lines.
"""
import heapq
import itertools
import math
import random
import re
import resource
from pathlib import Path

from keyboard import first_screen_and_strip, printed_strip

SIDE = 150
LEAVES = 17 * 3600
DEADLINE = LEAVES + 24 * 3600
FERRY_INTERVAL, CROSSING = 20 * 60, 2 * 60

# In km/h, for each step east and north, at 18 km/h in a west wind of force 4.
SPEEDS = {(1, 0): 24, (-1, 0): 12, (0, 1): 18, (0, -1): 18}

rng = random.Random(1)
exits = {(x, y): {} for x in range(SIDE) for y in range(SIDE)}


def write_network(rivers):
    """Only ferries cross the rivers, each of which runs just west of its x."""
    with open("large.txt", "w") as file:
        for x, y in exits:
            print(f"junction x{x}y{y} {rng.randint(1, 99)} {51 + y / 100} {4 + x / 60}", file=file)
        for x, y in exits:
            for to in filter(exits.__contains__, [(x + 1, y), (x, y + 1)]):
                metres, is_ferry = rng.randint(1100, 1700), rng.random() < 0.02
                is_ferry = is_ferry or (to[0] > x and to[0] in rivers)
                exits[x, y][to] = exits[to][x, y] = (metres, is_ferry)
                a, b = f"x{x}y{y}", f"x{to[0]}y{to[1]}"
                if is_ferry:
                    print(f"ferry {a} {b} {metres} 2 00:00-23:40/20", file=file)
                    print(f"ferry {b} {a} {metres} 2 00:00-23:40/20", file=file)
                else:
                    print(f"path {a} {b} {metres}", file=file)


def arrival(at, to, time):
    metres, is_ferry = exits[at][to]
    if is_ferry:
        return time + -time % FERRY_INTERVAL + CROSSING
    return time + math.ceil(metres * 3600 / (SPEEDS[to[0] - at[0], to[1] - at[1]] * 1000))


def soonest(start, home, ready=LEAVES):
    waiting, seen = [(ready, start)], set()
    while True:
        time, at = heapq.heappop(waiting)
        if at == home:
            return time
        if at not in seen:
            seen.add(at)
            for to in exits[at]:
                heapq.heappush(waiting, (arrival(at, to, time), to))


def arguments(start):
    options = "--home x149y149 --minutes 1440 --wind W4 --day sun --leave 17:00"
    return ["large.txt", "--from", "x{}y{}".format(*start), *options.split()]


def run(keys):
    return printed_strip(arguments((0, 0)), keys)


def seconds(span):
    hours, _, minutes = span.removesuffix(" min").rpartition(" h ")
    return int(hours or 0) * 3600 + int(minutes) * 60


def is_in_time(stops, time):
    for at, to in zip(stops, stops[1:]):
        time = arrival(at, to, time)
    return time <= DEADLINE


def check_last_chances(strip, stops):
    printed = re.findall(r"ferry \S+ +│\n│    last chance (\d\d):(\d\d)", strip)
    time, margins = LEAVES, []
    for index, (at, to) in enumerate(zip(stops, stops[1:])):
        if exits[at][to][1]:
            hours, minutes = map(int, printed.pop(0))
            chance = LEAVES + (hours * 3600 + minutes * 60 - LEAVES) % (24 * 3600)
            assert chance % FERRY_INTERVAL == 0 and is_in_time(stops[index:], chance), strip
            assert not is_in_time(stops[index:], chance + FERRY_INTERVAL), strip
            margins.append(chance - time)
        time = arrival(at, to, time)

    spare = seconds(re.search(r"│ (.*) to spare", strip)[1])
    assert not printed and spare == min([DEADLINE - time, *margins]) // 60 * 60, strip


def count_cut_turns(start):
    """Checks the time to spare of each turn from there, and returns how many a ferry cuts."""
    screen, _ = first_screen_and_strip(arguments(start), b"q")
    rows = re.findall(r"x(\d+)y(\d+)[^x]*?\d\d:\d\d +(\d+ h \d\d|\d+ min)", screen)
    assert len(rows) == len(exits[start]), screen
    cut = 0
    for x, y, span in rows:
        to, spare = (int(x), int(y)), seconds(span)
        there = arrival(start, to, LEAVES)
        uncut = (DEADLINE - soonest(to, (149, 149), there)) // 60 * 60
        assert spare <= uncut and soonest(to, (149, 149), there + spare) <= DEADLINE, screen
        assert spare == uncut or soonest(to, (149, 149), there + spare + 60) > DEADLINE, screen
        cut += spare < uncut
    return cut


def checked_arrival(keys):
    strip = run(keys)
    stops = [(int(x), int(y)) for x, y in re.findall(r"│ \d+ x(\d+)y(\d+)", strip)]
    assert stops[0] == (0, 0) and stops[-1] == (149, 149), strip

    time, metres = LEAVES, 0
    for at, to in zip(stops, stops[1:]):
        time, metres = arrival(at, to, time), metres + exits[at][to][0]
    hours, minutes = divmod(math.ceil(time / 60), 60)
    assert f"= {metres // 1000}.{metres % 1000:03} km" in strip, strip
    assert f"home at {hours % 24:02}:{minutes:02}" in strip, strip
    check_last_chances(strip, stops)
    return time


write_network(rivers=[])
assert checked_arrival(b"hp") == soonest((0, 0), (149, 149))
assert checked_arrival(bytes(rng.choices(b"abcd", k=200)) + b"hp") <= DEADLINE


def cpu_seconds(keys, run=run):
    before = resource.getrusage(resource.RUSAGE_CHILDREN).ru_utime
    run(keys + b"q")
    return resource.getrusage(resource.RUSAGE_CHILDREN).ru_utime - before


# The limit is set by how long this machine takes to load the network and ride home.
LIMIT = 25 * cpu_seconds(b"h")

# With the whole ride behind her, no key may take time for each of its links.
UP, DOWN = b"\x1b[A", b"\x1b[B"
ride_keys = [b"a", b"h", b"z", b"\r", b"\x7f", DOWN, b"s\r"]
changes = [b"s" + DOWN * row + key + b"\r" for row in range(6) for key in (b"+", b"-")]
new_homes = [b"s" + UP + b"\r" + name + b"\r\r" for name in (b"x0y149", b"x1y0")]
for keys in ride_keys + changes + new_homes:
    assert cpu_seconds(b"h" + keys) <= LIMIT, f"{keys} freezes the screen"

assert run(b"hs\rp") == run(b"hp")

write_network(rivers=[30, 60, 90, 120])
assert checked_arrival(b"hp") == soonest((0, 0), (149, 149))
assert sum(count_cut_turns(start) for start in [(0, 0), (75, 20), (40, 130)]) > 0
assert cpu_seconds(b"abhs\r") <= LIMIT, "the ferries freeze the screen"

# Each has its minutes, and the hours when it opens and closes. She has to wait for the last.
ERRANDS = {(70, 70): (10, 8, 23), (80, 90): (240, None, None), (100, 80): (5, 9, 12)}
START, HOME = (75, 75), (149, 149)


def errand_start(at, time):
    minutes, opens, closes = ERRANDS[at]
    time += -time % 60
    while opens and not opens * 3600 <= time % 86400 <= closes * 3600 - minutes * 60:
        time += 60
    return time


def errand_end(at, time):
    return errand_start(at, time) + ERRANDS[at][0] * 60


def soonest_in_order(order):
    at, time = START, LEAVES
    for to in order:
        at, time = to, errand_end(to, soonest(at, to, time))
    return soonest(at, HOME, time)


def errand_arguments():
    options = arguments(START)
    for (x, y), (minutes, opens, closes) in ERRANDS.items():
        hours = f",{opens}:00-{closes}:00" if opens else ""
        options += ["--errand", f"x{x}y{y},{minutes}{hours}"]
    return options


def run_errands(keys):
    return printed_strip(errand_arguments(), keys)


def clock(time):
    return "{:02}:{:02}".format(*divmod(math.ceil(time / 60) % 1440, 60))


def time_home(stops, time):
    """A junction that's repeated stands for its errand."""
    for at, to in zip(stops, stops[1:]):
        time = errand_end(at, time) if at == to else arrival(at, to, time)
    return time


def checked_errands(keys):
    strip, stops, printed = run_errands(keys), [], []
    for x, y, times in re.findall(r"│ \d+ x(\d+)y(\d+)|\* errand (\S+ +│\n.*)", strip):
        if times:
            printed.append((len(stops) - 1, re.findall(r"\d\d:\d\d", times)))
        stops.append(stops[-1] if times else (int(x), int(y)))
    assert sorted(stops[index] for index, _ in printed) == sorted(ERRANDS), strip
    assert stops[0] == START and stops[-1] == HOME, strip

    reached = [time_home(stops[: count + 1], LEAVES) for count in range(len(stops))]
    for index, times in printed:
        start = errand_start(stops[index], reached[index])
        chance = start
        while time_home(stops[index:], chance + 60) <= DEADLINE:
            chance += 60
        assert times == [clock(start), clock(reached[index + 1]), clock(chance)], strip

    def can_stop(span):
        return all(time_home(stops[i:], time + span) <= DEADLINE for i, time in enumerate(reached))

    spare = seconds(re.search(r"│ (.*) to spare", strip)[1])
    assert can_stop(spare) and not can_stop(spare + 60), strip
    assert f"home at {clock(reached[-1])}" in strip, strip
    return reached[-1]


assert checked_errands(b"hp") == min(map(soonest_in_order, itertools.permutations(ERRANDS)))
assert checked_errands(b"bcdbhp") <= DEADLINE
assert run_errands(b"hs\rp") == run_errands(b"hp")
for keys in [b"a", b"h\x7f", b"hs\r", b"hs-\r", b"hs" + DOWN * 6 + b"x\r"]:
    assert cpu_seconds(keys, run_errands) <= LIMIT, f"{keys} freezes the screen, with errands"


def string_of(strip):
    return " ".join(re.findall(r"│ +(\d+(?= x)|\*)", strip)[1:])


def run_typed(string, keys):
    return first_screen_and_strip([*errand_arguments(), "--ride", string], keys)


# With random numbers, the string stops at the first fork that the strip warns of.
strip = run_errands(b"hp")
fork = re.findall(r"│ (\d+ x\d+y\d+)", strip[: strip.index("! not")])[-1]
screen, _ = run_typed(string_of(strip), b"q")
assert re.search(rf"From {fork}, \d+ could be", " ".join(screen.split())), screen

# Once no fork has a number twice, it's followed to the end, without a search for each turn.
renumbered = re.sub(
    r"junction x(\d+)y(\d+) \d+",
    lambda old: f"junction x{old[1]}y{old[2]} {(int(old[1]) + 10 * int(old[2])) % 99}",
    Path("large.txt").read_text(),
)
Path("large.txt").write_text(renumbered)

strip = run_errands(b"bcdbhp")
assert run_typed(string_of(strip), b"pq")[1] == strip
assert cpu_seconds(b"", lambda keys: run_typed(string_of(strip), keys)) <= LIMIT

# With her ride behind her, Enter twice on the start, home and an errand changes nothing.
TOP = b"\x1b[H"
pickers = b"hs" + b"".join(TOP + DOWN * row + b"\r\r" for row in (0, 1, 8)) + b"\r"
assert run_errands(pickers + b"p") == run_errands(b"hp")
assert cpu_seconds(pickers, run_errands) <= LIMIT, "the picker freezes the screen"

# Each sailing gets a line of its own, at the end of the file, and the strip stays the same.
whole = Path("large.txt").read_text()
ferries = re.findall(r"^(ferry .*) 00:00-23:40/20$", whole, re.MULTILINE)
sailings = list(range(0, 24 * 3600, FERRY_INTERVAL))
later_lines = [f"{ferry} {clock(time)}\n" for time in reversed(sailings[1:]) for ferry in ferries]
Path("large.txt").write_text(whole.replace("00:00-23:40/20", "00:00") + "".join(later_lines))
assert run_errands(b"bcdbhp") == strip
assert cpu_seconds(b"", run_errands) <= LIMIT, "the ferries' lines are slow to load"
