#!/usr/bin/env python3
"""Crosses networks of 22,500 junctions in a wind, with the longest limit that's allowed.

What the program shows is compared with grid_model.py, and its keys are timed. main says which
network each check runs on. Each network has a file of its own, which never changes.
"""
import itertools
import random
import re
import resource

from grid_model import (
    DEADLINE, ERRANDS, FERRY_INTERVAL, HOME, LEAVES, arrival, clock, errand_start, is_in_time,
    soonest, soonest_in_order, time_after,
)
from grids import junction_name, random_grid, renumbered, with_line_per_sailing
from keyboard import first_screen_and_strip, printed_strip

# She starts in the corner, or in the middle if she has errands.
CORNER, MIDDLE = (0, 0), (75, 75)
UP, DOWN, TOP, BACKSPACE = b"\x1b[A", b"\x1b[B", b"\x1b[H", b"\x7f"


def main():
    rng = random.Random(1)
    plain = random_grid("plain", rng)
    detour = bytes(rng.choices(b"abcd", k=200))
    rivers = random_grid("rivers", rng, rivers=[30, 60, 90, 120])
    clear_signs = renumbered("clear_signs", rivers)
    many_lines = with_line_per_sailing("many_lines", clear_signs)

    # The limit is set by how long this machine takes to load the network and ride home.
    limit = 25 * cpu_seconds(trip(plain), b"h")

    check_rides_home(plain, detour)
    check_keys_after_a_long_ride(plain, limit)
    check_ferries(rivers, limit)
    check_errands(rivers, limit)
    check_typed_ride_stops_at_a_shared_number(rivers)
    check_typed_ride_is_followed(clear_signs, limit)
    check_pickers(clear_signs, limit)
    check_divided_timetables(clear_signs, many_lines, limit)


# The checks


def check_rides_home(grid, detour):
    assert checked_arrival(grid, b"hp") == soonest(grid, CORNER, HOME)
    assert checked_arrival(grid, detour + b"hp") <= DEADLINE


def check_keys_after_a_long_ride(grid, limit):
    """With the whole ride behind her, no key may take time for each of its links."""
    ride_keys = [b"a", b"h", b"z", b"\r", BACKSPACE, DOWN, b"s\r"]
    changes = [b"s" + DOWN * row + key + b"\r" for row in range(6) for key in (b"+", b"-")]
    new_homes = [b"s" + UP + b"\r" + name + b"\r\r" for name in (b"x0y149", b"x1y0")]
    for keys in ride_keys + changes + new_homes:
        assert cpu_seconds(trip(grid), b"h" + keys) <= limit, f"{keys} freezes the screen"

    assert printed_strip(trip(grid), b"hs\rp") == printed_strip(trip(grid), b"hp")


def check_ferries(grid, limit):
    """Rivers force her onto ferries, which tries the last chances and the times to spare."""
    assert checked_arrival(grid, b"hp") == soonest(grid, CORNER, HOME)
    assert sum(count_cut_turns(grid, start) for start in [CORNER, (75, 20), (40, 130)]) > 0
    assert cpu_seconds(trip(grid), b"abhs\r") <= limit, "the ferries freeze the screen"


def check_errands(grid, limit):
    orders = itertools.permutations(ERRANDS)
    quickest = min(soonest_in_order(grid, MIDDLE, order) for order in orders)
    assert checked_arrival_with_errands(grid, b"hp") == quickest
    assert checked_arrival_with_errands(grid, b"bcdbhp") <= DEADLINE

    errands = errand_trip(grid)
    assert printed_strip(errands, b"hs\rp") == printed_strip(errands, b"hp")
    for keys in [b"a", b"h" + BACKSPACE, b"hs\r", b"hs-\r", b"hs" + DOWN * 6 + b"x\r"]:
        assert cpu_seconds(errands, keys) <= limit, f"{keys} freezes the screen, with errands"


def check_typed_ride_stops_at_a_shared_number(grid):
    """With random numbers, the string stops at the first fork that the strip warns of."""
    strip = printed_strip(errand_trip(grid), b"hp")
    fork = re.findall(r"│ (\d+ x\d+y\d+)", strip[: strip.index("! not")])[-1]
    screen, _ = first_screen_and_strip(typed_trip(grid, strip), b"q")
    assert re.search(rf"From {fork}, \d+ could be", " ".join(screen.split())), screen


def check_typed_ride_is_followed(grid, limit):
    """If no fork has a number twice, it's followed to the end, without a search for each turn."""
    strip = printed_strip(errand_trip(grid), b"bcdbhp")
    assert printed_strip(typed_trip(grid, strip), b"pq") == strip
    assert cpu_seconds(typed_trip(grid, strip), b"") <= limit, "a typed ride is slow to open"


def check_pickers(grid, limit):
    """With her ride behind her, Enter twice on the start, home and an errand changes nothing."""
    errands = errand_trip(grid)
    keys = b"hs" + b"".join(TOP + DOWN * row + b"\r\r" for row in (0, 1, 8)) + b"\r"
    assert printed_strip(errands, keys + b"p") == printed_strip(errands, b"hp")
    assert cpu_seconds(errands, keys) <= limit, "the picker freezes the screen"


def check_divided_timetables(whole, divided, limit):
    strip = printed_strip(errand_trip(whole), b"bcdbhp")
    assert printed_strip(errand_trip(divided), b"bcdbhp") == strip
    assert cpu_seconds(errand_trip(divided), b"") <= limit, "the ferries' lines are slow to load"


# Running the program. A trip is its arguments.


def trip(grid, start=CORNER):
    ends = ["--from", junction_name(start), "--home", junction_name(HOME)]
    return [grid.path, *ends, *"--minutes 1440 --wind W4 --day sun --leave 17:00".split()]


def errand_trip(grid):
    arguments = trip(grid, MIDDLE)
    for at, (minutes, opens, closes) in ERRANDS.items():
        hours = f",{opens}:00-{closes}:00" if opens else ""
        arguments += ["--errand", f"{junction_name(at)},{minutes}{hours}"]
    return arguments


def typed_trip(grid, strip):
    """She has the errands, and types the ride that's on this strip."""
    cues = re.findall(r"│ +(\d+(?= x)|\*)", strip)[1:]
    return [*errand_trip(grid), "--ride", " ".join(cues)]


def cpu_seconds(arguments, keys):
    before = resource.getrusage(resource.RUSAGE_CHILDREN).ru_utime
    printed_strip(arguments, keys + b"q")
    return resource.getrusage(resource.RUSAGE_CHILDREN).ru_utime - before


# Comparing a strip or a screen with the model


def checked_arrival(grid, keys):
    """Checks the strip that these keys print, and returns when it has her home."""
    strip = printed_strip(trip(grid), keys)
    stops = [(int(x), int(y)) for x, y in re.findall(r"│ \d+ x(\d+)y(\d+)", strip)]
    assert stops[0] == CORNER and stops[-1] == HOME, strip

    time = time_after(grid, stops, LEAVES)
    metres = sum(grid.exits[at][to][0] for at, to in zip(stops, stops[1:]))
    assert f"= {metres // 1000}.{metres % 1000:03} km" in strip, strip
    assert f"home at {clock(time)}" in strip, strip
    check_last_chances(grid, strip, stops)
    return time


def check_last_chances(grid, strip, stops):
    printed = re.findall(r"ferry \S+ +│\n│    last chance (\d\d):(\d\d)", strip)
    time, margins = LEAVES, []
    for index, (at, to) in enumerate(zip(stops, stops[1:])):
        if grid.exits[at][to][1]:
            hours, minutes = map(int, printed.pop(0))
            chance = LEAVES + (hours * 3600 + minutes * 60 - LEAVES) % (24 * 3600)
            assert chance % FERRY_INTERVAL == 0 and is_in_time(grid, stops[index:], chance), strip
            assert not is_in_time(grid, stops[index:], chance + FERRY_INTERVAL), strip
            margins.append(chance - time)
        time = arrival(grid, at, to, time)

    assert not printed and spare_on(strip) == min([DEADLINE - time, *margins]) // 60 * 60, strip


def checked_arrival_with_errands(grid, keys):
    strip, stops, printed = printed_strip(errand_trip(grid), keys), [], []
    for x, y, times in re.findall(r"│ \d+ x(\d+)y(\d+)|\* errand (\S+ +│\n.*)", strip):
        if times:
            printed.append((len(stops) - 1, re.findall(r"\d\d:\d\d", times)))
        stops.append(stops[-1] if times else (int(x), int(y)))
    assert sorted(stops[index] for index, _ in printed) == sorted(ERRANDS), strip
    assert stops[0] == MIDDLE and stops[-1] == HOME, strip

    reached = [time_after(grid, stops[: count + 1], LEAVES) for count in range(len(stops))]
    for index, times in printed:
        start = errand_start(stops[index], reached[index])
        chance = start
        while is_in_time(grid, stops[index:], chance + 60):
            chance += 60
        assert times == [clock(start), clock(reached[index + 1]), clock(chance)], strip

    def can_stop(span):
        return all(is_in_time(grid, stops[i:], time + span) for i, time in enumerate(reached))

    assert can_stop(spare_on(strip)) and not can_stop(spare_on(strip) + 60), strip
    assert f"home at {clock(reached[-1])}" in strip, strip
    return reached[-1]


def count_cut_turns(grid, start):
    """Checks the time to spare of each turn from there, and returns how many a ferry cuts."""
    screen, _ = first_screen_and_strip(trip(grid, start), b"q")
    rows = re.findall(r"x(\d+)y(\d+)[^x]*?\d\d:\d\d +(\d+ h \d\d|\d+ min)", screen)
    assert len(rows) == len(grid.exits[start]), screen
    cut = 0
    for x, y, span in rows:
        to, spare = (int(x), int(y)), seconds(span)
        there = arrival(grid, start, to, LEAVES)
        uncut = (DEADLINE - soonest(grid, to, HOME, there)) // 60 * 60
        assert spare <= uncut and soonest(grid, to, HOME, there + spare) <= DEADLINE, screen
        assert spare == uncut or soonest(grid, to, HOME, there + spare + 60) > DEADLINE, screen
        cut += spare < uncut
    return cut


def spare_on(strip):
    return seconds(re.search(r"│ (.*) to spare", strip)[1])


def seconds(span):
    hours, _, minutes = span.removesuffix(" min").rpartition(" h ")
    return int(hours or 0) * 3600 + int(minutes) * 60


if __name__ == "__main__":
    main()
