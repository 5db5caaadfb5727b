"""Works out rides across a grid, for large_network.py to compare the program with.

This is a search of its own, and has to stay apart from the program's. Times are in seconds from
the midnight before she leaves.
"""
import heapq
import math

LEAVES = 17 * 3600
DEADLINE = LEAVES + 24 * 3600
FERRY_INTERVAL, CROSSING = 20 * 60, 2 * 60
HOME = (149, 149)

# In km/h, for each step east and north, at 18 km/h in a west wind of force 4.
SPEEDS = {(1, 0): 24, (-1, 0): 12, (0, 1): 18, (0, -1): 18}

# Each has its minutes, and the hours when it opens and closes. She has to wait for the last.
ERRANDS = {(70, 70): (10, 8, 23), (80, 90): (240, None, None), (100, 80): (5, 9, 12)}


def clock(time):
    return "{:02}:{:02}".format(*divmod(math.ceil(time / 60) % 1440, 60))


def arrival(grid, at, to, time):
    metres, is_ferry = grid.exits[at][to]
    if is_ferry:
        return time + -time % FERRY_INTERVAL + CROSSING
    return time + math.ceil(metres * 3600 / (SPEEDS[to[0] - at[0], to[1] - at[1]] * 1000))


def soonest(grid, start, end, ready=LEAVES):
    waiting, seen = [(ready, start)], set()
    while True:
        time, at = heapq.heappop(waiting)
        if at == end:
            return time
        if at not in seen:
            seen.add(at)
            for to in grid.exits[at]:
                heapq.heappush(waiting, (arrival(grid, at, to, time), to))


def errand_start(at, time):
    minutes, opens, closes = ERRANDS[at]
    time += -time % 60
    while opens and not opens * 3600 <= time % 86400 <= closes * 3600 - minutes * 60:
        time += 60
    return time


def errand_end(at, time):
    return errand_start(at, time) + ERRANDS[at][0] * 60


def soonest_in_order(grid, start, errands):
    at, time = start, LEAVES
    for to in errands:
        at, time = to, errand_end(to, soonest(grid, at, to, time))
    return soonest(grid, at, HOME, time)


def time_after(grid, stops, time):
    """A junction that's repeated stands for its errand."""
    for at, to in zip(stops, stops[1:]):
        time = errand_end(at, time) if at == to else arrival(grid, at, to, time)
    return time


def is_in_time(grid, stops, time):
    return time_after(grid, stops, time) <= DEADLINE
