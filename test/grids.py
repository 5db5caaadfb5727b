"""Makes the square networks of 22,500 junctions that large_network.py runs on."""
from dataclasses import dataclass, replace

from grid_model import FERRY_INTERVAL, clock

SIDE = 150
TIMETABLE = "00:00-23:40/20"


@dataclass(frozen=True)
class Grid:
    """A junction is an (x, y), and exits[at][to] is a link's metres and whether it's a ferry."""

    name: str
    numbers: dict
    exits: dict
    has_line_per_sailing: bool = False

    @property
    def path(self):
        return f"{self.name}.txt"


def junction_name(at):
    return "x{}y{}".format(*at)


def random_grid(name, rng, rivers=()):
    """Only ferries cross the rivers, each of which runs just west of its x."""
    numbers = {(x, y): rng.randint(1, 99) for x in range(SIDE) for y in range(SIDE)}
    exits = {at: {} for at in numbers}
    for x, y in exits:
        for to in filter(exits.__contains__, [(x + 1, y), (x, y + 1)]):
            metres, is_ferry = rng.randint(1100, 1700), rng.random() < 0.02
            is_ferry = is_ferry or (to[0] > x and to[0] in rivers)
            exits[x, y][to] = exits[to][x, y] = (metres, is_ferry)
    return written(Grid(name, numbers, exits))


def renumbered(name, grid):
    """The same network, but no fork has a number twice."""
    numbers = {(x, y): (x + 10 * y) % 99 for x, y in grid.numbers}
    return written(replace(grid, name=name, numbers=numbers))


def with_line_per_sailing(name, grid):
    """The same network, but each later sailing has a line of its own, at the end of the file."""
    return written(replace(grid, name=name, has_line_per_sailing=True))


def written(grid):
    with open(grid.path, "w") as file:
        file.writelines(f"{line}\n" for line in lines_of(grid))
    return grid


def lines_of(grid):
    for (x, y), number in grid.numbers.items():
        yield f"junction {junction_name((x, y))} {number} {51 + y / 100} {4 + x / 60}"

    ferries = []
    for at, exits in grid.exits.items():
        for to, (metres, is_ferry) in exits.items():
            if to < at:
                continue
            a, b = junction_name(at), junction_name(to)
            if not is_ferry:
                yield f"path {a} {b} {metres}"
                continue
            for ferry in f"ferry {a} {b} {metres} 2", f"ferry {b} {a} {metres} 2":
                ferries.append(ferry)
                yield f"{ferry} {'00:00' if grid.has_line_per_sailing else TIMETABLE}"

    if grid.has_line_per_sailing:
        for time in reversed(range(FERRY_INTERVAL, 24 * 3600, FERRY_INTERVAL)):
            yield from (f"{ferry} {clock(time)}" for ferry in ferries)
