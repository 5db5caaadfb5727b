#!/usr/bin/env python3
"""Rides home through the sample network, and checks that only the strip goes to standard output."""
from pathlib import Path

from keyboard import printed_strip

network = Path(__file__).resolve().parent.parent / "networks" / "rivierenland.txt"
options = "--from 1 --home 99 --minutes 90 --wind SW4 --day fri --leave 17:00"
strip = printed_strip([network, *options.split()], b"hp")
assert strip.startswith("┌") and strip.endswith("┘\n") and "\x1b" not in strip, strip
assert "01 Kantoorpark" in strip and "99 Thuis" in strip, strip
