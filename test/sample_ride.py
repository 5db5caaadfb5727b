#!/usr/bin/env python3
"""Rides home through the sample network, and checks that only the strip goes to standard output."""
from pathlib import Path

from keyboard import first_screen_and_strip, printed_strip, run

network = Path(__file__).resolve().parent.parent / "networks" / "rivierenland.txt"
options = "--from 1 --home 99 --minutes 90 --wind SW4 --day fri --leave 17:00"
strip = printed_strip([network, *options.split()], b"hp")
assert strip.startswith("┌") and strip.endswith("┘\n") and "\x1b" not in strip, strip
assert "01 Kantoorpark" in strip and "99 Thuis" in strip, strip

# A typed ride prints the same strip, and a notice about it is on the very first screen.
typed = [network, *options.split(), "--ride"]
assert printed_strip([*typed, "23-27-47-52-74-88-99"], b"p") == strip
screen, _ = first_screen_and_strip([*typed, "23 99 27"], b"q")
assert "No turn from 23 Station goes to 99." in " ".join(screen.split()), screen

# If the disk is full, she's told that she has no strip.
commute = "--from 1 --home Thuis --minutes 120 --wind SW4 --day mon --leave 17:00"
with open("/dev/full", "w") as full_disk, open("errors.txt", "w") as errors:
    exit_code, _ = run([network, *commute.split()], b"hp", full_disk, errors)
message = Path("errors.txt").read_text()
assert exit_code == 1 and "can't print the strip" in message, message
