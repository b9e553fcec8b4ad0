#!/usr/bin/env python3
"""A bot that starts well and then gets lost. With --wander, it gets lost at random.

With --noisy, it labels its rooms, and adds a drifting reward and lines of statistics.
"""
import itertools
import random
import select
import sys
import time

OPENING = [
    "West of House",
    "Kitchen",
    "You take the lamp.",
    "Cellar",
    "You take the rope.",
    "Gallery",
    "The bridge collapses behind you.",
]
MAZE = ["Twisty Passage", "You drop the lamp.", "Dead End", "You take the lamp."]

if "--wander" in sys.argv:
    lost = (random.choice(MAZE) for _ in itertools.count())
else:
    lost = itertools.cycle(MAZE)

for turn, event in enumerate(itertools.chain(OPENING, lost), 1):
    if "--noisy" in sys.argv:
        if turn % 3 == 0:
            print(f"stats: {turn * 29} nodes")
        if not event.endswith("."):
            event = f"room={event}, reward={-turn / 100:.2f}"
    print(f"[{time.strftime('%H:%M:%S')}] turn {turn}: {event}")
    time.sleep(0.02)
    if select.select([sys.stdin], [], [], 0)[0] and sys.stdin.readline() == "save\n":
        print("Game saved.")
