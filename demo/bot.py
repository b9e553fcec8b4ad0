#!/usr/bin/env python3
"""A bot that starts well and then gets lost. With --wander, it gets lost at random."""
import itertools
import random
import select
import sys
import time

OPENING = [
    "West of House",
    "Kitchen",
    "You take the lamp.",
    "Cellar",
    "You take the rope.",
    "Gallery",
    "The bridge collapses behind you.",
]
MAZE = ["Twisty Passage", "You drop the lamp.", "Dead End", "You take the lamp."]

if "--wander" in sys.argv:
    lost = (random.choice(MAZE) for _ in itertools.count())
else:
    lost = itertools.cycle(MAZE)

for turn, event in enumerate(itertools.chain(OPENING, lost), 1):
    print(f"[{time.strftime('%H:%M:%S')}] turn {turn}: {event}")
    time.sleep(0.02)
    if select.select([sys.stdin], [], [], 0)[0] and sys.stdin.readline() == "save\n":
        print("Game saved.")
