#!/usr/bin/env python3
"""Plans a week for a large site with the built program, and checks the lineup.

To time another size, pass the numbers of books, slots, promises and past weeks.
"""
import collections
import json
import os
import random
import subprocess
import sys
import time

book_count, slot_count, promise_count, week = map(int, sys.argv[1:] or [100_000, 200, 2_000, 500])
rng = random.Random(1)
levels = ["new", "shelf", "genre", "front"]
genres = [f"genre{n}" for n in range(20)]

slots = [
    {"id": f"slot{n}", "level": levels[n % 4], "genres": rng.sample(genres, n % 3), "is_trial": n % 8 == 0}
    for n in range(slot_count)
]
books = [
    {
        "id": f"book{n}",
        "author": f"author{rng.randrange(book_count // 3)}",
        "genres": rng.sample(genres, 2),
        "chapter_weeks": [rng.randrange(week) for _ in range(10)] + [week - rng.randrange(7)],
    }
    for n in range(book_count)
]
features = [
    {"book": book["id"], "level": slot["level"], "week": past, "readers": {"reached": 1000, "kept": rng.randrange(500)}}
    for past in range(week)
    for slot, book in zip(slots, rng.sample(books, slot_count))
]
promises = [
    {"id": f"promise{n}", "book": book["id"], "level": rng.choice(levels), "first_week": week, "last_week": week + n % 26}
    for n, book in enumerate(rng.choices(books, k=promise_count))
]
site = {
    "week": week, "weekly_cap": 2, "levels": levels, "genres": genres,
    "slots": slots, "books": books, "promises": promises, "features": features,
}

source = json.dumps(site)
started = time.monotonic()
run = subprocess.run([os.environ["PROGRAM"], "--json"], input=source, capture_output=True, text=True)
print(f"{len(source) // 1_000_000} MB planned in {time.monotonic() - started:.1f} s")
assert run.returncode == 0, run.stderr

report = json.loads(run.stdout)
holders = [entry["holder"] for entry in report["lineup"]]
assert len({holder["book"] for holder in holders}) == slot_count
assert max(collections.Counter(holder["author"] for holder in holders).values()) <= 2
assert sum(len(explanation["books"]) for explanation in report["explanations"]) == book_count

placed = {(entry["holder"]["book"], entry["level"]) for entry in report["lineup"]}
assert all((p["book"], p["level"]) in placed for p in promises if p["last_week"] == week)
