#!/usr/bin/env python3
"""Plans a week for a large site with the built program, alone, with rests and with a calendar, and checks it.

To time another size, pass the numbers of books, slots, promises and past weeks.
"""
import collections
import json
import os
import random
import subprocess
import sys
import time

book_count, slot_count, promise_count, week = map(int, sys.argv[1:] or [100_000, 200, 2_000, 500])
rng = random.Random(1)
levels = ["new", "shelf", "genre", "front"]
genres = [f"genre{n}" for n in range(20)]

slots = [
    {"id": f"slot{n}", "level": levels[n % 4], "genres": rng.sample(genres, n % 3), "is_trial": n % 8 == 0}
    for n in range(slot_count)
]
books = [
    {
        "id": f"book{n}",
        "author": f"author{rng.randrange(book_count // 3)}",
        "genres": rng.sample(genres, 2),
        "chapter_weeks": [rng.randrange(week) for _ in range(10)] + [week - rng.randrange(7)],
    }
    for n in range(book_count)
]
features = [
    {"book": book["id"], "level": slot["level"], "week": past, "readers": {"reached": 1000, "kept": rng.randrange(500)}}
    for past in range(week)
    for slot, book in zip(slots, rng.sample(books, slot_count))
]
promises = [
    {"id": f"promise{n}", "book": book["id"], "level": rng.choice(levels), "first_week": week, "last_week": week + n % 26}
    for n, book in enumerate(rng.choices(books, k=promise_count))
]
site = {
    "week": week, "weekly_cap": 2, "levels": levels, "genres": genres,
    "slots": slots, "books": books, "promises": promises, "features": features,
}


def plan(site, exit_code):
    source = json.dumps(site)
    started = time.monotonic()
    run = subprocess.run([os.environ["PROGRAM"], "--json"], input=source, capture_output=True, text=True)
    print(f"{len(source) // 1_000_000} MB planned in {time.monotonic() - started:.1f} s")
    assert run.returncode == exit_code, run.stderr

    report = json.loads(run.stdout)
    holders = [entry["holder"] for entry in report["lineup"] if "holder" in entry]
    assert len({holder["book"] for holder in holders}) == len(holders)
    assert max(collections.Counter(holder["author"] for holder in holders).values()) <= 2
    assert sum(len(explanation["books"]) for explanation in report["explanations"]) == len(site["books"])
    return report


def placed(report):
    return {(entry["holder"]["book"], entry["level"]) for entry in report["lineup"] if "holder" in entry}


kept = placed(plan(site, 0))
assert len(kept) == slot_count
assert all((p["book"], p["level"]) in kept for p in promises if p["last_week"] == week)

# The same site with a rest of a billion weeks, which only a due or pressing promise interrupts.
resting = {feature["book"] for feature in features}
due = {(p["book"], p["level"]) for p in promises if p["last_week"] == week}
report = plan({**site, "policy": {"rest_weeks": 1_000_000_000}}, 0)
kept = placed(report)
pressing = placed({"lineup": [e for e in report["lineup"] if e.get("holder", {}).get("ground") == "pressing_promise"]})
assert due <= kept and not any(book in resting for book, _ in kept - due - pressing)
assert any(book in resting for book, _ in due)

# The same site with a calendar. Every slot closes for a billion weeks, half of the promises run to
# the end of that, and one book in ten is held for as long.
far = week + 1_000_000_000
closed = {slot["id"] for slot in slots[::10]}
held = {book["id"] for book in books[::10]}
for promise in promises[1::2]:
    promise["last_week"] = far
site["closures"] = [{"slot": slot, "first_week": week, "last_week": week} for slot in sorted(closed)] + [
    {"slot": slot["id"], "first_week": week + 26 + n, "last_week": far - n} for slot in slots for n in range(100)
]
site["holds"] = [{"book": book, "first_week": week, "last_week": far} for book in sorted(held)]
site["picks"] = [{"book": book["id"], "level": rng.choice(levels), "week": week} for book in books[::99]]

report = plan(site, 1)
kept = placed(report)
assert {entry["slot"] for entry in report["lineup"] if "closed" in entry} == closed
assert len(kept) == slot_count - len(closed) and not any(book in held for book, _ in kept)
assert {p["id"] for p in report["missed_promises"] + report["blocked_promises"]} == {
    p["id"] for p in promises if p["book"] in held
}
assert report["unmet_picks"] == [p for p in site["picks"] if (p["book"], p["level"]) not in kept]

# A site where every book has a result, and half of the slots are left by promoted books that move up.
half = slot_count // 2
climbers = [{"id": book["id"], "author": book["id"], "chapter_weeks": [week]} for book in books[::10]]
report = plan({
    "week": week, "weekly_cap": 1, "levels": levels, "books": climbers,
    "slots": [{"id": f"{level}{n}", "level": level} for level in ["shelf", "front"] for n in range(half)],
    "features": [{"book": book["id"], "level": "front", "week": week - 2} for book in climbers[:half]] + [
        {"book": book["id"], "level": "new", "week": week - 1, "readers": {"reached": book_count, "kept": book_count - n}}
        for n, book in enumerate(climbers)
    ],
}, 0)
assert placed(report) == {(book["id"], "front" if n < half else "shelf") for n, book in enumerate(climbers[:2 * half])}
