#!/usr/bin/env python3
"""Plans a week for large sites with the built program, $PROGRAM, and checks each plan.

There are four scenarios: plain, rests, calendar and moving_up. Each makes its own site, so any can
be run alone, as with `--only rests`. To time another size, pass the numbers of books, slots,
promises and past weeks.
"""
import argparse
import collections
import json
import os
import random
import subprocess
import time

Size = collections.namedtuple("Size", "books slots promises weeks")

LEVELS = ["new", "shelf", "genre", "front"]
GENRES = [f"genre{n}" for n in range(20)]
BILLION = 1_000_000_000


def random_site(size, rng):
    """A site whose every slot was filled in every past week, with promises for the next 26."""
    week = size.weeks
    slots = [
        {"id": f"slot{n}", "level": LEVELS[n % 4], "genres": rng.sample(GENRES, n % 3), "is_trial": n % 8 == 0}
        for n in range(size.slots)
    ]
    books = [
        {
            "id": f"book{n}",
            "author": f"author{rng.randrange(size.books // 3)}",
            "genres": rng.sample(GENRES, 2),
            "chapter_weeks": [rng.randrange(week) for _ in range(10)] + [week - rng.randrange(7)],
        }
        for n in range(size.books)
    ]
    features = [
        {"book": book["id"], "level": slot["level"], "week": past, "readers": {"reached": 1000, "kept": rng.randrange(500)}}
        for past in range(week)
        for slot, book in zip(slots, rng.sample(books, size.slots))
    ]
    promises = [
        {"id": f"promise{n}", "book": book["id"], "level": rng.choice(LEVELS), "first_week": week, "last_week": week + n % 26}
        for n, book in enumerate(rng.choices(books, k=size.promises))
    ]
    return {
        "week": week, "weekly_cap": 2, "levels": LEVELS, "genres": GENRES,
        "slots": slots, "books": books, "promises": promises, "features": features,
    }


def plan(site, exit_code):
    """Runs the program, checks the rules that every plan keeps, and returns its report."""
    source = json.dumps(site)
    started = time.monotonic()
    run = subprocess.run([os.environ["PROGRAM"], "--json"], input=source, capture_output=True, text=True)
    print(f"{len(source) // 1_000_000} MB planned in {time.monotonic() - started:.1f} s")
    assert run.returncode == exit_code, run.stderr

    report = json.loads(run.stdout)
    holders = [entry["holder"] for entry in report["lineup"] if "holder" in entry]
    assert len({holder["book"] for holder in holders}) == len(holders)
    assert max(collections.Counter(holder["author"] for holder in holders).values()) <= site["weekly_cap"]
    assert sum(len(explanation["books"]) for explanation in report["explanations"]) == len(site["books"])
    return report


def placements(report, ground=None):
    """The books that have slots, each with its level. Given a ground, only those placed on it."""
    return {
        (entry["holder"]["book"], entry["level"])
        for entry in report["lineup"]
        if "holder" in entry and ground in (None, entry["holder"]["ground"])
    }


def due_promises(site):
    return {(p["book"], p["level"]) for p in site["promises"] if p["last_week"] == site["week"]}


def plain(size):
    """With no rests and no calendar, every slot is filled and every due promise is kept."""
    site = random_site(size, random.Random(1))

    placed = placements(plan(site, 0))
    assert len(placed) == size.slots
    assert due_promises(site) <= placed


def rests(size):
    """A rest of a billion weeks is only interrupted by a due or pressing promise."""
    site = random_site(size, random.Random(1))
    site["policy"] = {"rest_weeks": BILLION}
    resting = {feature["book"] for feature in site["features"]}
    due = due_promises(site)

    report = plan(site, 0)
    placed = placements(report)
    assert due <= placed
    assert not any(book in resting for book, _ in placed - due - placements(report, "pressing_promise"))
    assert any(book in resting for book, _ in due)


def calendar(size):
    """Every slot will close for a billion weeks, and one in ten is closed now. Half of the promises
    run to the end of those weeks, and one book in ten is held for as long."""
    rng = random.Random(1)
    site = random_site(size, rng)
    week = site["week"]
    far = week + BILLION
    closed = {slot["id"] for slot in site["slots"][::10]}
    held = {book["id"] for book in site["books"][::10]}
    for promise in site["promises"][1::2]:
        promise["last_week"] = far
    site["closures"] = [{"slot": slot, "first_week": week, "last_week": week} for slot in sorted(closed)] + [
        {"slot": slot["id"], "first_week": week + 26 + n, "last_week": far - n}
        for slot in site["slots"]
        for n in range(100)
    ]
    site["holds"] = [{"book": book, "first_week": week, "last_week": far} for book in sorted(held)]
    site["picks"] = [{"book": book["id"], "level": rng.choice(LEVELS), "week": week} for book in site["books"][::99]]

    report = plan(site, 1)
    placed = placements(report)
    assert {entry["slot"] for entry in report["lineup"] if "closed" in entry} == closed
    assert len(placed) == size.slots - len(closed) and not any(book in held for book, _ in placed)
    assert {p["id"] for p in report["missed_promises"] + report["blocked_promises"]} == {
        p["id"] for p in site["promises"] if p["book"] in held
    }
    assert report["unmet_picks"] == [p for p in site["picks"] if (p["book"], p["level"]) not in placed]


def moving_up(size):
    """A tenth as many books all have results, and promoted books move up out of half of the slots."""
    week = size.weeks
    half = size.slots // 2
    ids = [f"book{n}" for n in range(0, size.books, 10)]
    site = {
        "week": week, "weekly_cap": 1, "levels": LEVELS,
        "books": [{"id": book, "author": book, "chapter_weeks": [week]} for book in ids],
        "slots": [{"id": f"{level}{n}", "level": level} for level in ["shelf", "front"] for n in range(half)],
        "features": [{"book": book, "level": "front", "week": week - 2} for book in ids[:half]] + [
            {"book": book, "level": "new", "week": week - 1, "readers": {"reached": size.books, "kept": size.books - n}}
            for n, book in enumerate(ids)
        ],
    }

    placed = placements(plan(site, 0))
    assert placed == {(book, "front" if n < half else "shelf") for n, book in enumerate(ids[:2 * half])}


def main():
    scenarios = {scenario.__name__: scenario for scenario in [plain, rests, calendar, moving_up]}
    parser = argparse.ArgumentParser(description=__doc__)
    parser.add_argument("--only", choices=scenarios)
    for name, default in zip(Size._fields, [100_000, 200, 2_000, 500]):
        parser.add_argument(name, type=int, nargs="?", default=default)
    args = parser.parse_args()

    for name in [args.only] if args.only else scenarios:
        print(f"{name}: ", end="", flush=True)
        scenarios[name](Size(args.books, args.slots, args.promises, args.weeks))


if __name__ == "__main__":
    main()
