# feature-slots

A fiction site has only a few featured slots, and a week in one can decide a serial novel's future.
This program shares those slots out fairly. It keeps the promises in authors' contracts, gives new
books a trial, and moves books that keep their readers up a ladder of levels. The editors describe
their site in a JSON file, and get back the week's lineup and a letter for each author that explains
it. It's a library in Stet, with a small command that drives it.

## Plan a week
Run `stet build` in this folder, which writes the command to tmp/main. This example is week 20 of a
site that has five slots on three levels, and allows each author one slot a week.

```console
$ cat demo/week.json
{
  "week": 20,
  "weekly_cap": 1,
  "levels": ["new-voices", "genre-shelf", "front-page"],
  "genres": ["fantasy", "romance", "mystery"],
  "slots": [
    {"id": "banner", "level": "front-page"},
    {"id": "fantasy-pick", "level": "genre-shelf", "genres": ["fantasy"]},
    {"id": "romance-pick", "level": "genre-shelf", "genres": ["romance"]},
    {"id": "debut", "level": "new-voices", "is_trial": true},
    {"id": "sidebar", "level": "new-voices"}
  ],
  "books": [
    {"id": "salt-crown", "author": "ann", "genres": ["fantasy"], "chapter_weeks": [9, 14, 19]},
    {"id": "salt-heir", "author": "ann", "genres": ["fantasy"], "chapter_weeks": [17, 19]},
    {"id": "night-ferry", "author": "bo", "genres": ["mystery"], "chapter_weeks": [3, 12, 18]},
    {"id": "paper-moons", "author": "cy", "genres": ["romance"], "chapter_weeks": [6, 13, 20]},
    {"id": "iron-orchard", "author": "di", "genres": ["fantasy"], "chapter_weeks": [2, 11]},
    {"id": "tea-and-ash", "author": "ed", "genres": ["romance"], "chapter_weeks": [18, 19]},
    {"id": "ninth-tide", "author": "flo", "genres": ["fantasy"], "chapter_weeks": [5, 17]}
  ],
  "promises": [
    {"id": "contract-7", "book": "night-ferry", "level": "front-page", "first_week": 16, "last_week": 20},
    {"id": "contract-9", "book": "ninth-tide", "level": "genre-shelf", "first_week": 19, "last_week": 24}
  ],
  "features": [
    {"book": "iron-orchard", "level": "new-voices", "week": 12, "readers": {"reached": 900, "kept": 90}},
    {"book": "ninth-tide", "level": "new-voices", "week": 15, "readers": {"reached": 1100, "kept": 176}},
    {"book": "paper-moons", "level": "new-voices", "week": 17, "readers": {"reached": 800, "kept": 232}},
    {"book": "salt-crown", "level": "new-voices", "week": 18, "readers": {"reached": 1200, "kept": 420}}
  ]
}
```

The command prints the lineup, and then every author's letter. This is the lineup:

```console
$ tmp/main demo/week.json | head -n 8
Week 20

SLOT          LEVEL        BOOK         AUTHOR  WHY
banner        front-page   night-ferry  bo      due promise
fantasy-pick  genre-shelf  salt-crown   ann     promotion
romance-pick  genre-shelf  paper-moons  cy      promotion
debut         new-voices   tea-and-ash  ed      trial
sidebar       new-voices   ninth-tide   flo     rotation
```

night-ferry has the banner because its contract ends this week. salt-crown and paper-moons kept the
largest shares of their readers at the lowest level, so they climb to the next. tea-and-ash has
never been featured, so it gets a trial, and ninth-tide takes the slot that's spare.

With `--author`, the command prints just one letter, which is ready to send:

```console
$ tmp/main demo/week.json --author ann
For ann, week 20
  salt-crown: featured in fantasy-pick
    It earned level genre-shelf by the readers that it kept one level down.
    At level new-voices in week 18, it kept 420 of 1,200 readers (35.0%), beating 3 of 3 other books there. That earns it a place in line for level genre-shelf.
  salt-heir: not featured
    It didn't get a trial: every slot that suits it was taken before its turn, at number 2 in line.
    It didn't get a spare slot at level new-voices: your other books had reached your cap of 1 slot a week.
```

Add `--json` to get the plan or the letter as data. If you name no file, the command reads standard
input. It exits with 1 if a promise is missed or blocked, though it still prints the plan. It exits
with 2 for bad input, and with 3 if its output was lost.

## Plan the next week
The program saves nothing, so each week's lineup has to go into the next week's input. That's how it
knows who has had a trial, and which promises were kept. Set `week` to 21, add any new chapters, and
add an entry to `features` for each book in the lineup. Leave out `readers` until you've counted how
many the feature reached, and how many of those the book kept. demo/next-week.json adds these:

```json
{"book": "night-ferry", "level": "front-page", "week": 20},
{"book": "salt-crown", "level": "genre-shelf", "week": 20, "readers": {"reached": 3000, "kept": 900}},
{"book": "paper-moons", "level": "genre-shelf", "week": 20, "readers": {"reached": 2500, "kept": 500}},
{"book": "tea-and-ash", "level": "new-voices", "week": 20, "readers": {"reached": 1000, "kept": 310}},
{"book": "ninth-tide", "level": "new-voices", "week": 20}
```

```console
$ tmp/main demo/next-week.json | head -n 8
Week 21

SLOT          LEVEL        BOOK         AUTHOR  WHY
banner        front-page   night-ferry  bo      rotation
fantasy-pick  genre-shelf  ninth-tide   flo     open promise
romance-pick  genre-shelf  tea-and-ash  ed      promotion
debut         new-voices   salt-heir    ann     trial
sidebar       new-voices   paper-moons  cy      rotation
```

tea-and-ash did well in its trial, so it climbs, and the trial slot goes to salt-heir. The promise
to night-ferry is still in the input, but it's no longer owed, because week 20 kept it. Any feature
of the promised book keeps a promise, if it's at exactly that level and within the promise's weeks.
One feature keeps only one promise, which is the one with the nearest deadline.

**A kept promise has to stay in the input while another promise of the same book and level overlaps
it.** Otherwise its feature keeps the other one, and there's no warning. Say that a book is promised
the front page once in weeks 10 to 12 and once in weeks 10 to 20, and was there in week 11. With
both promises in the input, it's owed the front page again by week 20. If you remove the first, week
11 keeps the second, and the book loses a feature that it was promised.

## The input
Weeks are consecutive whole numbers, such as weeks since the site's launch.

| Field | What it holds |
|-|-|
| `week` | This is the week to plan. |
| `weekly_cap` | This is the most slots that one author may have in a week. |
| `levels` | These are the names of the ladder's levels, lowest first. |
| `genres` | These are the names of all the genres. |
| `slots` | Each has an `id` and a `level`, and may have `genres` and `is_trial`. A slot with no genres takes any book. |
| `books` | Each has an `id`, an `author`, `genres` and `chapter_weeks`. |
| `promises` | Each has an `id`, a `book`, a `level`, a `first_week` and a `last_week`. It's *open* from the first of those weeks to the last. |
| `features` | Each has the `book`, `level` and `week` of an earlier feature, and may have `readers`, with `reached` and `kept`. |
| `closures` | This is optional. Each has a `slot`, a `first_week` and a `last_week`. |
| `holds` | This is optional. Each has a `book`, a `first_week` and a `last_week`. |
| `picks` | This is optional. Each has a `book`, a `level` and a `week`. |
| `policy` | This is optional, and may have any of the settings below. |

| Setting | Default | What it means |
|-|-|-|
| `active_weeks` | 4 | A book has *stalled* unless it has a chapter that's at most this many weeks old. |
| `lookback_weeks` | 12 | A feature is *recent*, and counts on the ladder, for this many weeks. |
| `min_readers` | 100 | A feature that reached fewer readers isn't compared. |
| `strong_percent` | 50 | A strong book beats or ties with at least this percentage of the others. |
| `rest_weeks` | 0 | A book sits out this many weeks after a feature. |

## How slots are given out
Books ask for slots in seven rounds. The lineup's WHY column gives the round that placed each book,
which is called its *ground*. A slot that nobody may have stays empty.

| Round | Who asks | Who goes first |
|-|-|-|
| due promise | A promise that's open asks if it has no later week that isn't blocked. | As many as possible are kept, favoring those that opened first. |
| pressing promise | A promise asks if a look-ahead finds no room for it in the later weeks. | The nearest deadline goes first. |
| trial | A *newcomer*, which is a book that has never been featured, asks for a trial slot unless it's picked this week. | Authors with the fewest trials so far this week go first, then those who have never been featured, and then the longest wait. |
| pick | Each of the editors' picks for this week asks for any slot at its level. | They go in the order that they're listed. |
| promotion | A book with a strong result asks for the next level up. | The top level goes first, and then the largest share of readers kept. |
| open promise | A promise that's open, and could still wait, asks for its level. | The nearest deadline goes first. |
| rotation | Any book asks for a spare slot at the lowest level, or at any level up to the highest that it was recently at. | The top level goes first. Weak results go last, except at the lowest level, and otherwise the longest wait goes first. |

A book is *available* unless it has stalled, is held or is resting. Only the first two rounds take a
book that has stalled or is resting, and no round takes one that's held. A book that has been placed
may be moved within its level to make room for another, but it's never dropped. While trials are
being given out, one may also be moved to a trial slot at another level.

### Results
A book's result at a level is the share of readers that its latest compared feature there kept.
Shares are compared exactly, and a book needn't be available for its result to count. By default, a
result is *strong* if it beats or ties with at least half of the other books at that level, and
beats at least one. It's *weak* if it isn't strong and another book there kept a larger share.

### Moving up
A promoted book keeps its turn in the rotation at each level above its promotion, unless the
promotion keeps a promise. If that turn gets it a slot, it *moves up*, and is there by rotation. The
slot that it leaves is offered at once to the books that have none. Promotions are asked first and
then open promises, each in their usual order, and if none takes the slot, it's spare. A book that a
promise or a pick placed doesn't move up.

### Rests
A book is *resting* if its latest feature, at any level, is at most `rest_weeks` old. It sits the
week out, even if a slot stays empty, and a pick of it is unmet. Its results still expire as usual,
and its author's other books don't rest with it. With `"policy": {"rest_weeks": 2}` added to
demo/week.json, ann's letter says this of salt-crown:

    It's resting through week 20, after its feature in week 18.

Only a due or pressing promise interrupts a rest, and the letter then says so instead. Books that
aren't resting are brought forward first. A resting one is only brought forward when the later
weeks, with the rests set aside, seem to have no room for it, even in a trial slot.

If a rest is at least as long as the look-back, every result expires before its book may use it. On
a site with two or more levels, the command then begins its messages on standard error with this
one, and plans the week as usual:

    feature-slots: no book can be promoted, since rest_weeks isn't less than lookback_weeks

### The calendar
Editors can close a slot, hold a book back, or pick a book for a level. A span of weeks includes
both ends, and spans may overlap or be of any length. demo/calendar.json is demo/week.json with
these lists added:

```json
"closures": [
  {"slot": "sidebar", "first_week": 20, "last_week": 21},
  {"slot": "fantasy-pick", "first_week": 21, "last_week": 26}
],
"holds": [{"book": "paper-moons", "first_week": 19, "last_week": 22}],
"picks": [
  {"book": "tea-and-ash", "level": "genre-shelf", "week": 20},
  {"book": "salt-crown", "level": "front-page", "week": 20}
]
```

```console
$ tmp/main demo/calendar.json | head -n 10
Week 20

SLOT          LEVEL        BOOK         AUTHOR  WHY
banner        front-page   night-ferry  bo      due promise
fantasy-pick  genre-shelf  ninth-tide   flo     due promise
romance-pick  genre-shelf  tea-and-ash  ed      pick
debut         new-voices   salt-heir    ann     trial
sidebar       new-voices   (closed)

UNMET: pick of front-page for salt-crown
```

A week is *blocked* for a promise if its book is held, or if some slots suit it and all of those are
closed. A promise's other weeks are *eligible*. The promise to ninth-tide runs to week 24, but its
only slot closes next week, so it's due now. paper-moons has a strong result, and its author is told
that it's on hold. A pick needs a recent chapter but no result, so tea-and-ash skips a rung. Genres
and the cap still apply to a pick, and salt-crown's author has reached the cap.

### Warnings
Warnings follow the lineup, in this order. In JSON they're four lists of the input's entries, which
are always there, and a closed slot has `"closed": true`.

| Warning | In JSON | What it means | Exit code |
|-|-|-|-|
| MISSED | `missed_promises` | A promise's `last_week` is this one, and it wasn't kept. | 1 |
| LAPSED | `lapsed_promises` | A promise's `last_week` has passed, and it wasn't kept. | 0 |
| BLOCKED | `blocked_promises` | A promise is still owed and ends later, but has only blocked weeks left. It needn't be open yet. | 1 |
| UNMET | `unmet_picks` | A book that's picked for this week has no slot at that level, for any reason. | 0 |

## Known limits
- **The look-ahead can miss a promise that could have been kept.** It's a quick estimate, which
  supposes that later weeks have the site's slots, apart from those that are closed, and ignores
  picks. Even with no rest set, it can go wrong when as few as four promises compete for the same
  slots, books or caps, or rarely three with a calendar. It can also bring a promise forward, give
  it a trial slot or interrupt a rest, when a perfect schedule wouldn't have.
- **Such misses aren't rare when authors have several contracts.** A review simulated eight-week
  seasons on six slots, each with about 36 promises that could all be kept. With four books to an
  author and a cap of 1, it saw a miss in 63 of 1,500 seasons. It saw one in 9 when genres were the
  constraint instead, and in none with neither.
- **A miss is only reported in the promise's last eligible week, even if it was certain before.**
  There's no earlier warning, and the exit code stays 0, if no slot suits a promised book's genres,
  or if two books are promised the only slot for the same single week.
- **One author can get two trials while another gets none.** That happens if the first author's
  first trial takes the only slot that suits the other's newcomer, even when a different choice
  would have given them one each.
- **Two spellings of an author's name get a cap each, with no warning.** Names are compared exactly,
  so "Zoë" with a combining accent and "Zoë" without one are two authors. Use your database's ids.
- **It's slow when hundreds of books move up at once.** A site with 100,000 books, 200 slots and ten
  years of history takes about a second, with or without a calendar or rests that last a billion
  weeks (test/large.py). But each book that moves up costs another pass over those in line for the
  level that it leaves. So 500 of them, with 10,000 in line and 1,000 slots, take about 14 seconds.

NOTES.md lists the rules that must always hold, and the finer ones that this page leaves out.

## Use it as a library
The library's callers have to be within this project. A module in src/ can plan a week like this:

```stet
import json
import ./input { Input }
import ./planner
import ./report { Report }
import ./site { Site }

pub fn plan_week(source: Str) -> Report {
  site = Site(json.decode_strict<Input>(source))  // Fails on a mistake, and says where it is.
  Report(site, planner.plan(site))
}
```

You can also build an `Input` directly. A `Plan` has the lineup of the open slots, the record of
turns and each comparison as data, and `plan.lineup.features(week)` gives the features to add to the
next week's input. `ladder.is_stopped_by_rests(site)` says whether to warn of a long rest.

## What's proved
`stet prove` proves these statements for every plan, whatever the policy, the ladder and the
calendar. The proofs start from a `Site`, after the input has been read, and they don't say that the
planner never panics or always finishes. A closed slot isn't counted among the week's slots.

### The lineup
- A held book is never featured, and a closed slot is never filled.
- A slot holds at most one book, of a genre that it takes, and no book is in two slots.
- No author has more slots than the cap.
- A book only rests in the `rest_weeks` weeks after one of its own features, so with no rest set,
  none does. In those weeks it has no slot, except for a due or pressing promise.
- No book loses a slot that the plan's own record of turns says it was given, except by moving up to
  a higher level from a promotion that keeps no promise.
- No round after the trials changes the level of a trial.
- When the library says that rests stop the ladder, no book is due a promotion.
- The `Report` has the plan's lineup, with every other slot marked as closed. It lists each promise
  that the plan calls missed or blocked.

### Promises and picks
- A promise is owed until a feature keeps it. Past features are taken in order of week, and each
  keeps one promise if it can, which is the one with the nearest deadline.
- An owed promise on its last eligible week never loses to a pick or any other discretionary choice,
  even if its book is resting. It gets a slot unless its book is held, no slot suits it, or other
  due promises have taken its book, its author's cap or every slot that suits it.
- An owed promise on its `last_week` is reported as missed if its book gets no slot at that level.
- An owed promise that ends later, and has only blocked weeks left, is reported as blocked if it
  isn't open yet or its book gets no slot at that level.
- The `Plan` never calls a promise kept this week unless its book has a slot at its level, and never
  calls one blocked while it has a later week that isn't.
- The unmet picks are exactly this week's picks whose books have no slot at that level.

### Comparisons
- Books are only compared with those at the same level, and a promotion rests only on the
  comparisons one level down. Features at other levels can still set how long a book has waited,
  start a rest, use up a strong result, or earn a different level.
- Equal shares at a level are judged alike. A book that nobody beat there is strong, if it beat
  anyone.

### Why a book has its slot
The ground in the WHY column is always true, so nobody skips a rung without a promise, a trial or a
pick.

- A book that's there for a **due promise** has an owed, open promise of that level, whose later
  weeks, if it has any, are all blocked.
- A book that's there for a **pressing promise** has an owed, open promise of that level that isn't
  due, and whose later weeks are all blocked or crowded.
- A book that has a **trial** is available, has never been featured, isn't picked this week, and is
  in a trial slot.
- A book that's there as a **pick** is available, and is picked for that level and this week.
- A book that has a **promotion** is available, has a strong result one level down, and hasn't been
  above that level since.
- A book that's there for an **open promise** is available, and has an owed, open promise of that
  level that isn't due.
- A book that's there by **rotation** is available, and either is at the lowest level or was
  recently featured at least as high.

A week is *crowded* for a promise if too many owed promises are open in it, counting that one. Too
many means two for its book, more than the cap for its author, or more at its level than there are
slots that suit it. Trial slots only count as room if no ordinary slot suits it or its book is
resting. Books that are held in that week don't count, and nor do slots that are closed in it. This
is a loose limit, since one rival can crowd many weeks.

### Who goes first
A book is *passed over* in a round if it has that round's ground, but the round ends with no slot
for it, and with its author still under the cap.

- A book is only passed over if every slot that it asked for, and that suits it, was taken in that
  round or an earlier one. This isn't proved for a pressing promise, and a slot that was taken can
  still come free when its book moves up.
- While an author has no trial, nobody's second trial has a slot that suits a newcomer of theirs
  that was passed over. The plan's own record of turns says which trial is the second.
- A pick is never passed over for one that's listed later.
- In its own round, a promotion is never passed over for one whose book beat fewer books one level
  down, and an open promise is never passed over for one with a later deadline.
- A slot that a book leaves by moving up never ends up empty, or given by rotation, while it suits a
  promotion or an open promise whose book still has no slot and whose author is still under the cap.
- No slot stays empty while it suits a promoted book that may move up to it.
- Above the lowest level, a book with a weak result there never takes a spare slot from one that
  isn't weak there, was recently featured at least as high, and was passed over or may move up.
- Nor does a weak book's spare slot there use up its author's cap ahead of a book of theirs that
  isn't weak there. The exception is a weak book that moved up, which has had its place under the
  cap since its promotion.

Apart from moving up, these statements don't stop a book that has a slot from losing a better one.
For example, a newcomer's trial can be at a lower level than it was promised.

## What's only tested
`stet test --scripts` runs the tests. Most of them plan random sites, each without a calendar and
with one. Some of those sites vary every setting, and some are crowded with contracts, newcomers,
rests or results. None of the following is proved.

**The letters and the command.**
- Each sentence of a letter is true, none is left out, and none names another author's book. That
  includes the weeks that it gives for a rest, and the numbers in line.
- A promise that has its slot isn't reported as missed or blocked, and the `Report` lists no more
  such promises than the plan does. One of this week's slots keeps only one promise, and lapsed
  promises are reported.
- Whenever a rest stops the ladder, the library says so and the command prints its warning.
- Examples test how the input is read and checked, the printed text and JSON, and the exit codes.

**The order of turns.**
- A search of every lineup shows that as many due promises are kept as could be, and that none is
  missed for one that opened later.
- An author with no trial couldn't have had one if every second trial were taken away, even by
  moving the other books.
- Picks make no difference to which promises are placed as due or pressing.
- The plan agrees with a plain model of the week, in src/model.tests. That covers exactly which
  promises are pressing, the whole order of the trials and of the rotation, who gets a slot that's
  left, and how ties in a line are broken. It also covers which of an author's books get the places
  under their cap in one round, of which only the rule on weak results is proved.
- The model also shows that books are moved whenever they may be to make room, so a promise only
  keeps a newcomer out of a trial slot if it has nowhere else to go that week. The program checks
  each move between slots as it runs.

**The look-ahead.** It's only tested that the promises which need it are brought forward, and
resting books last. These tests try every schedule.
- The promises that could have run now, but were left to wait, all have room later. They have it in
  ordinary slots if they could have had one now.
- Where genres, holds, rests, the cap and repeated books don't come into it, no promise is pressing
  if all could wait. With rests but none of the others, no pressing promise interrupts a rest if
  bringing other books forward would do.
- Over a whole season with no rests, three promises are all kept if any schedule could keep them,
  and no newcomer loses a trial to one if the ordinary slots could keep them all. Those seasons have
  no calendar, or one that takes a whole week off.
- With a rest set and no calendar, three promises are kept if any schedule could keep them with the
  rests set aside. Two are kept whatever the calendar, with or without a rest.
