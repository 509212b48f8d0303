# feature-slots

Shares a fiction site's few featured slots among its serial novels. Editors supply the slots, the
books and their chapter updates, the contracts' promises, the readers that books kept after earlier
features, and their own calendar. It returns the week's lineup, and an explanation for each author.

Build it with `stet build`, which writes tmp/main. Then:

    tmp/main demo/week.json                # the lineup, and every author's explanation
    tmp/main demo/week.json --author ann   # one explanation, ready to send
    tmp/main demo/week.json --json         # the same as data, with or without --author

With no file it reads standard input. It exits with 1 if a promise is missed or blocked
(the plan is still printed), with 2 for bad input, and with 3 if output was lost.

## How slots are given out
Books ask for slots in seven rounds. A book that's placed may be moved within its level to make room
for another, but is never dropped. While trials are being given out, one may also be moved to a
trial slot at another level.

| Round | Who asks | In what order |
|-|-|-|
| due promise | open promises with no later week that isn't blocked | so as to keep the most, favoring those that opened first |
| pressing promise | promises that the later weeks seem to have no room for | nearest deadline |
| trial | books that have never been featured and aren't picked this week, for the trial slots | authors with the fewest trials so far this week, then those who have never been featured, then longest wait |
| pick | the editors' picks for this week, for any slot at that level | as listed |
| promotion | strong books, for the next level up | top level first, then the share of readers kept |
| open promise | promises that could still wait | nearest deadline |
| rotation | any book, for spare slots at the lowest level, or up to the highest that it was recently at | top level first, weak results last (except at the lowest level), then longest wait |

A book's result at a level is the share of readers that its latest compared feature there kept. It's
*strong* if it beats or ties with at least half of the other books there, and beats at least one.
It's *weak* if it isn't strong and another book there kept a larger share. Shares are compared
exactly. Only the first two rounds take a book that has no recent chapter or is resting, and none
takes a held one.

A promoted book keeps its turn in the rotation at each level above its promotion, unless that keeps
a promise. If the turn gets it a slot, it *moves up*, and is there by rotation. The slot that it
leaves is offered at once to the books that have none: to promotions, then to open promises, each in
their usual order. Failing those, it's spare. A book that a promise or a pick placed stays put.

## The input
demo/week.json is a whole example. Weeks are consecutive whole numbers, such as weeks since launch.

| Field | What it holds |
|-|-|
| `week`, `weekly_cap` | the week to plan, and the most slots that one author may have |
| `levels` | the ladder's names, lowest first |
| `genres` | every genre's name |
| `slots` | `id`, `level`, and optionally `genres` (any book, if there are none) and `is_trial` |
| `books` | `id`, `author`, `genres` and `chapter_weeks` |
| `promises` | `id`, `book`, `level`, `first_week` and `last_week` |
| `features` | earlier weeks' `book`, `level`, `week`, and once they're counted, `readers` with `reached` and `kept` |
| `closures` | optional: `slot`, `first_week` and `last_week` |
| `holds` | optional: `book`, `first_week` and `last_week` |
| `picks` | optional: `book`, `level` and `week` |
| `policy` | optional: `active_weeks` (4), the oldest that a latest chapter may be; `lookback_weeks` (12), how long a feature counts on the ladder; `min_readers` (100), the fewest reached that are compared; `strong_percent` (50), how many of the others a strong book beats or ties with; `rest_weeks` (0), how long a book sits out after a feature |

Nothing is saved. Add each week's lineup to `features`, which is how it knows who has had a trial
and which promises were kept.

## Rests
A book is *resting* if its latest feature, at any level, is at most `rest_weeks` old. With
`"policy": {"rest_weeks": 2}` added to demo/week.json, ann's letter says of salt-crown:

    It's resting through week 20, after its feature in week 18.

It sits the week out, even if a slot stays empty, and a pick of it is UNMET. Its results are still
compared and expire as usual, and its author's other books don't rest with it.

Only a due or pressing promise interrupts a rest, and the letter then says so instead. Books that
aren't resting are brought forward first, and a resting one only when the later weeks, rests aside,
seem to have no room, even in a trial slot.

If a rest is at least as long as the look-back, every result expires before its book may use it. On
a site with two or more levels, the command then begins its messages on standard error with this,
and plans the week as usual:

    feature-slots: no book can be promoted, since rest_weeks isn't less than lookback_weeks

## The calendar
Editors can close a slot, hold a book back, or pick a book for a level. Spans include both ends, and
may overlap or be of any length. demo/calendar.json is demo/week.json with these lists added:

    "closures": [
      {"slot": "sidebar", "first_week": 20, "last_week": 21},
      {"slot": "fantasy-pick", "first_week": 21, "last_week": 26}
    ],
    "holds": [{"book": "paper-moons", "first_week": 19, "last_week": 22}],
    "picks": [
      {"book": "tea-and-ash", "level": "genre-shelf", "week": 20},
      {"book": "salt-crown", "level": "front-page", "week": 20}
    ]

Its plan for week 20 begins:

    SLOT          LEVEL        BOOK         AUTHOR  WHY
    banner        front-page   night-ferry  bo      due promise
    fantasy-pick  genre-shelf  ninth-tide   flo     due promise
    romance-pick  genre-shelf  tea-and-ash  ed      pick
    debut         new-voices   salt-heir    ann     trial
    sidebar       new-voices   (closed)

    UNMET: pick of front-page for salt-crown

A week is *blocked* for a promise if its book is held, or if some slots suit it and all of those are
closed. The promise to ninth-tide runs to week 24, but its only slot closes next week, so it's due
now. paper-moons has a strong result, and its author is told that it's on hold. A pick needs a
recent chapter but no result, so tea-and-ash skips a rung. Genres and the cap still apply, and
salt-crown's author has reached the cap.

Warnings come in this order. In JSON they're four lists of the input's entries, which are always
there, and a closed slot has `"closed": true`.

| Warning | In JSON | What it means | Exit code |
|-|-|-|-|
| MISSED | `missed_promises` | a promise's `last_week` is this one, and it wasn't kept | 1 |
| LAPSED | `lapsed_promises` | its `last_week` has passed, and it wasn't kept | 0 |
| BLOCKED | `blocked_promises` | it's still owed and ends later, but has only blocked weeks left, even if it isn't open yet | 1 |
| UNMET | `unmet_picks` | a book that's picked for this week has no slot at that level, for any reason | 0 |

## As a library
Its callers stay within this project. From a module in src/:

    import json
    import ./input { Input }
    import ./planner
    import ./report { Report }
    import ./site { Site }

    pub fn plan_week(source: Str) -> Report {
      site = Site(json.decode_strict<Input>(source))  // Fails on a mistake, and says where it is.
      Report(site, planner.plan(site))
    }

An `Input` can also be built directly. A `Plan` has the lineup of the open slots, each attempt and
each comparison as data, and `plan.lineup.features(week)` gives the features to add to the next
week's input. `ladder.is_stopped_by_rests(site)` says whether to warn of a long rest.

## What's proved
These hold for every plan, whatever the policy, the ladder and the calendar. "Slot" means one that
isn't closed. A book is *available* if it has a recent chapter, and isn't held or resting.

**The lineup**
- A held book is never featured, and a closed slot is never filled.
- A slot holds at most one book, of a genre that it takes, and no book is in two slots.
- No author has more slots than the cap.
- A book only rests in the `rest_weeks` weeks after one of its own features, so with no rest set,
  none does. In those weeks it has no slot, except for a due or pressing promise.
- No book loses a slot that it was given, except by moving up from a promotion that keeps no promise
  to a higher level. What it was given goes by the plan's own record of turns.
- No round after the trials changes the level of a trial.
- When the library says that rests stop the ladder, no book is due a promotion. That it always says
  so, and that the command prints it, is only tested.

**Promises and picks**
- A promise is owed until a feature keeps it. Past features are taken in order of week, and each
  keeps one promise if it can: the one with the nearest deadline.
- An owed promise on its last eligible week never loses to a pick or any other discretionary choice,
  even if its book is resting. It gets a slot unless its book is held, no slot suits it, or other
  due promises have taken its book, its author's cap or every slot that suits it.
- An owed promise on its `last_week` is reported as missed if its book gets no slot at that level.
- An owed promise that ends later, and has only blocked weeks left, is reported as blocked if it
  isn't open yet or its book gets no slot at that level.
- The `Plan` never calls a promise kept this week unless its book has a slot at its level, or
  blocked while it has a later week that isn't.
- The unmet picks are exactly this week's picks whose books have no slot at that level.

**Results**
- Books are only compared with those at the same level, and a promotion rests only on the
  comparisons one level down. Features at other levels can still set how long a book has waited,
  start a rest, use up a strong result, or earn a different level.
- Equal shares at a level are judged alike. A book that nobody beat there is strong, if it beat
  anyone.

**Why a book has its slot.** The *ground* in the lineup's WHY column is always true, so nobody skips
a rung without a promise, a trial or a pick.

| Ground | The book |
|-|-|
| due promise | has an owed, open promise of that level, whose later weeks, if any, are all blocked |
| pressing promise | has an owed, open promise of that level that isn't due, whose later weeks are all blocked or *crowded* |
| trial | is available, has never been featured, isn't picked this week, and is in a trial slot |
| pick | is available, and is picked for that level and this week |
| promotion | is available, has a strong result one level down, and hasn't been above that level since |
| open promise | is available, and has an owed, open promise of that level that isn't due |
| rotation | is available, and is at the lowest level or was recently featured at least as high |

A week is *crowded* for a promise if too many owed promises are open in it, counting that one: two
or more for its book, more than the cap for its author, or more at its level than there are ordinary
slots that suit it (or trial slots, if no ordinary one does). For a resting book, both kinds of slot
count. Books that are held in that week, and slots that are closed in it, don't. That's a loose
limit, since one rival can crowd many weeks. That the promises which need it are brought forward,
and resting books last, is only tested.

**Who goes first**
- A book with any of those grounds, other than a pressing promise, is never left out for a later
  round, except from a slot that a book leaves by moving up. If its round ends without a slot for
  it, then its author's cap was used up, or every slot that suits it was taken.
- While an author has no trial, nobody's second trial has a slot that suits one of their waiting
  newcomers. "Second" goes by the plan's own record of turns.
- A pick never loses a slot to one that's listed later.
- In their own round, a promotion never loses a slot to one whose book beat fewer books one level
  down, nor an open promise to one with a later deadline.
- A slot that's left by a book that moves up is never empty, or given by rotation, while it suits a
  promotion or an open promise. Which of those gets it is only tested.
- Above the lowest level, a book with a weak result there never takes a spare slot from one that
  isn't weak there, and was recently featured at least as high.

The last five protect an available book that has no slot when its round ends, and whose author is
still under the cap. For a slot that's left, that's at the end of the rotation. The last also
protects a promoted book that may move up, and no slot that such a book could move up to stays
empty. Otherwise they don't stop a book that has a slot from losing a better one: a newcomer's trial
can be at a lower level than it was promised. And which of an author's books get the places under
their cap in one round is only tested, apart from the rule on weak results. There a book that moves
up has had its place since its promotion.

**Where the proofs stop.** They start from a `Site`, after the input has been read. The `Report` is
proved to have the plan's lineup, with every other slot marked as closed, and to list each promise
that the plan calls missed or blocked. That it lists no others is only tested, and so is everything
in the authors' letters. The proofs don't say that the planner never panics or always finishes.

## What's only tested
On random sites, some with every setting varied, and some crowded with contracts, newcomers, rests
or results, and each without a calendar and with one:
- By brute force: that as many due promises are kept as any lineup could keep, and that none is
  missed for one that opened later.
- That an author with no trial couldn't have had one if every second trial were taken away, even by
  moving the other books.
- By trying every schedule: that the promises which could have run now, but were left to wait, all
  have room later, and in ordinary slots if they could have had one now. And where genres, holds,
  rests, the cap and repeated books don't come into it, that no promise is pressing if all could
  wait. With rests but none of the others, that none is interrupted by a pressing promise if
  bringing other books forward would do.
- Over whole seasons with three promises, no rests, and no calendar or one that takes a whole week
  off: that all are kept if any schedule could keep them, and that no newcomer loses a trial to one
  if the ordinary slots could keep them all. With any calendar: that two are kept if any schedule
  could. With a rest set: that three promises are kept if any schedule could, rests aside, or two
  with any calendar.
- That picks make no difference to which promises are placed as due or pressing.
- Against a plain model of the week (src/model.tests): exactly which promises are pressing, the
  whole order of the trials and of the rotation, who gets a slot that's left, how ties in a line are
  broken, and that books are moved whenever they may be to make room, so that a promise keeps a
  newcomer out of a trial slot only if it has nowhere else to go that week.
- That a promise which has its slot isn't reported as missed or blocked, that one of this week's
  slots keeps only one promise, and that lapsed ones are reported.
- That each sentence of an explanation is true, that none is left out, and that none names another
  author's book. That includes the weeks that it gives for a rest, and the numbers in line.

Reading and checking the input, the printed text and JSON, and the exit codes are tested by
examples. Each move of a book between slots is checked at run time.

The look-ahead is a quick estimate, which supposes that later weeks have the site's slots, apart
from those that are closed, and ignores picks. When as few as four promises compete for the same
slots, books or caps, or rarely three with a calendar, it can miss one that a perfect schedule would
have kept. The miss is only reported in that promise's last eligible week. It can also bring a
promise forward, give it a trial slot or interrupt a rest, when a perfect schedule wouldn't have.

A site of 100,000 books, 200 slots and ten years of history takes about a second, with or without a
calendar or rests that last a billion weeks (test/large.py). Each book that moves up costs another
pass over those in line for the level that it leaves, so 500 of them, with 10,000 in line and 1,000
slots, take about 14 seconds.
