# feature-slots

Shares a fiction site's few featured slots among its serial novels. Editors supply the slots, the
books and their chapter updates, the contracts' promises, and the readers that books kept after
earlier features. It returns the week's lineup, and an explanation for each author.

Build it with `stet build`, which writes tmp/main. Then:

    tmp/main demo/week.json                # the lineup, and every author's explanation
    tmp/main demo/week.json --author ann   # one explanation, ready to send
    tmp/main demo/week.json --json         # the same as data, with or without --author

With no file it reads standard input. It exits with 1 if a promise on its last week can't be kept
(the plan is still printed), with 2 for bad input, and with 3 if output was lost.

## How slots are given out
Books ask for slots in six rounds. A book that's placed may be moved to an equal slot to make room
for another, but is never dropped.

| Round | Who asks | In what order |
|-|-|-|
| due promise | promises on their last week | so as to keep the most, favoring those that opened first |
| pressing promise | promises that the later weeks seem to have no room for | nearest deadline |
| trial | books that have never been featured, for the trial slots | authors who have never been featured, then longest wait |
| promotion | strong books, for the next level up | top level first, then the share of readers kept |
| open promise | promises that could still wait | nearest deadline |
| rotation | any book, for spare slots at the lowest level, or up to the highest that it was recently at | top level first, then longest wait |

A book is *strong* at a level if its latest result there kept a larger share of readers than those
of at least half of the other books there. Only the first two rounds take a book that has no recent
chapter.

## The input
demo/week.json is a whole example. Weeks are consecutive whole numbers, such as weeks since launch.

| Field | What it holds |
|-|-|
| `week`, `weekly_cap` | the week to plan, and the most slots that one author may have |
| `levels` | the ladder's names, lowest first |
| `genres` | every genre's name |
| `slots` | `id`, `level`, and optionally `genres` (any book, if there are none) and `is_trial` |
| `books` | `id`, `author`, `genres` and `chapter_weeks` |
| `promises` | `id`, `book`, `level`, `first_week` and `last_week` |
| `features` | earlier weeks' `book`, `level`, `week`, and once they're counted, `readers` with `reached` and `kept` |
| `policy` | optional: `active_weeks` (4), the oldest that a latest chapter may be; `lookback_weeks` (12), how long a feature counts on the ladder; `min_readers` (100), the fewest reached that are compared; `strong_percent` (50), how many of the others a strong book beats |

Nothing is saved. Add each week's lineup to `features`, which is how it knows who has had a trial
and which promises were kept.

## As a library
From a module in src/:

    import json
    import ./input { Input }
    import ./planner
    import ./report { Report }
    import ./site { Site }

    pub fn plan_week(source: Str) -> Report {
      site = Site(json.decode_strict<Input>(source))  // Fails on a mistake, and says where it is.
      Report(site, planner.plan(site))
    }

An `Input` can also be built directly. A `Plan` has the lineup, each attempt and each comparison as
data, and `plan.lineup.features(week)` gives the features to add to the next week's input.

## What's proved
For every plan that the planner returns:
- A slot holds at most one book, of a genre that it takes, and no book is in two slots.
- No author has more slots than the cap.
- An owed promise on its last week gets a slot, unless no slot suits it, or other promises on their
  last week have taken its book, its author's cap or every slot that suits it. Working out from past
  features which promises are still owed is only tested.
- A newcomer who is in line for a trial can lose it only to another trial, or to a due or pressing
  promise. Finding and ordering the newcomers is only tested.
- Features at other levels make no difference to the comparisons at a level.

## What's only tested
- Against plain models, on random sites: that as many due promises are kept as any lineup could
  keep, that nobody skips a rung, that stronger books are promoted first, and that explanations give
  true reasons for a refusal and name no other author's book.
- By examples: reading and checking the input, the look-ahead, the rotation's order and the output.
- Each move of a book between slots is checked at run time.

The look-ahead is a quick estimate, which supposes that later weeks have this week's slots. When
contracts book most of the slots for weeks on end, it can miss a promise that a perfect schedule
would have kept. The miss is reported in that promise's last week.

A site of 100,000 books, 200 slots and ten years of history takes about a second (test/large.py).
