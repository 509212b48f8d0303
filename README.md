# feature-slots

Shares a fiction site's few featured slots among its serial novels. Editors supply the slots, the
books and their chapter updates, the contracts' promises, and the readers that books kept after
earlier features. It returns the week's lineup, and an explanation for each author.

Build it with `stet build`, which writes tmp/main. Then:

    tmp/main demo/week.json                # the lineup, and every author's explanation
    tmp/main demo/week.json --author ann   # one explanation, ready to send
    tmp/main demo/week.json --json         # the same as data, with or without --author

With no file it reads standard input. It exits with 1 if a promise on its last week can't be kept
(the plan is still printed), with 2 for bad input, and with 3 if output was lost.

## How slots are given out
Books ask for slots in six rounds. A book that's placed may be moved to an equal slot to make room
for another, but is never dropped.

| Round | Who asks | In what order |
|-|-|-|
| due promise | promises on their last week | so as to keep the most, favoring those that opened first |
| pressing promise | promises that the later weeks seem to have no room for | nearest deadline |
| trial | books that have never been featured, for the trial slots | authors with the fewest trials so far this week, then those who have never been featured, then longest wait |
| promotion | strong books, for the next level up | top level first, then the share of readers kept |
| open promise | promises that could still wait | nearest deadline |
| rotation | any book, for spare slots at the lowest level, or up to the highest that it was recently at | top level first, weak results last (except at the lowest level), then longest wait |

A book's result at a level is the share of readers that its latest compared feature there kept. It's
*strong* if it beats or ties with at least half of the other books there, and beats at least one.
It's *weak* if it isn't strong and another book there kept a larger share. Shares are compared
exactly. Only the first two rounds take a book that has no recent chapter.

## The input
demo/week.json is a whole example. Weeks are consecutive whole numbers, such as weeks since launch.

| Field | What it holds |
|-|-|
| `week`, `weekly_cap` | the week to plan, and the most slots that one author may have |
| `levels` | the ladder's names, lowest first |
| `genres` | every genre's name |
| `slots` | `id`, `level`, and optionally `genres` (any book, if there are none) and `is_trial` |
| `books` | `id`, `author`, `genres` and `chapter_weeks` |
| `promises` | `id`, `book`, `level`, `first_week` and `last_week` |
| `features` | earlier weeks' `book`, `level`, `week`, and once they're counted, `readers` with `reached` and `kept` |
| `policy` | optional: `active_weeks` (4), the oldest that a latest chapter may be; `lookback_weeks` (12), how long a feature counts on the ladder; `min_readers` (100), the fewest reached that are compared; `strong_percent` (50), how many of the others a strong book beats or ties with |

Nothing is saved. Add each week's lineup to `features`, which is how it knows who has had a trial
and which promises were kept.

## As a library
Its callers stay within this project. From a module in src/:

    import json
    import ./input { Input }
    import ./planner
    import ./report { Report }
    import ./site { Site }

    pub fn plan_week(source: Str) -> Report {
      site = Site(json.decode_strict<Input>(source))  // Fails on a mistake, and says where it is.
      Report(site, planner.plan(site))
    }

An `Input` can also be built directly. A `Plan` has the lineup, each attempt and each comparison as
data, and `plan.lineup.features(week)` gives the features to add to the next week's input.

## What's proved
For every plan that the planner returns, whatever the policy and the ladder:
- A slot holds at most one book, of a genre that it takes, and no book is in two slots.
- No author has more slots than the cap.
- The promises that are owed are those left when each past feature, in order of week, keeps the one
  with the nearest deadline that it can. None is dropped without such a feature.
- An owed promise on its last week gets a slot, unless no slot suits it, or other promises on their
  last week have taken its book, its author's cap or every slot that suits it.
- If its book gets no slot at that level, such a promise is reported as missed. No promise is called
  kept this week unless its book has a slot at its level.
- Every book's ground is true of the input, so nobody skips a rung:

  | Ground | The book has |
  |-|-|
  | due promise | an owed promise of that level, on its last week |
  | pressing promise | an owed, open promise of that level, whose later weeks are all *crowded* |
  | trial | a trial slot, a recent chapter and no earlier feature |
  | promotion | a recent chapter, a strong result one level down, and no feature above that since |
  | open promise | a recent chapter, and an owed, open promise of that level |
  | rotation | a recent chapter, and either the lowest level or a recent feature at least as high |

- A book that has any of those grounds, other than a pressing promise, never loses to a later round.
  If it has no slot by the end of its round, then its author's cap is used up, or every slot that
  suits it is held from that round or an earlier one.
- While an author has no trial, nobody's second trial has a slot that suits one of their waiting
  newcomers, unless promises had already placed that book or used up their cap. Which trial is the
  second goes by the plan's own record of turns.
- Features at other levels make no difference to the comparisons at a level, and a promotion rests
  only on the comparisons one level down.
- Equal shares at a level are judged alike. A book that nobody beat there is strong, if it beat
  anyone.
- Unless its author's cap or another slot of its own is in the way, a climber loses a slot to
  another climber only if that one beat at least as many books there. Likewise, an open promise
  loses a slot to another only if that one's deadline is at least as near.
- Above the lowest level, a book with a weak result there never has a spare slot that a book without
  one could have had. If the slot suits such a book, then that book has a slot already, or its
  author's cap is used up. Spare slots at lower levels don't count for that, and nor do those that
  weak books hold at this one.
- The `Report` has the plan's lineup.

A week is *crowded* for a promise if too many owed promises are open in it, counting that one: two
for its book, more than the cap for its author, or more at its level than there are ordinary slots
that suit it (or trial slots, if no ordinary one does). That's a loose limit on the look-ahead, since
one rival can crowd many weeks. That it brings forward the promises that need it is only tested.

Features at other levels can still matter in ways that aren't comparisons of readers. They set how
long a book has waited, they use up a strong result, and they can earn a book a different level.

The proofs start from a `Site` and end at the `Report`. They cover the calls that return, and don't
say that the planner never panics or always finishes.

## What's only tested
On random sites, some with every setting varied, and some crowded with contracts, newcomers or
results:
- By brute force: that as many due promises are kept as any lineup could keep, and that none is
  missed for one that opened later.
- That an author with no trial couldn't have had one if every second trial were taken away, even by
  moving the other books.
- By trying every schedule: that the promises which could have run now, but were left to wait, all
  have room later, and in ordinary slots if they could have had one now. And where genres, the cap
  and repeated books don't come into it, that no promise is pressing if all could wait.
- Over whole seasons with three promises: that all are kept if any schedule could keep them, and
  that no newcomer loses a trial to one if the ordinary slots could keep them all.
- Against a plain model of the week (src/model.tests): exactly which promises are pressing, the
  whole order of the trials and of the rotation, how ties in a line are broken, and that books are
  moved whenever that makes room, so that a promise keeps a newcomer out of a trial slot only if it
  has nowhere else to go that week.
- That a promise which has its slot isn't reported as missed, that one of this week's slots keeps
  only one promise, and that lapsed ones are reported.
- That each sentence of an explanation is true, that none is left out, and that none names another
  author's book.

Reading and checking the input, the printed text and JSON, and the exit codes are tested by
examples. Each move of a book between slots is checked at run time.

The look-ahead is a quick estimate, which supposes that later weeks have this week's slots. When as
few as four promises compete for the same slots, books or caps, it can miss one that a perfect
schedule would have kept. The miss is only reported in that promise's last week. It can also bring a
promise forward, or give it a trial slot, when a perfect schedule wouldn't have.

A site of 100,000 books, 200 slots and ten years of history takes about a second (test/large.py).
