# Notes

## Rules that must always hold
1. A slot holds one book, of a genre that it takes, and no book is in two slots.
2. No author has more slots in a week than the cap.
3. My promised feature, on its last eligible week, never loses its place to a pick or any other
   discretionary choice, even if my book is resting.
4. My book's performance is only compared with books that were featured at the same level. Whether
   it's strong or weak depends only on the results there, and equal shares are judged alike.
5. A trial slot goes to a waiting newcomer before any other book, unless a promise that's due or
   pressing has nowhere else to go that week. A book that's held or picked that week isn't waiting.
6. No author's second trial takes a slot that another author's first trial could have had.
7. No later round changes the level of my trial.
8. Nobody skips a rung: without a promise, a trial or a pick, a book climbs one level, by a strong
   result.
9. My book never gives up its promotion except for a higher slot.
10. Above the lowest level, a book with a weak result there never takes a spare slot that a book
    without one could have had, even by giving up a lower promotion. The exceptions are a book that
    a promise or a pick placed, and one whose promotion keeps a promise, since those don't move up.
11. A promise only earns a slot while it's owed and open. It's only called due if it has no later
    week that isn't blocked, and pressing if each of its later weeks is blocked or crowded by
    rivals.
12. A held book is never featured, and a closed slot is never filled.
13. My book only rests in the `rest_weeks` weeks after one of its own features, and only a due or
    pressing promise interrupts that.
14. Every author is told what happened to each of their books and promises, and the reason is true.

## Other rules
These are the rules that neither SPEC.md nor README.md gives.

### Promises
- When due promises clash, one that's due early has the same standing as one on its `last_week`. One
  that's refused doesn't ask again as a pressing or an open promise.
- If a book has several due promises of one level, it competes as the one that its feature would
  keep. That one also decides whether its letter says "last week" or "last eligible week".
- A lapsed promise isn't placed, and is reported every week until the editors extend or remove it. A
  blocked one is counted with the missed ones in the command's message that promises can't be kept.
- The look-ahead gives later weeks this week's cap, and doesn't count on a book while it's held. A
  promise that would need a trial slot later is brought forward if it can have an ordinary slot now.
- A rest doesn't give way just to save a later trial slot. At first the look-ahead doesn't count on
  a resting book until its rest is over or its promise is due. It only sets the rests aside if that
  leaves a promise with no room, and it ignores those that this week's features or later ones start.
  A feature that interrupts a rest starts a new one.

### Trials and picks
- Neither a refused turn nor a slot that's given for a promise counts as one of an author's trials.
  An author may have several, up to the cap, in slots that no author without one could use.
- A trial slot that no waiting newcomer can use goes to the later rounds. They only move a trial
  between trial slots of one level, even if a request is then refused while a slot stays empty.
- A picked newcomer gets no trial that week, even if its pick is refused.
- A pick is met by a slot at its level, whichever round gave it, even during a rest. If a promise
  has placed the book at another level, its letter doesn't mention the pick.

### The ladder
- A strong result earns one feature higher up. Nobody is demoted.
- A result stays weak until it expires or the comparison changes. A later feature replaces it only
  once that feature's readers are counted, and are enough to compare.
- A promoted book keeps its place under the cap, so it can move up to a level where it's weak while
  its author's other books are refused for the cap.
- The slot that a book leaves by moving up is offered under the cap as it then stands. A book that's
  promoted into it can move up in a turn that's still to come.
- A book waits from its latest feature, or else from its first chapter. Remaining ties go by id, and
  the order in which books, promises and features are listed never matters.

### Letters
- Numbers in line follow the order in which the turns were taken. A book that's held or resting
  takes none, and a closed slot is treated as not existing that week.
- A promoted book keeps the number that it took for its promotion, even if it moves up. If it loses
  a turn in the rotation, it isn't told of that turn and takes no number for it. That's so even if
  it's only promoted afterward, into a slot that was left.
- A refusal was true at the book's turn, even if a slot was left later.
- A letter tells of a hold first, then of a rest, and later that the book has stalled. If a strong
  book can't ask for its promotion, the sentence on its result gives the first of these that
  applies: it has stalled, it's held, or it's resting. If its rest is interrupted, the remainder of
  its letter is as for a book that isn't resting.
- A due promise that loses its slot is told of "other promises on their last eligible week", whether
  or not those were due early.
- A letter says how many books a result ties with, if there are any, even if it beats none.
- If a weak book loses a spare slot because the slots were taken, its letter says that weak results
  go last, except at the lowest level.

### The input
- A chapter in a later week than the planned one doesn't count yet.
- The input is refused for an unknown field, an unlisted or repeated name, a backward span, a
  feature that isn't in the past, or two features or two picks of one book in one week, whichever
  week it is.
- The warning that a rest stops the ladder is printed even if `--author` then names nobody, since
  the input itself wasn't refused.
