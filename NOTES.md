# Notes

## Rules that must always hold
1. A slot holds one book, of a genre that it takes, and no book is in two slots.
2. No author has more slots in a week than the cap.
3. My promised feature, on its last eligible week, never loses its place to a pick or any other
   discretionary choice, even if my book is resting.
4. My book's performance is only compared with books that were featured at the same level.
5. A trial slot goes to a waiting newcomer before any other book, unless a promise that's due or
   pressing has nowhere else to go that week. A book that's held or picked that week isn't waiting.
6. Nobody skips a rung: without a promise, a trial or a pick, a book climbs one level, by a strong
   result.
7. Every author is told what happened to each of their books and promises, and the reason is true.
8. A promise only earns a slot while it's owed and open. It's only called due if it has no later
   week that isn't blocked, and pressing if each of its later weeks is blocked or crowded by rivals.
9. Whether my result is strong or weak depends only on the results at its own level, and equal
   shares there are judged alike.
10. Above the lowest level, a book with a weak result there never takes a spare slot that a book
    without one could have had, even by giving up a lower promotion. The exceptions are a book that
    a promise or a pick placed, and one whose promotion keeps a promise, since those don't move up.
11. No author's second trial takes a slot that another author's first trial could have had.
12. A held book is never featured, and a closed slot is never filled.
13. My book only rests in the `rest_weeks` weeks after one of its own features.
14. Only a due or pressing promise interrupts my book's rest.
15. No later round changes the level of my trial.
16. My book never gives up its promotion except for a higher slot.

## Other rules
- When due promises clash, the cap and one book to a slot still hold. As many as possible are kept,
  and the rest are reported. One that's due early has the same standing as one on its `last_week`.
- A due promise that's refused doesn't ask again as a pressing or an open one.
- If a book has several due promises of one level, it competes as the one that its feature would
  keep. That one also decides whether its letter says "last week" or "last eligible week".
- A due promise that loses is told of "other promises on their last eligible week", whether or not
  those were due early.
- A promise that no slot suits is only blocked in the weeks when its book is held.
- A promise with no eligible week left is reported as blocked every week until its last, and is
  counted with the missed ones in the command's message that promises can't be kept.
- A promise names one level, so a higher slot doesn't keep it.
- A newcomer is a book that has never been featured, even if its author has.
- A slot that nobody may have stays empty, and the lineup says so.
- Any feature of the promised book, at the promised level and within its weeks, keeps a promise,
  even one that the book earned. One feature keeps one promise: the one with the nearest deadline.
- A promise whose last week has passed isn't placed. It's reported as lapsed every week, until the
  editors extend or remove it.
- The look-ahead gives later weeks this week's cap, and ignores picks. It doesn't count on a slot
  while it's closed, or on a book while it's held. A promise that would need a trial slot later is
  brought forward if it can have an ordinary slot now.
- At first the look-ahead doesn't count on a resting book until its rest is over or its promise is
  due. If that leaves a promise with no room, and no other book can be brought forward, it looks
  again with the rests aside. It ignores the rests that this week's features, or later ones, start.
- Letters treat a closed slot as not existing that week. A held book takes no number in any line.
- A held book's results are compared and expire as usual, and past features count whatever the
  calendar says. A book that's both held and stalled is told both.
- A resting book asks for nothing but a due or pressing promise, even if a slot would stay empty,
  and takes no number in any line. Its results are compared and expire as usual.
- The warning that a rest stops the ladder goes by the policy and the number of levels alone. It's
  printed even if `--author` then names nobody, since the input itself wasn't refused.
- A rest doesn't give way just to save a later trial slot, though other books are brought forward
  for that.
- A rest doesn't block a promise's weeks, so it never makes one due early or BLOCKED.
- A resting book's letter begins by saying so, after any hold. If a promise places it, it's told
  instead that its rest is interrupted, and the remainder is as for a book that isn't resting. That
  feature starts a new rest, and meets a pick of its level. Any other pick of it is unmet.
- If a strong book can't ask for its promotion, the sentence on its result gives the first of these
  that applies: it has stalled, it's held, or it's resting.
- A picked newcomer gets no trial that week, even if its pick is refused. Editors see UNMET, and can
  withdraw the pick.
- A pick is met by any slot at its level, whichever round gave it. A book that a promise has placed
  at another level stays there: its pick is reported as unmet, and its letter doesn't mention it.
- Neither a refused turn nor a slot that's given for a promise counts as one of an author's trials.
  Numbers in line follow the order in which the turns were taken.
- An author may have several trials, up to the cap, in slots that no author without one could use.
  That holds even if their own first trial took the only slot that suited another author.
- A trial slot that no waiting newcomer can use goes to the later rounds. They only move a trial
  between trial slots of one level, even if a request is then refused while a slot stays empty.
- Any feature counts as a book's first chance, so a newcomer that gets a spare slot has no trial.
- A book waits from its latest feature, or else from its first chapter. Remaining ties go by id, and
  the order in which books, promises and features are listed never matters.
- A letter says how many books a result ties with, if there are any, even if it beats none.
- A strong result earns one feature higher up, and expires with the look-back. Nobody is demoted.
- A book that moves up keeps the number that it took in line for its promotion. It takes none at
  a level where it got nothing, and isn't told of that turn.
- A book that loses a turn in the rotation, and is then promoted into a slot that was left, isn't
  told of that turn and takes no number for it.
- The slot that it leaves is offered under the cap as it then stands, and other books may be moved
  within that level so that one can use it. A book that has any slot by then isn't offered it.
- A book that's promoted into such a slot can move up in a turn that's still to come.
- A promoted book keeps its place under the cap, so it can move up to a level where it's weak while
  its author's other books are refused for the cap.
- A refusal that a letter gives was true at the book's turn, even if a slot was left later.
- A weak book still takes a spare slot that would otherwise stay empty. If it loses one because the
  slots were taken, its letter says that weak results go last, except at the lowest level.
- A result stays weak until it expires or the comparison changes. A later feature replaces it only
  once that feature's readers are counted, and are enough to compare.
- A stalled book's result is still compared with the others'.
- A chapter in a later week than the planned one doesn't count yet.
- Names are compared exactly, so two spellings of an author are two authors, with a cap each.
- The input is refused for an unknown field, an unlisted or repeated name, a backward span, a
  feature that isn't in the past, or two features or two picks of one book in one week, whichever
  week it is.
