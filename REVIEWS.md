# Reviews
Both bugs below have since been fixed, and gaps 1, 4, 8 and 9 settled. The other gaps stand.

## 2027-01-09, of 41bc22b
One small bug, which needs trial slots at two levels.

### Bug: a spare-slot book pushes a newcomer's trial down the ladder

    {"week": 20, "weekly_cap": 1, "levels": ["new", "front"],
     "slots": [{"id": "t1", "level": "front", "is_trial": true},
               {"id": "t2", "level": "new", "is_trial": true}],
     "books": [{"id": "ash", "author": "ann", "chapter_weeks": [19]},
               {"id": "elm", "author": "ed", "chapter_weeks": [19]}],
     "promises": [{"id": "p1", "book": "ash", "level": "front", "first_week": 20, "last_week": 24}],
     "features": [{"book": "elm", "level": "front", "week": 15}]}

**Right answer:** ash has t1, which keeps p1, and elm has t2. With elm's chapter removed, ash does
get t1 and p1 is kept. elm only asks in the rotation, which comes after trials and open promises,
and README.md says that a placed book may only be moved "to an equal slot".

**What it did:** elm has t1 (front) by rotation, and ash has t2 (new). p1 "is still owed", and ann's
letter gives no reason. If the owner wants trial slots to be equal whatever their level, README.md
should say that instead.

### For the owner to decide
README.md or NOTES.md names each of these gaps. Each was tried, and could hurt an author.

1. **A spare slot can cost a contract, by starting a rest.** Take `rest_weeks` 2, one front slot and
   two lower ones, and two books that are each promised the front in weeks 21 to 22. In week 20 the
   rotation gives both a lower slot. In week 21 every slot is empty, and in week 22 one promise is
   MISSED. With no rest, both are kept. On small random sites with two keepable promises, a rest of
   2 lost one in 70 of 3,255 seasons. Should a pressing promise interrupt a rest?
2. **A certain miss isn't reported until it's too late.** A promise for weeks 20 to 22 that no
   slot's genres suit, or two promises of one slot for week 22 alone, gives no warning and exit code
   0 in weeks 20 and 21. Should editors be warned earlier, as they are by BLOCKED?
3. **The look-ahead can miss a keepable promise with no rest set.** Take a cap of 1, and one slot
   each at new and front. For weeks 20 to 21, ann's active book and bo's stalled one are promised
   new, and ann's stalled one is promised front. cy's is promised front for week 21. Week 20
   features only ann's active book, and cy's promise is missed. The two stalled books first would
   keep all four. The case of three promises and a closure in src/outlook.tests misses one too.
4. **A due promise interrupts a rest,** though the ticket says that a resting book sits the week
   out. Its letter then says both "featured in banner" and "It's resting through week 21".
5. **Two spellings of an author get a cap each,** even if they look the same. "Zoë" with a combining
   accent and "Zoë" without one had two slots under a cap of 1, with no warning.

### What else was tried, with nothing found
- The 24 given cases, and README.md's library example.
- 60,000 random weeks with calendars, picks and rests, against a separate model: the most due
  promises kept, the books and grounds of every round after the pressing one, the warnings, the exit
  code, and the letters' rests and caps. A quarter were run again with their lists shuffled.
- Seasons with no rests, against every schedule. No keepable promise was missed in 43,000 seasons of
  two promises with a calendar, or in 155,000 of three without one.
- Input that's empty, cut short, doubled, not UTF-8 or the program's own output. Repeated keys,
  nulls, misspelled fields, control characters and emoji in names, and numbers up to 2^63 - 1.
- 254 large sites, of up to 100,000 books, 1,000 slots or 10,400 promises. Most took 3 s or less.
  The slowest took 12 s, with 100,000 features at one level and a look-back of ten years.

## 2027-01-09, second review, of f5f9f81
One more bug. The code hasn't changed, so the bug and the five gaps above still stand.

### Bug: a strong result lower down hands the front page to a failed book

    {"week": 20, "weekly_cap": 1, "levels": ["new", "shelf", "front"],
     "slots": [{"id": "banner", "level": "front"}, {"id": "row", "level": "shelf"}],
     "books": [{"id": "ash", "author": "ann", "chapter_weeks": [19]},
               {"id": "birch", "author": "bo", "chapter_weeks": [19]}],
     "features": [
       {"book": "ash", "level": "front", "week": 15, "readers": {"reached": 1000, "kept": 1}},
       {"book": "birch", "level": "front", "week": 16, "readers": {"reached": 1000, "kept": 500}},
       {"book": "ash", "level": "new", "week": 17, "readers": {"reached": 1000, "kept": 100}},
       {"book": "birch", "level": "new", "week": 18, "readers": {"reached": 1000, "kept": 500}}]}

**Right answer:** birch has the banner, and ash has the row. Rule 10 in NOTES.md, which is the
owner's own, says that a weak book never takes a spare slot that a book without a weak result could
have had. birch could have: if it keeps only 100 readers in week 18, it does get the banner.

**What it did:** ash, which kept 1 reader in 1,000 at front, has the banner. birch is "promoted" to
the row, so doing better cost it the front page, and bo's letter doesn't say so. Without ash's week
15, the banner stays empty. This needs no odd history: on 100 simulated sites with a rest of 2, a
weak book had the top slot in this way in 125 of 10,400 weeks (in none with no rest).

README.md does put promotions before the rotation, and its proofs leave out a book that has a slot
already. If the owner wants this answer, rule 10 should give that exception.

### For the owner to decide
These follow from rules or gaps that README.md or NOTES.md names, and go on from the five above.

6. **One author can still get two trials while another gets none.** Take a cap of 2, a fantasy trial
   slot and a romance one. ann has a fantasy newcomer, which has waited longest, and a romance one.
   bo has a fantasy newcomer. ann gets both slots, though each author could have had one.
7. **Removing a kept promise can cancel another, with no warning.** ash is promised front in weeks
   10 to 12 (p1) and 10 to 20 (p2), and was there in week 11. In week 20, p2 is due and is placed.
   If the editors have tidied p1 away, week 11 keeps p2, and a pick takes the slot, with exit code
   0. README.md doesn't say that kept promises have to stay in the input.
8. **A trial can cost someone else's contract,** as a spare slot can in gap 1. Take a rest of 2, a
   front slot and a lower trial slot. A newcomer is promised front in weeks 20 to 22, and another
   book in week 22. The newcomer gets a trial in week 20 and rests. The front is empty for two
   weeks, and then the other book's promise is MISSED. With no rest, both are kept.
9. **A rest as long as the look-back stops the ladder, with no warning.** Every result expires
   before its book may ask again. With `rest_weeks` 12 and no promises or picks, no slot above the
   lowest level was filled in 10,400 weeks. Should such a policy be refused?
10. **Gap 3 isn't rare when authors have several contracts.** On six slots, in eight-week seasons of
    about 36 promises that could all be kept, one or more was missed in 63 of 1,500 seasons with
    four books to an author and a cap of 1. It was 9 with genres instead, and 0 with neither.

### What else was tried, with nothing found
- That the last two tickets left old answers alone, against builds of the older commits: 20,000
  random weeks with no rest against a7e199c, and 20,000 with no calendar against 2ae346a.
- The letters of 80,000 random weeks, sentence by sentence, against a separate model that takes the
  lineup as given. It didn't check the numbers in line.
- Changes that shouldn't matter, on 20,000 weeks each: moving every week up to near 2^63, cutting
  spans into single weeks, reversing the slots (with trial slots at one level), and adding a slot
  that's always closed. Dropping the picks never changed the due or pressing promises.
- An overbooked level that shares nothing with the rest. It changed which other promises were placed
  as due or pressing in 5 of 20,000 weeks, but cost none in 100,000 seasons of up to three.
- A byte-order mark, CRLF, UTF-16, half a surrogate pair, deep nesting, links, pipes and a full
  disk. Names with line separators or direction marks, and ones that look like flags or warnings.
- 30 sites made to slow the look-ahead, with up to 200 slots and 10,000 promises. All took under 5 s
  but one that no site could have: 10,000 promises for a single slot, stopped after a minute.
