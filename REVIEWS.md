# Reviews

## 2027-01-09, of 41bc22b
One small bug, which needs trial slots at two levels.

### Bug: a spare-slot book pushes a newcomer's trial down the ladder

    {"week": 20, "weekly_cap": 1, "levels": ["new", "front"],
     "slots": [{"id": "t1", "level": "front", "is_trial": true},
               {"id": "t2", "level": "new", "is_trial": true}],
     "books": [{"id": "ash", "author": "ann", "chapter_weeks": [19]},
               {"id": "elm", "author": "ed", "chapter_weeks": [19]}],
     "promises": [{"id": "p1", "book": "ash", "level": "front", "first_week": 20, "last_week": 24}],
     "features": [{"book": "elm", "level": "front", "week": 15}]}

**Right answer:** ash has t1, which keeps p1, and elm has t2. With elm's chapter removed, ash does
get t1 and p1 is kept. elm only asks in the rotation, which comes after trials and open promises,
and README.md says that a placed book may only be moved "to an equal slot".

**What it did:** elm has t1 (front) by rotation, and ash has t2 (new). p1 "is still owed", and ann's
letter gives no reason. If the owner wants trial slots to be equal whatever their level, README.md
should say that instead.

### For the owner to decide
README.md or NOTES.md names each of these gaps. Each was tried, and could hurt an author.

1. **A spare slot can cost a contract, by starting a rest.** Take `rest_weeks` 2, one front slot and
   two lower ones, and two books that are each promised the front in weeks 21 to 22. In week 20 the
   rotation gives both a lower slot. In week 21 every slot is empty, and in week 22 one promise is
   MISSED. With no rest, both are kept. On small random sites with two keepable promises, a rest of
   2 lost one in 70 of 3,255 seasons. Should a pressing promise interrupt a rest?
2. **A certain miss isn't reported until it's too late.** A promise for weeks 20 to 22 that no
   slot's genres suit, or two promises of one slot for week 22 alone, gives no warning and exit code
   0 in weeks 20 and 21. Should editors be warned earlier, as they are by BLOCKED?
3. **The look-ahead can miss a keepable promise with no rest set.** Take a cap of 1, and one slot
   each at new and front. For weeks 20 to 21, ann's active book and bo's stalled one are promised
   new, and ann's stalled one is promised front. cy's is promised front for week 21. Week 20
   features only ann's active book, and cy's promise is missed. The two stalled books first would
   keep all four. The case of three promises and a closure in src/outlook.tests misses one too.
4. **A due promise interrupts a rest,** though the ticket says that a resting book sits the week
   out. Its letter then says both "featured in banner" and "It's resting through week 21".
5. **Two spellings of an author get a cap each,** even if they look the same. "Zoë" with a combining
   accent and "Zoë" without one had two slots under a cap of 1, with no warning.

### What else was tried, with nothing found
- The 24 given cases, and README.md's library example.
- 60,000 random weeks with calendars, picks and rests, against a separate model: the most due
  promises kept, the books and grounds of every round after the pressing one, the warnings, the exit
  code, and the letters' rests and caps. A quarter were run again with their lists shuffled.
- Seasons with no rests, against every schedule. No keepable promise was missed in 43,000 seasons of
  two promises with a calendar, or in 155,000 of three without one.
- Input that's empty, cut short, doubled, not UTF-8 or the program's own output. Repeated keys,
  nulls, misspelled fields, control characters and emoji in names, and numbers up to 2^63 - 1.
- 254 large sites, of up to 100,000 books, 1,000 slots or 10,400 promises. Most took 3 s or less.
  The slowest took 12 s, with 100,000 features at one level and a look-back of ten years.
