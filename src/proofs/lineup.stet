part of lineup

// Exchanging a book's promotion for a spare slot is of no concern to the earlier rounds.
proof fn exchanging(before: Lineup, after: Lineup, left: Request, request: Request) {
  require after.slots == before.slots, after.cap == before.cap
  require is_permutation(after.holders + [left], before.holders + [request])
  require left.book == request.book, left.ground == :promotion, request.ground == :rotation
  require every at in 0..before.slots.size {
    if before.is_settled_for(at, :pick) and before.holders[at] != left {
      after.settled_by[at] == before.settled_by[at] and after.holders[at] == before.holders[at]
    }
  }

  claim not after.holders.has(left) and after.holders.has(request)
  claim every author: Text { after.is_at_cap(author) == before.is_at_cap(author) }
  claim after.keeps_priorities_down_to(:pick, before)

  has_one_slot(before, left.book.id)
  same_counts(before, after, left, request, left.book.id, :promotion)
  prove after.book_slots(left.book.id, :promotion) == 0
  prove every author: Text { after.is_at_cap(author) == before.is_at_cap(author) } by {
    prove (after.holders + [left]).count(holder => holder is some(r) and r.book.author == author)
      == (before.holders + [request]).count(holder => holder is some(r) and r.book.author == author)
  }

  prove every loser: Request {
    if Int(loser.ground) <= Int(Ground.pick) {
      after.book_slots(loser.book.id, loser.ground)
          == before.book_slots(loser.book.id, loser.ground)
        and after.author_slots(loser.book.author, loser.ground)
          == before.author_slots(loser.book.author, loser.ground)
    }
  } by {
    same_counts(before, after, left, request, loser.book.id, loser.ground)
    same_counts(before, after, left, request, loser.book.author, loser.ground)
  }
}

proof fn has_one_slot(lineup: Lineup, id: Text) {
  claim lineup.book_slots(id, :promotion) <= 1

  prove lineup.holders.count(holder => holder is some(r) and r.book.id == id) <= 1
}

proof fn same_counts(
  before: Lineup,
  after: Lineup,
  left: Request,
  request: Request,
  name: Text,
  ground: Ground,
) {
  require is_permutation(after.holders + [left], before.holders + [request])
  require left.ground == :promotion, request.ground == :rotation

  claim if ground == :promotion and name == left.book.id {
    after.book_slots(name, ground) == before.book_slots(name, ground) - 1
  }

  claim if Int(ground) <= Int(Ground.pick) {
    after.book_slots(name, ground) == before.book_slots(name, ground)
      and after.author_slots(name, ground) == before.author_slots(name, ground)
  }
}
