// One week's slots, and the books that hold them. Books are admitted one at a time, so the order of
// admission is the order of priority. An admitted book may be moved to make room for a later one,
// but it's never dropped. Only a trial can be moved to another level, and only for another trial.
// A promoted book may also give up its slot for another.
part proofs/lineup

import graph
import ./input { Book, Feature, Positive, Slot, Week }

// Why a book is asking for a slot, from the strongest ground to the weakest.
pub type Ground =
  | due_promise
  | pressing_promise
  | trial
  | pick
  | promotion
  | open_promise
  | rotation

pub const weakest_ground = Ground.rotation

// The slots that it's asking for. All the slots of a level count as equally good.
pub type Target = level(Text) | trial_slot

pub data Request { book: Frozen<Book>, ground: Ground, target: Target }

// Whether one request is in line before the other's first turn.
pub spec fn is_ahead(line: [Request], first: Request, second: Request) -> Bool {
  line.find(second) is some(turn) and line[..turn].has(first)
}

pub type Refusal = already_placed | no_such_slot | at_cap | slots_taken

pub type Lineup {
  pub readonly slots: List<Slot>,
  pub readonly cap: Positive,
  pub readonly holders: List<Request?>,  // one for each slot

  // A slot is settled once a search has found that no moves can free it, and this has the ground of
  // the request that the search was for. Later searches skip a settled slot, so none of them moves
  // its holder. But a promoted book can leave one by `move_up`, which unsettles that slot, and any
  // others at its level that were settled after the picks.
  settled_by: List<Ground?>,
}
  claim @holders.size == @slots.size and @settled_by.size == @slots.size
  claim every at, holder in @holders {
    if holder is some(request) { request.fits(@slots[at]) }
  }
  claim every at, holder in @holders {
    if @settled_by[at] is not none { holder is not none }
  }

  // No book is in two slots, and no author exceeds the cap.
  claim every id: Text {
    @holders.count(holder => holder is some(r) and r.book.id == id) <= 1
  }
  claim every author: Text {
    @holders.count(holder => holder is some(r) and r.book.author == author) <= @cap
  }

pub fn Request.fits(self, slot: Slot) -> Bool {
  spec is_right_genre = slot.genres.size == 0
    or any genre in slot.genres { @book.genres.has(genre) }

  claim if @target is :level(level) { result == (is_right_genre and slot.level == level) }
  claim if @target is :trial_slot { result == (is_right_genre and slot.is_trial) }

  is_wanted = match @target {
    :level(level) => slot.level == level
    :trial_slot => slot.is_trial
  }

  is_wanted and slot.takes(@book)
}

pub fn Lineup.new(slots: [Slot], cap: Positive) -> Lineup {
  claim result.slots == slots and result.cap == cap
  claim every holder in result.holders { holder is none }

  Lineup {
    slots: copy slots,
    cap,
    holders: List.filled(slots.size, none),
    settled_by: List.filled(slots.size, none),
  }
}

// Whether a slot is held on this ground or a stronger one.
pub spec fn is_as_strong(holder: Request?, ground: Ground) -> Bool {
  holder is some(r) and Int(r.ground) <= Int(ground)
}

spec fn Lineup.is_settled_for(self, at: Int, ground: Ground) -> Bool {
  @settled_by.get(at) is some(some(g)) and Int(g) <= Int(ground)
}

// Whether every slot that's held or settled is so on this ground or a stronger one.
pub spec fn Lineup.has_none_weaker(self, ground: Ground) -> Bool {
  (every holder in @holders { holder is none or is_as_strong(holder, ground) })
    and every at, search in @settled_by { search is none or @is_settled_for(at, ground) }
}

// Whether a request has lost nothing to a weaker one. Counting only the slots that are held on its
// ground or a stronger one, either its book has a slot, or its author's cap is used up, or all the
// slots that it fits are taken.
pub spec fn Lineup.respects(self, request: Request) -> Bool {
  @book_slots(request.book.id, request.ground) >= 1
    or @author_slots(request.book.author, request.ground) >= @cap
    or every at, slot in @slots {
      if request.fits(slot) {
        @is_settled_for(at, request.ground) and is_as_strong(@holders[at], request.ground)
      }
    }
}

pub spec fn Lineup.has_book(self, id: Text) -> Bool {
  any holder in @holders { holder is some(r) and r.book.id == id }
}

pub spec fn Lineup.is_at_cap(self, author: Text) -> Bool {
  @holders.count(holder => holder is some(r) and r.book.author == author) >= @cap
}

// Whether every slot that a request fits is settled, so that no moves could free one for it.
pub spec fn Lineup.is_full_for(self, request: Request) -> Bool {
  every at, slot in @slots {
    if request.fits(slot) { @settled_by[at] is not none }
  }
}

// Whether a request's book has a slot, or its author is at the cap, or the lineup is full for it.
pub spec fn Lineup.has_no_room_for(self, request: Request) -> Bool {
  @has_book(request.book.id) or @is_at_cap(request.book.author) or @is_full_for(request)
}

// Whether the lineup is full for a request, and only those that are `allowed` have filled it.
pub spec fn Lineup.is_filled_by(self, request: Request, allowed: fn(Request) -> Bool) -> Bool {
  @is_full_for(request) and every at, slot in @slots {
    if request.fits(slot) { @holders[at] is some(r) and allowed(r) }
  }
}

// Whether a request's book has a slot, or its author is at the cap, or earlier rounds than the
// rotation have filled every slot that it fits.
pub spec fn Lineup.puts_before_rotation(self, request: Request) -> Bool {
  @has_book(request.book.id)
    or @is_at_cap(request.book.author)
    or @is_filled_by(request, winner => winner.ground != :rotation)
}

// Whether the winner holds a slot that the loser fits, though neither the loser's book nor its
// author's cap stood in the loser's way.
pub spec fn Lineup.prefers(self, winner: Request, loser: Request) -> Bool {
  @book_slots(loser.book.id, loser.ground) == 0
    and @author_slots(loser.book.author, loser.ground) < @cap
    and any at, slot in @slots { loser.fits(slot) and @holders[at] == winner }
}

// Whether each request in a line has lost only to stronger grounds, and to those ahead of it.
pub spec fn Lineup.serves_in_order(self, line: [Request]) -> Bool {
  every loser in line {
    @respects(loser) and every winner: Request {
      if winner.ground == loser.ground and @prefers(winner, loser) { is_ahead(line, winner, loser) }
    }
  }
}

pub spec fn Lineup.book_slots(self, id: Text, ground: Ground) -> Int {
  @holders.count(holder => is_as_strong(holder, ground) and holder is some(r) and r.book.id == id)
}

pub spec fn Lineup.author_slots(self, author: Text, ground: Ground) -> Int {
  @holders.count(
    holder => is_as_strong(holder, ground) and holder is some(r) and r.book.author == author
  )
}

// A claim compares a lineup with an earlier one in two ways. Each `only_` function says which kind
// of change was made, and each `keeps_` function says what came through it unharmed.

// Whether the same books have slots, with none moved out of a settled one.
spec fn Lineup.only_reorders(self, earlier: Lineup) -> Bool {
  @slots == earlier.slots
    and @cap == earlier.cap
    and is_permutation(@holders, earlier.holders)
    and every at in 0..@slots.size {
      if earlier.settled_by[at] is not none {
        @settled_by[at] == earlier.settled_by[at] and @holders[at] == earlier.holders[at]
      }
    }
}

// Whether no book has lost its slot or left a settled one, and no author at the cap has gained one.
pub spec fn Lineup.only_adds_to(self, earlier: Lineup) -> Bool {
  @slots == earlier.slots
    and @cap == earlier.cap
    and (every at in 0..@slots.size {
      if earlier.settled_by[at] is not none {
        @settled_by[at] is not none and @holders[at] == earlier.holders[at]
      }
    })
    and (every author: Text {
      if earlier.is_at_cap(author) { @is_at_cap(author) }
    })
    and every other: Request {
      if earlier.holders.has(other) {
        @holders.has(other)
      } else {
        not @holders.has(other) or not earlier.is_at_cap(other.book.author)
      }
    }
}

// Whether `request` has a slot in place of `left`, and the settled slots are untouched except at
// the level that was left.
pub spec fn Lineup.only_moves_up(self, earlier: Lineup, left: Request, request: Request) -> Bool {
  @slots == earlier.slots
    and @cap == earlier.cap
    and (every other: Request {
      @holders.has(other) == (other == request or (other != left and earlier.holders.has(other)))
    })
    and (every author: Text { @is_at_cap(author) == earlier.is_at_cap(author) })
    and every at, slot in @slots {
      if earlier.settled_by[at] is not none and left.target != :level(slot.level) {
        @settled_by[at] is not none and @holders[at] == earlier.holders[at]
      }
    }
}

// Whether the requests that were respected still are, and have lost to nobody new.
pub spec fn Lineup.keeps_priorities_of(self, earlier: Lineup) -> Bool {
  @keeps_priorities_down_to(weakest_ground, earlier)
}

// Whether that's so for the requests on this ground or a stronger one.
pub spec fn Lineup.keeps_priorities_down_to(self, ground: Ground, earlier: Lineup) -> Bool {
  every loser: Request {
    if Int(loser.ground) <= Int(ground) and earlier.respects(loser) {
      @respects(loser) and every winner: Request {
        if @prefers(winner, loser) { earlier.prefers(winner, loser) }
      }
    }
  }
}

// Whether each trial is still at the level that it had.
pub spec fn Lineup.keeps_trials_of(self, earlier: Lineup) -> Bool {
  every trial: Request {
    every level: Text {
      if trial.ground == :trial and earlier.holds_at(trial, level) { @holds_at(trial, level) }
    }
  }
}

spec fn Lineup.holds_at(self, request: Request, level: Text) -> Bool {
  any at, slot in @slots { @holders[at] == request and slot.level == level }
}

// The position of the slot that this book holds.
pub fn Lineup.find_book(self, id: Str) -> Size? {
  @holders.find_where(holder => holder is some(r) and r.book.id == id)
}

pub spec fn Lineup.has_at_level(self, book: Text, level: Text) -> Bool {
  any at, holder in @holders {
    holder is some(r) and r.book.id == book and @slots[at].level == level
  }
}

pub spec fn Lineup.has_trial(self, author: Text) -> Bool {
  any holder in @holders {
    holder is some(r) and r.ground == :trial and r.book.author == author
  }
}

// The lineup as next week's input will record it, before its readers have been counted.
pub fn Lineup.features(self, week: Week) -> List<Feature> {
  claim every feature in result {
    feature.week == week and @has_at_level(feature.book, feature.level)
  }

  var features = List<Feature>()
  for at, holder in @holders {
    if holder is some(r) {
      features.push(Feature { book: r.book.id, level: @slots[at].level, week })
    }
  }

  features
}

// Gives the book a slot, or says why it can't have one.
pub fn Lineup.admit(edit self, request: Request) -> Refusal? {
  claim @slots == old @slots and @cap == old @cap

  // Nobody loses a place, and only this request gains one.
  claim every other: Request {
    @holders.has(other) == ((old @holders).has(other) or (other == request and result is none))
  }

  claim if result is none {
    is_permutation(@holders + [none], old @holders + [request])
  } else {
    is_permutation(@holders, old @holders)
  }

  // A request that comes in its turn is respected, whatever is admitted afterward.
  claim if (old self).has_none_weaker(request.ground) { @respects(request) }
  claim @keeps_priorities_of(old self)

  claim @only_adds_to(old self) and @has_no_room_for(request)
  claim every ground: Ground {
    if (old self).has_none_weaker(ground) and Int(request.ground) <= Int(ground) {
      @has_none_weaker(ground)
    }
  }

  // Only another trial can change the level of a trial.
  claim if request.ground != :trial { @keeps_trials_of(old self) }

  if @find_book(request.book.id) is not none { return :already_placed }
  if not @slots.any(slot => request.fits(slot)) { return :no_such_slot }
  if @holders.count(holder => holder is some(r) and r.book.author == request.book.author) >= @cap {
    return :at_cap
  }

  at = @make_room(request) else return :slots_taken
  @holders[at] = request
  none
}

// Moves a book out of the slot that it has by `promotion`, and into one for its `request`. If
// there's no room for that, it stays where it is.
pub fn Lineup.move_up(edit self, promotion: Request, request: Request) -> Refusal? {
  proved require @holders.has(promotion) and promotion.ground == :promotion
  proved require request.book == promotion.book and request.ground == :rotation
  proved require promotion.target is :level(_)

  claim @slots == old @slots and @cap == old @cap

  // Nobody else loses a place or gains one, and the book only gives up its own for the new one.
  claim if result is none {
    @only_moves_up(old self, promotion, request)
  } else {
    is_permutation(@holders, old @holders)
      and @only_adds_to(old self)
      and @keeps_priorities_of(old self)
      and @is_full_for(request)
  }

  claim @keeps_priorities_down_to(:pick, old self) and @keeps_trials_of(old self)

  if not @slots.any(slot => request.fits(slot)) { return :no_such_slot }
  to = @make_room(request) else return :slots_taken
  from = @holders.find(promotion) else panic("making room drops nobody")

  // A search that failed at this level may succeed now, unless it came before any promotion.
  for at, slot in @slots {
    if at == from
        or (slot.level == @slots[from].level and not is_before_promotions(@settled_by[at])) {
      @settled_by[at] = none
    }
  }

  @holders[from] = none
  @holders[to] = request
  prove is_permutation(@holders + [promotion], old @holders + [request])
  proof exchanging(old self, self, promotion, request)
  none
}

fn is_before_promotions(ground: Ground?) -> Bool {
  ground is some(g) and Int(g) < Int(Ground.promotion)
}

pub fn Lineup.could_admit(self, request: Request) -> Bool {
  var scratch = copy self
  scratch.admit(request) is none
}

// Returns an empty slot that the request fits, after moving as few other books as possible. If
// there can't be one, it settles the slots that it tried.
fn Lineup.make_room(edit self, request: Request) -> Size? {
  claim @only_reorders(old self)
  claim if request.ground != :trial { @keeps_trials_of(old self) }
  claim every at, search in @settled_by {
    search == (old @settled_by)[at] or search == request.ground
  }

  claim if result is some(at) {
    at < @slots.size and @holders[at] is none and request.fits(@slots[at])
  }

  claim if result is none { @is_full_for(request) }

  choices = @choices(request)
  if choices.is_empty() { return none }
  if choices.first_where(at => @holders[at] is none) is some(at) { return at }

  // Each slot leads to those that its holder could move to. One more node stands for the request.
  start = @slots.size
  moves = graph.Graph.filled_by(start + 1, (edges, at) => {
    if at == start {
      edges.add_all(choices)
    } else if @holders[at] is some(holder) {
      edges.add_all(@choices(holder).filter(to => @may_move(at, to, request.ground)))
    }
  })

  path = moves.shortest_path(start, at => at != start and @holders[at] is none) else {
    is_reached = moves.reached([start])
    for at in 0..start {
      invariant every done in 0..at {
        if choices.has(done) { @settled_by[done] is not none }
      }

      // Every choice is reached. Naming them spares the proof from following the graph.
      if choices.has(at) or is_reached[at] { @settle(at, request.ground) }
    }

    return none
  }

  for step in reverse 2..path.size { @move(path[step - 1], path[step], request.ground) }

  choices.first_where(at => @holders[at] is none) else panic("the moves free one of the choices")
}

// The positions of the slots that a request fits, apart from those that are settled.
fn Lineup.choices(self, request: Request) -> List<Int> {
  claim every at in result { 0 <= at < @slots.size and request.fits(@slots[at]) }
  claim every at, slot in @slots {
    if request.fits(slot) and @settled_by[at] is none { result.has(at) }
  }

  var choices = List<Int>()
  for at, slot in @slots {
    if @settled_by[at] is none and request.fits(slot) { choices.push(at) }
  }

  choices
}

// Whether a request on this ground may send a slot's holder to another slot that it fits.
fn Lineup.may_move(self, from: Int, to: Int, ground: Ground) -> Bool {
  ground == :trial or @slots[from].level == @slots[to].level
}

fn Lineup.move(edit self, from: Int, to: Int, ground: Ground) {
  claim @only_reorders(old self) and @settled_by == old @settled_by
  claim if ground != :trial { @keeps_trials_of(old self) }

  is_legal = @holders[from] is some(holder)
    and holder.fits(@slots[to])
    and @holders[to] is none
    and @may_move(from, to, ground)
  if not is_legal or @settled_by[from] is not none { panic("the search only finds legal moves") }
  @holders.swap(from, to)
}

fn Lineup.settle(edit self, at: Int, ground: Ground) {
  require @holders[at] is not none

  @settled_by[at] = @settled_by[at] else ground
}
