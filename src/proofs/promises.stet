part of promises

// Taking a promise out of its own group takes the same one out of the whole list, and leaves every
// other group alone.
proof fn keeping_one(left: [Promise], feature: Feature, at: Int) {
  spec group = group_of(left, (feature.book, feature.level))

  require left.all_distinct(promise => promise.id)
  require group.find_where(promise => promise.is_open(feature.week)) == at

  claim 0 <= at < group.size
  claim left.find_where(promise => can_keep(feature, promise)) is some(position)
    and left.without(position) == left.filter(promise => promise.id != group[at].id)
  claim group.without(at) == group.filter(promise => promise.id != group[at].id)

  first_of_group(left, feature)
  without_by_id(group, at)
}

proof fn first_of_group(left: [Promise], feature: Feature) {
  claim group_of(left, (feature.book, feature.level))
      .first_where(promise => promise.is_open(feature.week))
    == left.first_where(promise => can_keep(feature, promise))
}

proof fn without_by_id(promises: [Promise], at: Int) {
  require promises.all_distinct(promise => promise.id), 0 <= at < promises.size

  claim promises.without(at) == promises.filter(promise => promise.id != promises[at].id)
}

proof fn keeping_more(promises: [Promise], before: Set<Text>, after: Set<Text>, id: Text) {
  require every p in promises { after.has(p.id) == (before.has(p.id) or p.id == id) }

  claim promises.filter(p => not after.has(p.id))
    == promises.filter(p => not before.has(p.id)).filter(p => p.id != id)
}

proof fn groups_without(left: [Promise], gone: Promise) {
  require left.all_distinct(promise => promise.id), left.has(gone)

  claim every key: (Name, Name) {
    group_of(left.filter(p => p.id != gone.id), key)
      == group_of(left, key).filter(p => p.id != gone.id)
  } by {
    filters_commute(left, gone.id, key)
  }

  claim every key: (Name, Name) {
    key == (gone.book, gone.level)
      or group_of(left, key).filter(p => p.id != gone.id) == group_of(left, key)
  }
}

proof fn filters_commute(left: [Promise], id: Text, key: (Name, Name)) {
  claim group_of(left.filter(p => p.id != id), key) == group_of(left, key).filter(p => p.id != id)

  if left.size > 0 { filters_commute(left[..left.size - 1], id, key) }
}

spec fn group_of(promises: [Promise], key: (Name, Name)) -> [Promise] {
  promises.filter(promise => (promise.book, promise.level) == key)
}

// The requests in `line` are for the promises in `open`, one for one.
proof fn nearer_deadlines_go_first(
  input: Input,
  owed: [Promise],
  open: [Promise],
  line: [Request],
) {
  require is_by_deadline(open), line.size == open.size
  require every at, request in line { owed.has(open[at]) and asks_early(input, request, open[at]) }
  require every request in line {
    every promise in owed {
      if asks_early(input, request, promise) {
        any at, p in open { p == promise and line[at] == request }
      }
    }
  }

  claim every first in line {
    every second in line {
      if is_ahead(line, first, second) { ends_no_later(input, owed, first, second) }
    }
  }
}
