import ./input { Name }
import ./samples { book, slot }

fn asking(id: Name, level: Str, genres: List<Name> = []) -> Request {
  Request { book: Frozen.of(book(id, genres)), ground: :promotion, target: :level(level) }
}

fn Lineup.ids(self) -> Text {
  @holders.map(holder => Text(holder?.book.id else "-")).join(" ")
}

test "each refusal has its reason" {
  var lineup = Lineup([slot("s1", "low"), slot("s2", "low"), slot("s3", "top", ["romance"])], 1)
  expect lineup.admit(asking("a1", "low")) is none
  expect lineup.admit(asking("a1", "low")) == :already_placed
  expect lineup.admit(asking("a2", "low")) == :at_cap
  expect lineup.admit(asking("b1", "mid")) == :no_such_slot
  expect lineup.admit(asking("b1", "top", ["fantasy"])) == :no_such_slot
  expect lineup.admit(asking("b1", "low")) is none
  expect lineup.admit(asking("c1", "low")) == :slots_taken
  expect lineup.ids() == "a1 b1 -"
}

test "earlier books move over, in a chain, to make room" {
  slots = [slot("s1", "low", ["x"]), slot("s2", "low", ["y"]), slot("s3", "low", ["z"])]
  var lineup = Lineup(slots, 1)
  expect lineup.admit(asking("a", "low", ["x", "y"])) is none
  expect lineup.admit(asking("b", "low", ["y", "z"])) is none
  expect lineup.admit(asking("c", "low", ["x"])) is none
  expect lineup.ids() == "c a b"
}

// Whether each request can have a slot of its own, by trying every way.
fn can_all_fit(requests: [Request], slots: [Slot]) -> Bool {
  first = requests.first() else return true
  for at, each_slot in slots {
    if first.fits(each_slot) and can_all_fit(requests[1..], slots[..at] + slots[at + 1..]) {
      return true
    }
  }

  false
}

type Genre = w | x | y | z

fn names(genres: [Genre]) -> List<Name> { genres.first_items(2).map(genre => Name(genre.name)) }

test "a book is refused only if no arrangement has room for it" (
  slot_genres: [Genre; 5],
  book_genres: List<List<Genre>>,
) {
  slots = slot_genres.map(genre => slot("s", "low", names([genre])))
  var lineup = Lineup(slots, 99), admitted = List<Request>()
  for number, genres in book_genres {
    request = asking("b{number}", "low", names(genres))
    has_room = can_all_fit(admitted + [request], slots)
    expect (lineup.admit(request) is none) == has_room
    if has_room { admitted.push(request) }
  }
}
