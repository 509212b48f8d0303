// Chooses among promises that compete for one week's slots.
//
// Taking them in order isn't enough. An author who can only have one of two promises kept might
// take the only slot that suits somebody else's, when their other promise would have harmed nobody.
import graph
import ./input { Positive, Slot }
import ./lineup { Request }

// Reorders the requests so that a largest set that can be placed together comes first. Among such
// sets, it chooses one whose positions in `requests` have the smallest sum.
pub fn winners_first(requests: [Request], slots: [Slot], cap: Positive) -> List<Request> {
  claim every request: Request { result.has(request) == requests.has(request) }

  wins = winners(requests, slots, cap)
  var first = List<Request>(), rest = List<Request>()
  for at, request in requests {
    if wins[at] { first.push(request) } else { rest.push(request) }
  }

  first + rest
}

type Node = source | author(Text) | book(Text) | request(Int) | slot(Int) | sink

// One unit of flow is one placement. It goes from the source through an author, a book, a request
// and a slot, so the capacities on its way are the rules of a lineup.
fn winners(requests: [Request], slots: [Slot], cap: Positive) -> List<Bool> {
  var network = Network {}, request_edges = List<Size>()
  for at, request in requests {
    author = Node.author(request.book.author)
    book = Node.book(request.book.id)
    if not network.numbers.has(author) { network.link(:source, author, min(cap, slots.size)) }
    if not network.numbers.has(book) { network.link(author, book) }

    request_edges.push(network.edges.size)
    network.link(book, :request(at), cost: at)
    for slot_at, slot in slots {
      if request.fits(slot) { network.link(:request(at), :slot(slot_at)) }
    }
  }

  for slot_at in 0..slots.size { network.link(:slot(slot_at), :sink) }

  flows = network.cheapest_full_flow()
  request_edges.map(edge => flows[edge] > 0)
}

type Network {
  numbers: Map<Node, Size> = Map(),
  edges: List<(Int, Int)> = [],
  capacities: List<u32> = [],
  costs: List<u32> = [],
}

fn Network.number(edit self, node: Node) -> Size { @numbers.get_or_insert(node, @numbers.size) }

fn Network.link(edit self, from: Node, to: Node, capacity: Int = 1, cost: Int = 0) {
  edge = (@number(from), @number(to))
  @edges.push(edge)
  @capacities.push(u32(capacity))
  @costs.push(u32(cost))
}

// Returns the flow on each edge.
fn Network.cheapest_full_flow(edit self) -> List<u32> {
  source = @number(:source)
  sink = @number(:sink)
  built = graph.Network.from_edges(@numbers.size, @edges) else panic("more than 2^30 edges")
  built.min_cost_flow(source, sink, @capacities, @costs, Int.max_value()).edge_flows
}
