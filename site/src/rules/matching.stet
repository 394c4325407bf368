// Chooses writers for the unplaced, as the cheapest of the largest flows through this network:
//
//     source → classmate → (the writer's gate, if the classmate is long-silent) → writer → sink
//
// It only proposes. The ledger checks each pair, so a mistake here can't break a rule.
import graph
import ./ledger { Ledger }
import ./people { Id, Person, max_class_size }
import ./ties

// Each cost dwarfs the next, so the aims come in this order. If there are too few letters, the
// long-silent are the last to go without. Then they're spread evenly. Then as few people as can be
// hear from a stranger. What's left goes to the closest ties.
const priority_step = 1_200_000_000
const silent_step = 1_000_000
const stranger_cost = 10_000
const point_cost = 20
const move_cost = 1
const largest_scale = 10

// A repair can't swap names that are already placed, so strict evenness would often cost a silent
// classmate the only writer who knew them. This lets that writer take one name more than is even.
const silent_step_in_repair = 12_000

// Passing over a writer who takes over outweighs evenness, strangers and ties. It never competes
// with placing people, since a name can move to a writer with room without anyone losing a letter.
const passing_over_cost = priority_step

// A tie that's stronger than this counts as no better.
const strongest_tie = 40

// A writer's last letter costs this many points more than their first, which spreads the work.
const full_page_points = 8

const source = 0
const sink = 1

// Where two sharings of the whole class are equally good, the earlier writers are preferred. A
// takeover is a repair in which the successor gets as many names as they can.
pub type Occasion = whole_class(earlier: List<Id?>) | repair | takeover(successor: Id)

pub data Pair { writer: Id, classmate: Id }

// Every edge carries one letter.
data Edge { from: Int, to: Int, cost: Int, pair: Pair? = none }

fn classmate_node(id: Id) -> Int { 2 + 3 * id }
fn gate_node(id: Id) -> Int { 3 + 3 * id }
fn writer_node(id: Id) -> Int { 4 + 3 * id }

pub fn propose(ledger: Ledger, occasion: Occasion) -> List<Pair> {
  earlier: List<Id?> = if occasion is :whole_class(before) { before } else { [] }
  successor: Id? = if occasion is :takeover(chosen) { chosen } else { none }
  all_silent = ledger.people.count(person => person.is_silent)
  scale = scale_for(all_silent)
  step = scale * (if occasion is :whole_class(_) { silent_step } else { silent_step_in_repair })
  writers = ledger.active_writers()
  edges = ledger.names_of(none).flat_map(
    id => classmate_edges(ledger, id, writers, earlier.get(id) else none, successor, scale)
  ) + writers.flat_map(id => writer_edges(ledger, id, step, all_silent))
  network = graph.Network.from_edges(2 + 3 * ledger.size(), edges.map(edge => (edge.from, edge.to)))
    else panic("every edge joins two of the nodes")

  capacities = List.filled(edges.size, u32(1))
  costs = edges.map(edge => u32(edge.cost))
  flow = network.min_cost_flow(source, sink, capacities, costs, ledger.size())

  var pairs = List<Pair>()
  for i, edge in edges {
    if flow.edge_flows[i] > 0 and edge.pair is some(pair) { pairs.push(pair) }
  }

  pairs
}

// Sparing one stranger can cost every writer a close tie, and those add up. So strangers and
// unevenness are scaled up as far as they can be while all the long-silent together cost less than
// a priority_step, which is near the limit for an edge.
fn scale_for(all_silent: Size) -> Int {
  claim all_silent * result * silent_step < priority_step

  min(max_class_size / max(all_silent, 1), largest_scale)
}

fn classmate_edges(
  ledger: Ledger,
  classmate: Id,
  writers: [Id],
  earlier: Id?,
  successor: Id?,
  scale: Int,
) -> List<Edge> {
  person = ledger.people[classmate]
  node = classmate_node(classmate)
  priority_cost = (greatest_need - need(person)) * priority_step
  var edges: List<Edge> = [Edge { from: source, to: node, cost: priority_cost }]
  for writer in writers {
    if not ledger.may_write(writer, classmate) { continue }
    edges.push(Edge {
      from: node,
      to: if person.is_silent { gate_node(writer) } else { writer_node(writer) },
      cost: distance(ledger.people[writer], person, scale)
        + (if earlier == writer { 0 } else { move_cost })
        + (if successor is none or successor == writer { 0 } else { passing_over_cost }),
      pair: Pair { writer, classmate },
    })
  }

  edges
}

// Each further letter, and each further long-silent name, costs a writer more than the last.
fn writer_edges(ledger: Ledger, writer: Id, step: Int, all_silent: Int) -> List<Edge> {
  (gate, node) = (gate_node(writer), writer_node(writer))
  (offer, load) = (ledger.people[writer].offer, ledger.load(writer))
  silent = ledger.silent_load(writer)

  var edges = List<Edge>()
  for extra in 0..offer - load {
    if silent + extra < all_silent {
      edges.push(Edge { from: gate, to: node, cost: (silent + extra) * step })
    }

    edges.push(Edge { from: node, to: sink, cost: crowding(load + extra + 1, offer) })
  }

  edges
}

fn crowding(letters: Int, offer: Int) -> Int { letters * full_page_points / offer * point_cost }

// What a repair charges for each writer's next letter, for when there's only one name to place.
pub type Prices { scale: Int, loads: List<Int>, silent_loads: List<Int> }

pub fn Prices.new(ledger: Ledger) -> Prices {
  claim result.loads.size == ledger.size() and result.silent_loads.size == ledger.size()

  var loads = List.filled(ledger.size(), 0), silent_loads = List.filled(ledger.size(), 0)
  for id, person in ledger.people {
    writer = ledger.writers[id] else continue
    loads[writer] += 1
    if person.is_silent { silent_loads[writer] += 1 }
  }

  Prices { scale: scale_for(ledger.people.count(person => person.is_silent)), loads, silent_loads }
}

// The cost of the edges from this classmate, through this writer, to the sink.
pub fn Prices.of(self, ledger: Ledger, writer: Id, classmate: Id) -> Int {
  (volunteer, reader) = (ledger.people[writer], ledger.people[classmate])
  unevenness = if reader.is_silent { @silent_loads[writer] } else { 0 }
  distance(volunteer, reader, @scale)
    + unevenness * @scale * silent_step_in_repair
    + crowding(@loads[writer] + 1, volunteer.offer)
}

const greatest_need = 2

// How much someone needs a letter. Volunteers need one least, since they know about the reunion.
pub fn need(person: Person) -> Int {
  if person.is_silent { greatest_need } else if person.offer == 0 { 1 } else { 0 }
}

// What one pair adds to the class's count of strangers, and to its points of ties.
pub data Closeness { strangers: Int, points: Int }

pub fn closeness(writer: Person, classmate: Person) -> Closeness {
  strength = min(ties.strength(writer, classmate), strongest_tie)
  Closeness {
    strangers: if strength == 0 { weight(classmate) } else { 0 },
    points: weight(classmate) * strength,
  }
}

// A familiar name matters twice as much to someone who has been silent.
fn weight(classmate: Person) -> Int {
  if classmate.is_silent { 2 } else { 1 }
}

fn distance(writer: Person, classmate: Person, scale: Int) -> Int {
  Closeness { strangers, points } = closeness(writer, classmate)
  (weight(classmate) * strongest_tie - points) * point_cost + strangers * scale * stranger_cost
}
