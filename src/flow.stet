// Improves a flow through a network by pushing it round cycles, which leaves each node's balance
// as it was. It knows nothing about canoes.
import graph

// `held` is the part of the flow that has been given out, and can't be taken back. Each unit by
// which the flow is below `wanted` adds `penalty` to the network's lack.
pub data Arc {
  from: Size,
  to: Size,
  capacity: Int,
  cost: i32,
  flow: Int,
  held: Int = 0,
  wanted: Int = 0,
  penalty: Size = 0,
} where 0 <= held <= flow <= capacity

// Edge 2n of the network adds to arc n's flow, and edge 2n + 1 runs backward and takes from it.
pub type Flow { pub readonly arcs: List<Arc>, network: graph.Network, search: graph.Search }

fn network_of(node_count: Size, edges: [(Int, Int)]) -> graph.Network {
  graph.Network.from_edges(node_count, edges) else panic("every arc joins two of the nodes")
}

fn Arc.edges(self) -> List<(Int, Int)> { [(@from, @to), (@to, @from)] }

pub fn Flow.new(node_count: Size, take arcs: List<Arc>) -> Flow {
  network = network_of(node_count, arcs.flat_map(arc => arc.edges()))
  Flow { arcs, network, search: graph.Search.new(node_count) }
}

fn is_forward(edge: u32) -> Bool { edge % 2 == 0 }

fn slack(arcs: [Arc], edge: u32) -> Int {
  arc = arcs[edge / 2]
  if is_forward(edge) { arc.capacity - arc.flow } else { arc.flow - arc.held }
}

fn cost(arcs: [Arc], edge: u32) -> i32 {
  if is_forward(edge) { arcs[edge / 2].cost } else { -arcs[edge / 2].cost }
}

fn Flow.push_round(edit self, cycle: [u32], limit: Int = Int.max_value()) {
  var amount = limit
  for edge in cycle { amount = min(amount, slack(@arcs, edge)) }
  for edge in cycle {
    @arcs[edge / 2].flow += if is_forward(edge) { amount } else { -amount }
  }
}

// Finds a cycle that adds to this arc. It avoids dear edges, to leave less for `minimize_cost`.
fn Flow.cycle_through(edit self, arc: Size) -> List<u32>? {
  // allow(slow-guard): the list has one item.
  @search.start([graph.Step { to: @arcs[arc].to, cost: 0 }])
  while @search.next() is some((node, _)) {
    if node == @arcs[arc].from { return (try @search.paths.path(node)).edges + [u32(2 * arc)] }
    for index, edge in @network.out_edges(node) {
      if edge / 2 == arc or slack(@arcs, edge) == 0 { continue }
      to = @network.successors(node)[index]
      _ = @search.relax(graph.Step { to, cost: u32(max(cost(@arcs, edge), 0)), edge })
    }
  }

  none
}

// Holds this much flow on the arc, or as much as is possible while the others keep what they hold.
pub fn Flow.hold(edit self, arc: Size, amount: Int) {
  require arc < @arcs.size and @arcs[arc].held <= amount <= @arcs[arc].capacity

  while @arcs[arc].flow < amount and @cycle_through(arc) is some(cycle) {
    @push_round(cycle, amount - @arcs[arc].flow)
  }

  @arcs[arc].held = min(amount, @arcs[arc].flow)
}

fn Flow.saving_cycle(self) -> List<u32>? {
  var edges = List<u32>(), ends = List<(Int, Int)>()
  for edge in 0..u32(@network.edge_count) {
    if slack(@arcs, edge) == 0 { continue }
    arc = @arcs[edge / 2]
    edges.push(edge)
    ends.push(if is_forward(edge) { (arc.from, arc.to) } else { (arc.to, arc.from) })
  }

  node_count = @network.graph.node_count
  every_node = List.filled_by(node_count, node => node)
  costs = edges.map(edge => cost(@arcs, edge))
  _ = network_of(node_count, ends).bellman_ford(every_node, costs) catch cycle {
    return cycle.edges.map(index => edges[index])
  }

  none
}

// Makes the total cost as low as it can be while every arc keeps what it holds.
pub fn Flow.minimize_cost(edit self) {
  while @saving_cycle() is some(cycle) { @push_round(cycle) }
}

// What one more unit along an edge or a path adds to the totals. Any lack outweighs any cost.
data Price { lack: Int = 0, cost: Int = 0 }

Price is Ordered

fn Price.plus(self, arcs: [Arc], edge: u32) -> Price {
  arc = arcs[edge / 2]
  lack = if is_forward(edge) {
    if arc.flow < arc.wanted { -arc.penalty } else { 0 }
  } else {
    if arc.flow <= arc.wanted { arc.penalty } else { 0 }
  }

  Price { lack: @lack + lack, cost: @cost + cost(arcs, edge) }
}

// The cheapest path to a node that's been found so far, and the node and edge that it came by.
data Trail { price: Price = Price {}, last_step: (Size, u32)? = none }

fn relax(edit trails: [Trail], arcs: [Arc], edge: u32, from: Size, to: Size) -> Bool {
  if slack(arcs, edge) == 0 { return false }
  price = trails[from].price.plus(arcs, edge)
  if price >= trails[to].price { return false }
  trails[to] = Trail { price, last_step: (from, edge) }
  true
}

// Tries each arc forward and then each backward, and says whether any trail got cheaper.
fn sweep(edit trails: [Trail], arcs: [Arc]) -> Bool {
  var has_changed = false
  for index, arc in arcs {
    if relax(edit trails, arcs, u32(2 * index), arc.from, arc.to) { has_changed = true }
  }

  for index, arc in reverse arcs {
    if relax(edit trails, arcs, u32(2 * index + 1), arc.to, arc.from) { has_changed = true }
  }

  has_changed
}

// Removes the trails that lead back to where they began, and returns their edges. No two of these
// cycles share a node, and each has a price below zero.
fn take_cycles(edit trails: [Trail]) -> List<List<u32>> {
  var cycles = List<List<u32>>(), reached_from: List<Size?> = List.filled(trails.size, none)
  for start in 0..trails.size {
    var node = start
    while reached_from[node] is none and trails[node].last_step is some((previous, _)) {
      reached_from[node] = start
      node = previous
    }

    if reached_from[node] != start { continue }
    var cycle = List<u32>()
    while trails[node].last_step.take() is some((previous, edge)) {
      cycle.push(edge)
      node = previous
    }

    cycles.push(cycle)
  }

  cycles
}

fn Flow.pays_to_push(self, cycle: [u32]) -> Bool {
  var price = Price {}
  for edge in cycle { price = price.plus(@arcs, edge) }
  price < Price {} and cycle.all(edge => slack(@arcs, edge) > 0)
}

// Makes the lack as low as it can be, and then the cost, while every arc keeps what it holds.
//
// This is Bellman and Ford's search, carried on after each cycle that it finds. It's quickest if
// the arcs into each node are listed before the arcs out of it.
pub fn Flow.minimize_lack(edit self) {
  var trails = List.filled(@network.graph.node_count, Trail {})
  while sweep(edit trails, @arcs) {
    for cycle in take_cycles(edit trails) {
      // The price can rise with each unit, as arcs reach what they want.
      while @pays_to_push(cycle) { @push_round(cycle, 1) }
    }
  }
}
