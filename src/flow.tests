// Three units go from node 0 to node 1, and all start on the first of three arcs.
fn three_ways() -> Flow {
  Flow(2, [
    Arc { from: 0, to: 1, capacity: 3, cost: 1, flow: 3 },
    Arc { from: 0, to: 1, capacity: 2, cost: 0, flow: 0 },
    Arc { from: 0, to: 1, capacity: 3, cost: 5, flow: 0 },
  ])
}

fn flows(flow: Flow) -> List<Int> { flow.arcs.map(arc => arc.flow) }

test "an arc can take flow from others, but not what they hold" {
  var flow = three_ways()
  flow.hold(1, 2)
  expect flows(flow) == [1, 2, 0]
  flow.hold(2, 3)
  expect flows(flow) == [0, 2, 1]
}

test "flow that isn't held moves to the cheapest arcs" {
  var flow = three_ways()
  flow.minimize_cost()
  expect flows(flow) == [1, 2, 0]
  flow.hold(2, 2)
  flow.minimize_cost()
  expect flows(flow) == [0, 1, 2]
}

test "an arc that nothing can reach stays empty" {
  var flow = Flow(3, [
    Arc { from: 0, to: 1, capacity: 1, cost: 0, flow: 1 },
    Arc { from: 2, to: 1, capacity: 1, cost: 0, flow: 0 },
  ])
  flow.hold(1, 1)
  expect flows(flow) == [1, 0]
}

test "flow goes where it's lacked the most, whatever that costs, and no more goes than is wanted" {
  var flow = Flow(2, [
    Arc { from: 0, to: 1, capacity: 9, cost: 0, flow: 5, wanted: 9, penalty: 1 },
    Arc { from: 0, to: 1, capacity: 9, cost: 1_000_000, flow: 0, wanted: 2, penalty: 2 },
    Arc { from: 0, to: 1, capacity: 1, cost: 0, flow: 0, wanted: 2, penalty: 3 },
  ])
  flow.minimize_lack()
  expect flows(flow) == [2, 2, 1]
}

test "among the flows that lack the least, the cheapest is chosen, and what's held stays" {
  var flow = Flow(2, [
    Arc { from: 0, to: 1, capacity: 9, cost: 1, flow: 3, wanted: 9, penalty: 7 },
    Arc { from: 0, to: 1, capacity: 9, cost: 0, flow: 0, wanted: 9, penalty: 7 },
    Arc { from: 0, to: 1, capacity: 9, cost: 5, flow: 2, held: 1 },
  ])
  flow.minimize_lack()
  expect flows(flow) == [0, 4, 1]
}
