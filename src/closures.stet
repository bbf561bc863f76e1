// Which gates and lanes are closed, and the ways that this leaves open.
import ./farm { Farm, GateId, Passage, PlaceId, joins }

pub type Closures {
  // What's closed now, with the number of each closure, in that order.
  pub readonly numbers: Map<Passage, Int> = Map(),
  // How many closures there have been today.
  pub readonly count: Size = 0,
}
  claim every _, number in @numbers { 1 <= number <= @count }

pub fn Closures.new(closed: [Passage]) -> Closures {
  claim every passage: Passage { result.has(passage) == closed.has(passage) }

  var closures = Closures {}
  for passage in closed { _ = closures.close(passage) }
  closures
}

pub fn Closures.has(self, passage: Passage) -> Bool { @numbers.has(passage) }

// Returns false if it was closed already.
pub fn Closures.close(edit self, passage: Passage) -> Bool {
  claim result == not (old self).has(passage)
  claim @count == old @count + if result { 1 } else { 0 }
  claim every other: Passage {
    if result and other == passage {
      @numbers.get(other) == @count
    } else {
      @numbers.get(other) == (old @numbers).get(other)
    }
  }

  if @has(passage) { return false }
  @count += 1
  @numbers[passage] = @count
  true
}

// Returns false unless `number` is that of the closure in force.
pub fn Closures.open(edit self, passage: Passage, number: Int) -> Bool {
  claim result == ((old @numbers).get(passage) == number)
  claim @count == old @count
  claim every other: Passage {
    @numbers.get(other)
      == if result and other == passage { none } else { (old @numbers).get(other) }
  }

  if @numbers.get(passage) != number { return false }
  @numbers.retain((other, _) => other != passage)
  true
}

// Whether the gate is open, and so is any lane that it leads into.
pub fn Closures.lets_through(self, farm: Farm, id: GateId) -> Bool {
  claim result == is_passable(farm, self, id)

  gate = farm.gates[id]
  not (@has(:gate(id)) or @has(:lane(gate.one_side)) or @has(:lane(gate.other_side)))
}

// The first open gate on the map from each place of the route to the next, or none if a gate or a
// lane that it needs is closed.
pub fn Closures.gates_along(self, farm: Farm, route: [PlaceId]) -> List<GateId>? {
  claim (result is not none) == is_open_along(farm, self, route)
  claim if result is some(gates) { are_first_open_gates(farm, self, route, gates) }

  var gates = List<GateId>()
  for i in 1..route.size { gates.push(try @gate_between(farm, route[i - 1], route[i])) }
  gates
}

fn Closures.gate_between(self, farm: Farm, a: PlaceId, b: PlaceId) -> GateId? {
  for id, gate in farm.gates {
    if gate.is_between(a, b) and @lets_through(farm, id) { return id }
  }

  none
}

spec fn is_passable(farm: Farm, closures: Closures, id: GateId) -> Bool {
  farm.gates.get(id) is some(gate)
    and not closures.numbers.has(:gate(id))
    and not closures.numbers.has(:lane(gate.one_side))
    and not closures.numbers.has(:lane(gate.other_side))
}

pub spec fn is_open_gate(farm: Farm, closures: Closures, id: GateId, a: Int, b: Int) -> Bool {
  is_passable(farm, closures, id) and joins(farm.gates[id], a, b)
}

pub spec fn has_open_gate(farm: Farm, closures: Closures, a: Int, b: Int) -> Bool {
  any id in 0..farm.gates.size { is_open_gate(farm, closures, id, a, b) }
}

pub spec fn is_open_along(farm: Farm, closures: Closures, route: [PlaceId]) -> Bool {
  every i in 1..route.size { has_open_gate(farm, closures, route[i - 1], route[i]) }
}

pub spec fn are_first_open_gates(
  farm: Farm,
  closures: Closures,
  route: [PlaceId],
  gates: [GateId],
) -> Bool {
  gates.size == max(route.size - 1, 0) and every i, id in gates {
    is_open_gate(farm, closures, id, route[i], route[i + 1]) and every earlier in 0..id {
      not is_open_gate(farm, closures, earlier, route[i], route[i + 1])
    }
  }
}
