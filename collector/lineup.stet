// What a layout is, for claims: the objects in some sequence, and a width for each link.
//
// The widths are given as a list whose item n is how many bytes the first n links take, beyond one
// each. An object's turn is its position in the sequence.
part of layout

pub spec data Lineup { graph: Graph, sequence: List<Id> }

pub spec fn Lineup.is_valid(self) -> Bool {
  @graph.is_valid() and has_each_once(@sequence, @graph.objects.size)
}

// Whether every layout of this sequence in which the links reach is at least this large.
pub spec fn Lineup.takes_at_least(self, size: Int) -> Bool {
  every growth: List<i32> {
    if @links_reach(growth) { @address(growth, @sequence.size) >= size }
  }
}

pub spec fn Lineup.can_take(self, size: Int) -> Bool {
  any growth: List<i32> {
    @is_exact(growth) and @address(growth, @sequence.size) == size
  }
}

// Whether a layout of this size beats every layout of this sequence.
pub spec fn Lineup.loses_to(self, size: Int, wins_ties: Bool) -> Bool {
  @takes_at_least(if wins_ties { size + 1 } else { size })
}

spec fn Lineup.links_reach(self, growth: [i32]) -> Bool {
  growth.size == @graph.targets.size + 1 and growth[0] == 0 and every turn in 0..@sequence.size {
    every slot in 0..@links(turn).size {
      width(growth, @links_before(turn) + slot) >= @needed_width(growth, turn, slot)
    }
  }
}

// Whether each link has the fewest bytes that reach.
pub spec fn Lineup.is_exact(self, growth: [i32]) -> Bool {
  growth.size == @graph.targets.size + 1 and growth[0] == 0 and every turn in 0..@sequence.size {
    every slot in 0..@links(turn).size {
      width(growth, @links_before(turn) + slot) == @needed_width(growth, turn, slot)
    }
  }
}

pub spec fn Layout.is_plan_for(self, graph: Graph) -> Bool {
  lineup = Lineup { graph, sequence: @sequence }
  lineup.is_valid()
    and lineup.is_exact(@growth)
    and @size == lineup.address(@growth, @sequence.size)
    and @addresses.size == @sequence.size
    and every turn, id in @sequence { @addresses[id] == lineup.address(@growth, turn) }
}

spec fn Lineup.needed_width(self, growth: [i32], turn: Int, slot: Int) -> Int {
  target = @target_turn(turn, slot) else return 1
  link.fewest_bytes(@address(growth, target) - @link_address(growth, turn, slot))
}

pub spec fn Lineup.address(self, growth: [i32], turn: Int) -> Int {
  @narrow_address(turn) + grown(growth, @links_before(turn))
}

pub spec fn Lineup.link_address(self, growth: [i32], turn: Int, slot: Int) -> Int {
  @narrow_link_address(turn, slot) + grown(growth, @links_before(turn) + slot)
}

// Where an object would start if every link were one byte.
spec fn Lineup.narrow_address(self, turn: Int) -> Int { @bodies_before(turn) + @links_before(turn) }

spec fn Lineup.narrow_link_address(self, turn: Int, slot: Int) -> Int {
  @bodies_before(turn + 1) + @links_before(turn) + slot
}

spec fn Lineup.bodies_before(self, turn: Int) -> Int {
  @sequence[..turn.clamp(0, @sequence.size)].sum(id => body_size(@graph, id))
}

spec fn Lineup.links_before(self, turn: Int) -> Int {
  @sequence[..turn.clamp(0, @sequence.size)].sum(id => @graph.links_of(id).size)
}

spec fn Lineup.links(self, turn: Int) -> [Id] {
  if @sequence.get(turn) is some(id) { @graph.links_of(id) } else { [] }
}

spec fn Lineup.target_turn(self, turn: Int, slot: Int) -> Int? {
  target = try @links(turn).get(slot)
  if target == no_object { none } else { @sequence.find(target) }
}

spec fn body_size(graph: Graph, id: Int) -> Int { Int(graph.objects.get(id)?.body_size else 0) }

spec fn grown(growth: [i32], n: Int) -> Int { Int(growth.get(n) else 0) }

spec fn width(growth: [i32], i: Int) -> Int { 1 + grown(growth, i + 1) - grown(growth, i) }
