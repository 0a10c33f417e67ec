// Copies the reachable objects to a new block, where a layout says that they go.
import ../memory/block { Address, Block }
import ./graph { Graph, Id, no_object }
import ./layout { Layout, Lineup }

pub fn write(heap: Block, graph: Graph, layout: Layout) -> Block {
  require layout.size <= heap.bytes.size
  proved require heap.is_sound() and graph.is_valid() and graph.describes(heap)
  proved require layout.is_plan_for(graph)
  claim result.is_sound() and result.cell_count() == 0 and result.bytes.size == heap.bytes.size
  claim result.objects_end == layout.size
  claim never panics
  claim is_packed(result, heap, Moves { ids: graph.ids, addresses: layout.addresses })

  spec lineup = Lineup { graph, sequence: layout.sequence }
  proof layout.is_inside_its_size(graph)
  var packed = Block.new(heap.bytes.size)
  for turn, id in layout.sequence {
    invariant packed.is_well_formed() and packed.cells_start == packed.bytes.size == heap.bytes.size
    invariant packed.objects_end == lineup.address(layout.growth, turn)
    invariant every n in 0..turn {
      has_copy(packed, heap, graph, layout.addresses, layout.sequence[n])
    }

    invariant every n in 0..turn {
      every earlier in 0..n {
        layout.addresses[layout.sequence[earlier]] != layout.addresses[layout.sequence[n]]
      }
    }

    invariant every object: Address {
      if packed.has_object(object) {
        any n in 0..turn { layout.addresses[layout.sequence[n]] == object }
      }
    }

    proof heap.object_is_inside(graph.objects[id].address)
    proof layout.links_go_as_planned(graph, turn)
    parts = heap.parts(graph.objects[id].address)
    data = heap.bytes[parts.data_start..parts.links_start]

    // `add` makes its claims about a list of these addresses, so each one has to exist.
    prove every target in graph.links_of(id) { new_address(layout, target) returns _ }
    prove graph.links_of(id).map(target => new_address(layout, target))
      == layout.new_targets(graph, id)
    address = packed.add(data, graph.links(id), target => new_address(layout, target))

    // Links to this object may be written already, so anywhere else would break them. It's proved
    // not to happen.
    if address != Address(layout.addresses[id]) { panic("an object isn't where its layout says") }
  }

  packed.root = layout.addresses.first().map(address => Address(address))
  prove every id in 0..graph.objects.size { has_copy(packed, heap, graph, layout.addresses, id) }
  proof copies_are_packed(packed, heap, graph, layout.addresses)
  packed
}

fn new_address(layout: Layout, id: Id) -> Address? {
  if id == no_object { none } else { Address(layout.addresses[id]) }
}

// Where each object went: its id by its old address, and then its new address by its id.
pub data Moves { ids: List<Id>, addresses: List<i32> }

pub spec fn Moves.of(self, object: Address?) -> Address? {
  id = try @ids.get(try object)
  if id == no_object { none } else { Address.of(try @addresses.get(id)) }
}

pub spec fn Moves.is_in_range(self) -> Bool {
  (every id in @ids { id == no_object or id < @addresses.size })
    and every address in @addresses { 0 <= address <= 65_535 }
}

// Whether one block has just the reachable objects of the other, with the same data and links.
pub spec fn is_packed(packed: Block, heap: Block, moves: Moves) -> Bool {
  packed.root == moves.of(heap.root)
    and (every object: Address { (moves.of(object) is not none) == heap.reaches(object) })
    and (every object: Address {
      if moves.of(object) is some(moved) {
        heap.has_object(object)
          and packed.has_object(moved)
          and packed.data_of(moved) == heap.data_of(object)
          and packed.links_of(moved) == heap.links_of(object).map(target => moves.of(target))
          and every target in heap.links_of(object) {
            target is none or moves.of(target) is not none
          }
      }
    })
    and (every one: Address, other: Address {
      if one != other and moves.of(one) is not none { moves.of(one) != moves.of(other) }
    })
    and every moved: Address {
      if packed.has_object(moved) {
        any object: Address { moves.of(object) == moved }
      }
    }
}

spec fn has_copy(packed: Block, heap: Block, graph: Graph, addresses: [i32], id: Int) -> Bool {
  0 <= id < graph.objects.size
    and id < addresses.size
    and Address.of(addresses[id]) is some(moved)
    and packed.has_object(moved)
    and packed.data_of(moved) == heap.data_of(graph.objects[id].address)
    and packed.links_of(moved).size == graph.links_of(id).size
    and every slot, target in graph.links_of(id) {
      packed.links_of(moved)[slot]
        == if target == no_object or target >= addresses.size {
          none
        } else {
          Address.of(addresses[target])
        }
    }
}

proof fn copies_are_packed(packed: Block, heap: Block, graph: Graph, addresses: List<i32>) {
  spec moves = Moves { ids: graph.ids, addresses }

  require heap.is_sound(), graph.is_valid(), graph.describes(heap), packed.is_well_formed()
  require addresses.size == graph.objects.size
  require every id in 0..addresses.size { has_copy(packed, heap, graph, addresses, id) }
  require every id in 0..addresses.size {
    every other in 0..id { addresses[other] != addresses[id] }
  }

  require every moved: Address {
    if packed.has_object(moved) {
      any id in 0..addresses.size { addresses[id] == moved }
    }
  }

  require packed.root == if addresses.size == 0 { none } else { Address.of(addresses[0]) }

  claim packed.is_sound() and is_packed(packed, heap, moves)

  prove every id, object in graph.objects { moves.of(object.address) == Address.of(addresses[id]) }
  prove every object: Address { (moves.of(object) is not none) == heap.reaches(object) } by {
    graph.has_just_the_reached(heap, object)
  }

  prove every id, object in graph.objects {
    packed.links_of(Address(addresses[id]))
      == heap.links_of(object.address).map(target => moves.of(target))
  }
}
