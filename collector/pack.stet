// Copies the reachable objects to a new block, where a layout says that they go.
import ../memory/block { Address, Block }
import ./graph { Graph, no_object }
import ./layout { Layout }

pub fn write(heap: Block, graph: Graph, layout: Layout) -> Block {
  require layout.size <= heap.bytes.size

  var packed = Block.new(heap.bytes.size)
  for id in layout.sequence {
    parts = heap.parts(graph.objects[id].address)
    targets = graph.links(id)
    address = packed.add(heap.bytes[parts.data_start..parts.links_start], targets.size, slot => {
      if targets[slot] == no_object { none } else { Address(layout.addresses[targets[slot]]) }
    })

    // Links to this object may be written already, so anywhere else would break them.
    if address != Address(layout.addresses[id]) { panic("an object isn't where its layout says") }
  }

  packed.root = layout.addresses.first().map(address => Address(address))
  packed
}
