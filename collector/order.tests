import ../memory/block { Address, Block }

// Adds an object whose data starts with a letter.
fn add(edit heap: Block, letter: u8, size: Size, links: [Address?]) -> Address {
  heap.add(List.filled(size, letter), links, target => target) else panic("there's room")
}

// The root is r. It links to a, b and c, where a links to d and e, and b to d as well.
fn letters(order: Order) -> Text {
  var heap = Block.new(100)
  e = add(edit heap, 'e', 1, [])
  _ = add(edit heap, 'x', 1, [e])
  c = add(edit heap, 'c', 5, [])
  d = add(edit heap, 'd', 1, [none])
  a = add(edit heap, 'a', 1, [d, e])
  b = add(edit heap, 'b', 1, [d])
  heap.root = add(edit heap, 'r', 1, [a, b, c])

  graph = Graph.trace(heap)
  arrange(graph, order).map(id => heap.bytes[graph.objects[id].address + 1]).utf8_lossy()
}

test letters {
  :current       => "ecdabr"
  :depth_first   => "radebc"
  :breadth_first => "rabcde"
  :centered      => "crbead"
}
