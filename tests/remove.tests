// Splices that insert nothing, of objects that have links.
import codec
import shortlinks { Ref, TinyHeap }

fn links_of(heap: TinyHeap, object: Ref) -> List<Ref?> {
  List.filled_by(heap.link_count(object), slot => heap.link(object, slot))
}

fn packed_image(heap: TinyHeap) -> Text { codec.hex(heap.collect().heap.image()) }

test "an object that takes over half the heap can lose a link and a byte" {
  var heap = TinyHeap.new(4096)
  root = heap.add("d".repeat(2100), [none, none])
  heap.set_root(root)

  heap.splice_links(root, 0, 1)
  heap.splice_data(root, 0, 1)
  expect heap.used() <= 2107 and heap.collect().heap.used() == 2105
}

test "a full heap can remove from an object that isn't the last" {
  var heap = TinyHeap.new(9)
  root = heap.add("r", [none, none, none])
  heap.set_root(root)
  a = heap.add("A")
  b = heap.add("B")
  for slot, target in [a, b, root] { heap.set_link(root, slot, target) }

  heap.splice_links(root, 0, 1)
  heap.splice_data(root, 0, 1)
  expect links_of(heap, root) == [b, root] and heap.data(a) == "A".bytes

  loaded = TinyHeap.load(heap.image(), 9)
  expect loaded.used() == heap.used()
  expect packed_image(each(heap, loaded)) == "0000000500004079750142"
}

test "a removed link gives its relay cell back, and a later one keeps its own" {
  var heap = TinyHeap.new(222)
  root = heap.add("r", [none, none, none])
  heap.set_root(root)
  _ = heap.add("f".repeat(200))
  a = heap.add("A")
  b = heap.add("B")
  heap.set_link(root, 0, a)
  heap.set_link(root, 2, b)
  expect heap.used() == 222 and heap.relay_count() == 2

  heap.splice_links(root, 0, 1)
  expect heap.relay_count() == 1 and heap.used() <= 218 and links_of(heap, root) == [none, b]
  expect packed_image(heap) == "000000060000417277780142"
}

test "a link that a removal puts out of reach takes a relay cell, if there's room for one" {
  var heap = TinyHeap.new(each(127, 126))
  root = heap.add("r", [none, none])
  heap.set_root(root)
  _ = heap.add("f".repeat(112))
  target = heap.add("T")
  heap.set_link(root, 1, target)
  expect heap.used() == 123 and heap.relay_count() == 0

  if heap.capacity() == 127 {
    heap.splice_links(root, 0, 1)
    expect links_of(heap, root) == [target] and packed_image(heap) == "0000000500002172780154"
  } else {
    before = heap
    expect heap.splice_links(root, 0, 1) fails :full and heap == before
  }
}
