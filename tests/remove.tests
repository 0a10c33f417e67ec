// Splices that insert nothing, of objects that have links.
import random
import shortlinks { Ref, TinyHeap }
import ./helpers { append, image_hex, links_of, packed_hex }
import ./session { Session }

test "an object that takes over half the heap can lose a link and a byte" {
  var heap = TinyHeap.new(4096)
  root = heap.add("d".repeat(2100), [none, none])
  heap.set_root(root)

  heap.splice_links(root, 0, 1)
  heap.splice_data(root, 0, 1)
  expect heap.used() <= 2107 and heap.collect().heap.used() == 2105
}

test "a full heap can remove from an object that isn't the last" {
  var heap = TinyHeap.new(9)
  root = heap.add("r", [none, none, none])
  heap.set_root(root)
  a = heap.add("A")
  b = heap.add("B")
  for slot, target in [a, b, root] { heap.set_link(root, slot, target) }

  heap.splice_links(root, 0, 1)
  heap.splice_data(root, 0, 1)
  expect links_of(heap, root) == [b, root] and heap.data(a) == "A".bytes

  loaded = TinyHeap.load(heap.image(), 9)
  expect loaded.used() == heap.used()
  expect packed_hex(each(heap, loaded)) == "0000000500004079750142"
}

test "a removed link gives its relay cell back, and a later one keeps its own" {
  var heap = TinyHeap.new(222)
  root = heap.add("r", [none, none, none])
  heap.set_root(root)
  _ = heap.add("f".repeat(200))
  a = heap.add("A")
  b = heap.add("B")
  heap.set_link(root, 0, a)
  heap.set_link(root, 2, b)
  expect heap.used() == 222 and heap.relay_count() == 2

  heap.splice_links(root, 0, 1)
  expect heap.relay_count() == 1 and heap.used() <= 218 and links_of(heap, root) == [none, b]
  expect packed_hex(heap) == "000000060000417277780142"
}

test "a link that a removal puts out of reach takes a relay cell, if there's room for one" {
  var heap = TinyHeap.new(each(127, 126))
  root = heap.add("r", [none, none])
  heap.set_root(root)
  _ = heap.add("f".repeat(112))
  target = heap.add("T")
  heap.set_link(root, 1, target)
  expect heap.used() == 123 and heap.relay_count() == 0

  if heap.capacity() == 127 {
    heap.splice_links(root, 0, 1)
    expect links_of(heap, root) == [target] and packed_hex(heap) == "0000000500002172780154"
  } else {
    before = heap
    expect heap.splice_links(root, 0, 1) fails :full and heap == before
  }
}

// Builds a root whose links have every width, and whose targets lie near the edge of each reach.
fn root_at_the_edge(edit rng: random.Rng) -> Session {
  var session = Session.new(5000)
  session.add(rng.bytes(2100), [])
  session.add(rng.bytes(200), [])
  links = List<Int?>.filled_by(1 + rng.below(30), _ => [some(0), 1, 1, none, none][rng.below(5)])
  session.add(rng.bytes(rng.below(50)), links)
  session.set_root(2)

  // This moves the root's contents, and leaves a stub.
  if rng.chance(0.3) { session.splice_data(2, 0, 0, "moved") }

  for padding in [rng.below(110), 1850 + rng.below(50)].first_items(rng.below(3)) {
    session.add(rng.bytes(padding), [])
    for _ in 0..8 { session.add(rng.bytes(rng.below(5)), []) }
  }

  for slot in 0..links.size {
    if rng.chance(0.8) { session.set_link(2, slot, rng.below(session.objects.size)) }
  }

  session
}

test "removals from a nearly full heap only need cells, and keep every other link" (seed: u32) {
  var rng = random.new(seed), session = root_at_the_edge(edit rng)
  free = session.heap.capacity() - session.heap.used()
  if each(none, some(0), 3, 4, 11, 40) is some(left) { session.add(rng.bytes(free - left - 5), []) }

  for _ in 0..8 {
    is_data = rng.chance(0.5)
    size = if is_data { session.objects[2].data.size } else { session.objects[2].links.size }
    count = rng.below(if rng.chance(0.3) { size + 1 } else { min(size, 3) + 1 })
    start = rng.below(size - count + 1)
    if is_data {
      session.splice_data(2, start, count, [])
    } else {
      session.splice_links(2, start, count, [])
    }

    session.expect_agreement()
    session.expect_to_load_back()
  }

  _ = session.collect()
}

test "a removal copies the object if its cells wouldn't fit, or would take over the usual room" {
  // Removing the data puts all 20 links out of reach. Cells would take 80 bytes, and a copy 29.
  var heap = TinyHeap.new(144 + each(29, 69, 80, 1000))
  root = heap.add("d".repeat(20), List<Ref?>.filled(20, none))
  _ = heap.add("f".repeat(93))
  target = heap.add([])
  for slot in 0..20 { heap.set_link(root, slot, target) }
  expect heap.used() == 144 and heap.relay_count() == 0

  heap.splice_data(root, 0, 20)
  expect heap.used() == 144 + 29 and links_of(heap, root) == List<Ref?>.filled(20, target)
}

test "a link before the removed one stays in reach, even if a shorter header would now do" {
  var heap = TinyHeap.new(124)
  root = heap.add([], List<Ref?>.filled(8, none))
  heap.set_root(root)
  _ = heap.add("f".repeat(105))
  target = heap.add([])
  heap.set_link(root, 0, target)  // It's just 118 bytes away.

  heap.splice_links(root, 1, 7)
  expect heap.relay_count() == 0 and links_of(heap, root) == [target]
  expect heap.collect().heap.used() == 3
}

test "the largest object that has a link can lose it, or a byte" {
  var heap = TinyHeap.new(65_535)
  root = heap.add("d".repeat(65_529), [none])
  if each(true, false) { heap.splice_links(root, 0, 1) } else { heap.splice_data(root, 0, 1) }
  expect heap.used() == 65_534 and heap.data(root).size + heap.link_count(root) == 65_529
}

test "a removal keeps a long header, and the next insertion narrows it" {
  var heap = TinyHeap.new(4096)
  root = heap.add("r", List<Ref?>.filled(8, none))
  heap.set_root(root)

  heap.splice_links(root, 0, 8)
  expect image_hex(heap) == "000000060000ff0000000172"
  append(edit heap, root, "s")
  expect image_hex(heap) == "000000030000027273"
}

test "a link that a removal brings within reach keeps its cell until it's set again" {
  var heap = TinyHeap.new(4096)
  target = heap.add("T")
  _ = heap.add("f".repeat(100))
  root = heap.add("d".repeat(20), [none])
  heap.set_root(root)
  heap.set_link(root, 0, target)
  expect heap.used() == 133 and heap.relay_count() == 1

  heap.splice_data(root, 0, 20)
  expect heap.used() == 113 and heap.relay_count() == 1
  heap.set_link(root, 0, target)
  expect heap.used() == 109 and heap.relay_count() == 0
}

test "the cell that a removal would give back doesn't count as free" {
  var heap = TinyHeap.new(131)
  root = heap.add("r", [none, none])
  heap.set_root(root)
  _ = heap.add("f".repeat(112))
  near = heap.add("T")
  heap.set_link(root, 0, heap.add("U"))
  heap.set_link(root, 1, near)
  expect heap.used() == 129 and heap.relay_count() == 1

  before = heap
  expect heap.splice_links(root, 0, 1) fails :full and heap == before

  heap.set_link(root, 0, none)
  heap.splice_links(root, 0, 1)
  expect heap.used() == 129 and heap.relay_count() == 1 and links_of(heap, root) == [near]
}
