import random
import shortlinks { Capacity, NoRoom, Order, Ref, TinyHeap }
import ./helpers { expect_stale, packed_hex, root_of, zeros }
import ./session { Session }

test "a heap with no root packs to nothing" {
  var heap = TinyHeap.new(10)
  _ = heap.add("junk")
  packed = heap.collect()
  expect packed.bytes_saved == 5 and packed.heap.image() == TinyHeap.new(10).image()
  expect TinyHeap.new(0).collect().bytes_saved == 0
}

test "garbage goes, a relay cell goes, and a link narrows" {
  var heap = TinyHeap.new(4096)
  first = heap.add("a", [none])
  junk = heap.add(zeros(3000), [first])
  second = heap.add("b", [first])
  heap.set_link(first, 0, second)
  heap.set_root(first)
  expect heap.used() == 3 + 3008 + 5 + 4

  packed = heap.collect()
  expect packed.heap.image()[6..] == [0b001_00001, 'a', 119 + 1, 0b001_00001, 'b', 119 - 5]
  expect packed.bytes_saved == 3014
  expect packed.moved(first) == packed.heap.root() and packed.moved(junk) fails :dropped
}

test "an old reference is refused, even if an object has its address" {
  var heap = TinyHeap.new(100)
  junk = heap.add("junk")
  heap.set_root(heap.add("kept", [none]))
  packed = heap.collect()
  root = root_of(packed.heap)
  expect packed.moved(root) fails :stale_ref
  expect_stale(packed.heap, junk, root)
}

test "an object that was added after a collection isn't mistaken for its garbage" {
  var heap = TinyHeap.new(100)
  heap.set_root(heap.add("kept"))
  packed = heap.collect()
  late = heap.add("late")
  later = heap.add("later")
  expect packed.moved(each(late, later)) fails :stale_ref
}

test "a copy's reference that the heap refuses isn't mistaken for its garbage" {
  var heap = TinyHeap.new(100)
  heap.set_root(heap.add("base"))
  var other = copy heap
  _ = heap.add("a long macro")
  _ = other.add("a")
  foreign = other.add("b")
  other.set_root(foreign)

  expect heap.data(foreign) fails :stale_ref
  expect heap.collect().moved(foreign) fails :stale_ref
}

test "an edit that's retried after a collection can't empty a key" {
  var heap = TinyHeap.new(256)
  root = heap.add("r", [heap.add("old")])
  heap.set_root(root)
  _ = heap.add("g".repeat(238))
  macro = heap.add("new")
  expect heap.set_link(root, 0, macro) fails :full

  packed = heap.collect()
  heap = copy packed.heap
  new_root = root_of(heap)
  expect packed.moved(root) == new_root
  expect packed.moved(macro) fails :dropped
  expect heap.data(heap.link(new_root, 0) else panic("the key was emptied")) == "old".bytes

  heap.set_link(new_root, 0, heap.add("new"))
  expect packed_hex(heap) == "000000070000217278036e6577"
}

test "a dropped object is told from a deleted one, and from an earlier collection's" {
  var heap = TinyHeap.new(4096)
  a = heap.add("A")
  b = heap.add("B")
  heap.delete(b)

  packed = heap.collect()
  expect packed.heap.used() == 0
  expect packed.moved(a) fails :dropped and packed.moved(b) fails :stale_ref
  expect packed.heap.collect().moved(a) fails :stale_ref
}

test "every link reaches the same object, through rounds of edits and collections" (seed: u32) {
  var rng = random.new(seed), session = Session.new(each(60, 500, 4096))
  for _ in 0..3 {
    for _ in 0..session.heap.capacity() / 10 { session.edit_at_random(edit rng, :basic) }
    if session.collect() is none { continue }
    expect TinyHeap.load(session.heap.image(), session.heap.capacity()) succeeds
    expect session.heap.collect().heap.image() == session.heap.image()
  }
}

// Random edits leave a lot of garbage. Here everything is reachable, and there's little to spare.
test "crowded heaps agree with the plain collector, and each order wins some" {
  var winners = Set<Order?>()
  for seed in 0..60 {
    var rng = random.new(seed), session = Session.new([400, 1500, 5000][seed % 3])
    session.grow_until_full(edit rng)
    winners.add(session.collect())
  }

  expect Order.all.all(order => winners.has(order))
}

test "in a tie the objects stay in their order" {
  var heap = TinyHeap.new(100)
  heap.set_root(heap.add("root", [heap.add("a"), heap.add("b")]))
  packed = heap.collect()
  expect packed.order == :current and packed.heap.image() == heap.image()
}

test "in a tie between new orders, the one that's listed first wins" {
  var heap = TinyHeap.new(500)
  large = heap.add(zeros(200))
  small = heap.add("a", [heap.add("b")])
  heap.set_root(heap.add("root", [small, large]))
  packed = heap.collect()
  expect packed.order == :depth_first and packed.bytes_saved == 1
}

// Every link of the root is at the end of a byte's reach, but the last, which has a relay cell.
// Widening that one pushes all the others out of reach.
fn brittle_heap(capacity: Capacity) -> TinyHeap {
  var heap = TinyHeap.new(capacity)
  root = heap.add([], List<Ref?>.filled(118, none))
  for slot in 0..118 {
    heap.set_link(root, slot, heap.add(if slot == 116 { "x" } else { "" }))
  }

  heap.set_root(root)
  expect heap.used() == 246 and heap.relay_count() == 1
  heap
}

test "if no layout fits, the heap is left as it was" {
  heap = brittle_heap(each(246, 301))
  expect heap.collect() fails NoRoom { needed: 302, .. }
  expect heap == brittle_heap(heap.capacity())
  expect "{NoRoom { needed: 302, capacity: 246 }}"
    == "the packed heap needs 302 bytes, and has room for 246"
}

test "a layout that just fits is used, even if the heap grows" {
  packed = brittle_heap(302).collect()
  expect packed.heap.used() == 302 and packed.bytes_saved == -56 and packed.heap.relay_count() == 0
}

test "packing gives a link the fewest bytes, at the edge of each reach" {
  (distance, width) = each((118, 1), (119, 2), (2047, 2), (2048, 3), (65_530, 3))

  // A link to its own object is the same distance in every order.
  var heap = TinyHeap.new(65_535)
  object = heap.add(zeros(distance - 5), [none])
  heap.set_root(object)
  heap.set_link(object, 0, object)
  packed = heap.collect().heap
  root = root_of(packed)
  expect packed.used() == distance + width and packed.link(root, 0) == root
}

test "a loaded header or link that's wider than it has to be is narrowed" {
  heap = TinyHeap.load([0, 0, 0, 9, 0, 0, 255, 0, 1, 0, 1, 'a', 255, 0, 0], 9)
  expect heap.collect().heap.image() == [0, 0, 0, 3, 0, 0, 0b001_00001, 'a', 119]
}
