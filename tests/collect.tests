import random
import shortlinks { Capacity, NoRoom, Ref, TinyHeap }
import ./session { Session }

fn zeros(size: Size) -> List<u8> { List.filled(size, u8(0)) }

test "a heap with no root packs to nothing" {
  var heap = TinyHeap.new(10)
  _ = heap.add("junk")
  packed = heap.collect()
  expect packed.bytes_saved == 5 and packed.heap.image() == TinyHeap.new(10).image()
  expect TinyHeap.new(0).collect().bytes_saved == 0
}

test "garbage goes, a relay cell goes, and a link narrows" {
  var heap = TinyHeap.new(4096)
  first = heap.add("a", [none])
  junk = heap.add(zeros(3000), [first])
  second = heap.add("b", [first])
  heap.set_link(first, 0, second)
  heap.set_root(first)
  expect heap.used() == 3 + 3008 + 5 + 4

  packed = heap.collect()
  expect packed.heap.image()[6..] == [0b001_00001, 'a', 119 + 1, 0b001_00001, 'b', 119 - 5]
  expect packed.bytes_saved == 3014
  expect packed.moved(first) == packed.heap.root() and packed.moved(junk) is none
}

test "an old reference is refused, even if an object has its address" {
  var heap = TinyHeap.new(100)
  junk = heap.add("junk")
  heap.set_root(heap.add("kept"))
  packed = heap.collect()
  root = packed.heap.root() else panic("the root was kept")
  expect packed.moved(root) fails :stale_ref

  heap = packed.heap
  expect heap.data(junk) fails :stale_ref
  expect heap.set_data(junk, 0, "x") fails :stale_ref
  expect heap.link_count(junk) fails :stale_ref
  expect heap.link(junk, 0) fails :stale_ref
  expect heap.set_link(junk, 0, root) fails :stale_ref
  expect heap.set_root(junk) fails :stale_ref
  expect heap.add([], [junk]) fails :stale_ref
}

test "every link reaches the same object, through rounds of edits and collections" (seed: u32) {
  var rng = random.new(seed), session = Session.new(each(60, 500, 4096))
  for _ in 0..3 {
    for _ in 0..session.heap.capacity() / 10 { session.edit_at_random(edit rng) }
    session.adopt(session.heap.collect())
    expect TinyHeap.load(session.heap.image(), session.heap.capacity()) succeeds
  }
}

test "in a tie the objects stay in their order" {
  var heap = TinyHeap.new(100)
  heap.set_root(heap.add("root", [heap.add("a"), heap.add("b")]))
  packed = heap.collect()
  expect packed.order == :current and packed.heap.image() == heap.image()
}

test "in a tie between new orders, the one that's listed first wins" {
  var heap = TinyHeap.new(500)
  large = heap.add(zeros(200))
  small = heap.add("a", [heap.add("b")])
  heap.set_root(heap.add("root", [small, large]))
  packed = heap.collect()
  expect packed.order == :depth_first and packed.bytes_saved == 1
}

// Every link of the root is at the end of a byte's reach, but the last, which has a relay cell.
// Widening that one pushes all the others out of reach.
fn brittle_heap(capacity: Capacity) -> TinyHeap {
  var heap = TinyHeap.new(capacity)
  root = heap.add([], List<Ref?>.filled(118, none))
  for slot in 0..118 {
    heap.set_link(root, slot, heap.add(if slot == 116 { "x" } else { "" }))
  }

  heap.set_root(root)
  expect heap.used() == 246 and heap.relay_count() == 1
  heap
}

test "if no layout fits, the heap is left as it was" {
  heap = brittle_heap(each(246, 301))
  expect heap.collect() fails NoRoom { needed: 302, .. }
  expect heap == brittle_heap(heap.capacity())
}

test "a layout that just fits is used, even if the heap grows" {
  packed = brittle_heap(302).collect()
  expect packed.heap.used() == 302 and packed.bytes_saved == -56 and packed.heap.relay_count() == 0
}
