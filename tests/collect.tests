import random
import shortlinks { TinyHeap }
import ./session { Session }

fn zeros(size: Size) -> List<u8> { List.filled(size, u8(0)) }

test "a heap with no root packs to nothing" {
  var heap = TinyHeap.new(10)
  _ = heap.add("junk")
  packed = heap.collect()
  expect packed.bytes_saved == 5 and packed.heap.image() == TinyHeap.new(10).image()
  expect TinyHeap.new(0).collect().bytes_saved == 0
}

test "garbage goes, a relay cell goes, and a link narrows" {
  var heap = TinyHeap.new(4096)
  first = heap.add("a", [none])
  junk = heap.add(zeros(3000), [first])
  second = heap.add("b", [first])
  heap.set_link(first, 0, second)
  heap.set_root(first)
  expect heap.used() == 3 + 3008 + 5 + 4

  packed = heap.collect()
  expect packed.heap.image()[6..] == [0b001_00001, 'a', 119 + 1, 0b001_00001, 'b', 119 - 5]
  expect packed.bytes_saved == 3014
  expect packed.moved(first) == packed.heap.root() and packed.moved(junk) is none
}

test "an old reference is refused, even if an object has its address" {
  var heap = TinyHeap.new(100)
  junk = heap.add("junk")
  heap.set_root(heap.add("kept"))
  packed = heap.collect()
  root = packed.heap.root() else panic("the root was kept")
  expect packed.moved(root) fails :stale_ref

  heap = packed.heap
  expect heap.data(junk) fails :stale_ref
  expect heap.set_data(junk, 0, "x") fails :stale_ref
  expect heap.link_count(junk) fails :stale_ref
  expect heap.link(junk, 0) fails :stale_ref
  expect heap.set_link(junk, 0, root) fails :stale_ref
  expect heap.set_root(junk) fails :stale_ref
  expect heap.add([], [junk]) fails :stale_ref
}

test "every link reaches the same object, through rounds of edits and collections" (seed: u32) {
  var rng = random.new(seed), session = Session.new(each(60, 500, 4096))
  for _ in 0..3 {
    for _ in 0..session.heap.capacity() / 10 { session.edit_at_random(edit rng) }
    session.adopt(session.heap.collect())
    expect TinyHeap.load(session.heap.image(), session.heap.capacity()) succeeds
  }
}
