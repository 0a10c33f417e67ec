// The tests that need the heap's private fields. The others are in tests/.
import random
import ./tests/session { Session }

test "an edited heap loads back with the same memory" (seed: u32) {
  var rng = random.new(seed), session = Session.new(each(60, 500, 4096))
  for _ in 0..10 {
    for _ in 0..session.heap.capacity() / 60 + 5 { session.edit_at_random(edit rng, :basic) }
    expect TinyHeap.load(session.heap.image(), session.heap.capacity()).block == session.heap.block
  }
}

// A gap loads as empty objects, so the marks for where objects start may differ.
test "splices and deletes leave the free memory zeroed" (seed: u32) {
  var rng = random.new(seed), session = Session.new(each(60, 500))
  for _ in 0..50 {
    session.edit_at_random(edit rng, :deleting)
    loaded = TinyHeap.load(session.heap.image(), session.heap.capacity())
    expect loaded.block.bytes == session.heap.block.bytes
  }
}
