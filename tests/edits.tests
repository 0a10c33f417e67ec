import random
import ./session { Session }

test "edits agree with a plain list of objects" (seed: u32) {
  var rng = random.new(seed), session = Session.new(each(60, 500, 4096))
  for _ in 0..10 {
    for _ in 0..session.heap.capacity() / 60 + 5 { session.edit_at_random(edit rng) }
    session.expect_agreement()
  }

  // Emptying every link gives every relay cell back.
  for object in 0..session.objects.size {
    for slot in 0..session.objects[object].links.size { session.set_link(object, slot, none) }
  }

  expect session.heap.relay_count() == 0
}
