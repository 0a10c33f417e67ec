// Random sessions in small heaps, beside the plain versions. large.tests has the largest heaps.
import random
import ./session { Session }

test "edits agree with a plain list of objects" (seed: u32) {
  var rng = random.new(seed), session = Session.new(each(60, 500, 4096))
  for _ in 0..10 {
    for _ in 0..session.heap.capacity() / 60 + 5 { session.edit_at_random(edit rng) }
    session.expect_agreement()
  }

  // Emptying every link gives every relay cell back.
  for object in 0..session.objects.size {
    for slot in 0..session.objects[object].links.size { session.set_link(object, slot, none) }
  }

  expect session.heap.relay_count() == 0
}

test "splices agree with a plain list of objects, as it's edited, saved and collected" (seed: u32) {
  var rng = random.new(seed), session = Session.new(each(60, 500, 4096))
  for _ in 0..3 {
    for _ in 0..3 {
      for _ in 0..session.heap.capacity() / 40 + 5 { session.edit_or_splice_at_random(edit rng) }
      session.expect_agreement()
    }

    session.expect_to_load_back()
    _ = session.collect()
  }
}

test "once every link is emptied, each spliced object holds at most one relay cell" (seed: u32) {
  var rng = random.new(seed), session = Session.new(each(500, 4096))
  for _ in 0..session.heap.capacity() / 15 { session.edit_or_splice_at_random(edit rng) }
  for object in 0..session.objects.size {
    for slot in 0..session.objects[object].links.size { session.set_link(object, slot, none) }
  }

  expect session.heap.relay_count() <= session.spliced.size
}

test "deletes agree with a plain list of objects, as it's edited, saved and collected" (seed: u32) {
  var rng = random.new(seed), session = Session.new(each(60, 500, 4096))
  for _ in 0..3 {
    for _ in 0..3 {
      for _ in 0..session.heap.capacity() / 40 + 5 {
        session.edit_splice_or_delete_at_random(edit rng)
      }

      session.expect_agreement()
    }

    session.expect_to_load_back()
    _ = session.collect()
  }
}

test "deleting every object, in any order, gives every relay cell back" (seed: u32) {
  var rng = random.new(seed), session = Session.new(each(500, 2000))
  for _ in 0..session.heap.capacity() / 15 { session.edit_or_splice_at_random(edit rng) }
  while not session.objects.is_empty() { session.delete(rng.below(session.objects.size)) }

  session.expect_agreement()
  session.expect_to_load_back()
  expect session.heap.relay_count() == 0
}
