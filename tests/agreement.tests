// Random sessions in small heaps, beside the plain versions. large.tests has the largest heaps.
import random
import ./session { Mix, Session }

test "edits agree with a plain list of objects" (seed: u32) {
  var rng = random.new(seed), session = Session.new(each(60, 500, 4096))
  for _ in 0..10 {
    for _ in 0..session.heap.capacity() / 60 + 5 { session.edit_at_random(edit rng, :basic) }
    session.expect_agreement()
  }

  // Emptying every link gives every relay cell back.
  session.empty_every_link()
  expect session.heap.relay_count() == 0
}

// Each mix has a test of its own, since the choices of one test would share its seeds between them.
fn edit_save_and_collect(mix: Mix, seed: u32) {
  var rng = random.new(seed), session = Session.new(each(60, 500, 4096))
  for _ in 0..3 {
    for _ in 0..3 {
      for _ in 0..session.heap.capacity() / 40 + 5 { session.edit_at_random(edit rng, mix) }
      session.expect_agreement()
    }

    session.expect_to_load_back()
    _ = session.collect()
  }
}

test "splices agree with the plain versions" (seed: u32) { edit_save_and_collect(:splicing, seed) }

test "deletes agree with the plain versions" (seed: u32) { edit_save_and_collect(:deleting, seed) }

test "once every link is emptied, each spliced object holds at most one relay cell" (seed: u32) {
  var rng = random.new(seed), session = Session.new(each(500, 4096))
  for _ in 0..session.heap.capacity() / 15 { session.edit_at_random(edit rng, :splicing) }
  session.empty_every_link()
  expect session.heap.relay_count() <= session.spliced.size
}

test "deleting every object, in any order, gives every relay cell back" (seed: u32) {
  var rng = random.new(seed), session = Session.new(each(500, 2000))
  for _ in 0..session.heap.capacity() / 15 { session.edit_at_random(edit rng, :splicing) }
  while not session.objects.is_empty() { session.delete(rng.below(session.objects.size)) }

  session.expect_agreement()
  session.expect_to_load_back()
  expect session.heap.relay_count() == 0
}
