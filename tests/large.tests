// Heaps of the largest capacity, where addresses need all 16 bits, beside the plain versions.
import random
import shortlinks { NoRoom, Order, TinyHeap }
import ./helpers { zeros }
import ./session { Mix, Session }

const largest = 65_535

test "the largest heap agrees with the plain versions, as it's edited, saved and collected" {
  set_time_limit(120s)
  mix = each(Mix.all)
  var rng = random.new(each(0..3)), session = Session.new(largest)

  // Checking a delete reads every link, so deletes wait until the heap is full.
  filling = if mix.has_deletes { Mix.splicing } else { mix }
  for _ in 0..2 {
    while session.heap.used() < largest - 10 { session.edit_at_random(edit rng, filling) }
    if mix.has_deletes {
      for _ in 0..1000 { session.edit_at_random(edit rng, mix) }
    }

    session.expect_agreement()
    session.expect_to_load_back()
    _ = session.collect()
  }
}

test "the largest crowded heaps agree with the plain collector" {
  set_time_limit(120s)
  var rng = random.new(each(0..8)), session = Session.new(largest)
  session.grow_until_full(edit rng)
  session.expect_agreement()
  _ = session.collect()
}

// The targets of object n, in a shape that this order packs best.
fn links_to_suit(order: Order, n: Int) -> [Int?; 2] {
  match order {
    :current | :depth_first => [n + 1, n + 2]
    :breadth_first => [n + 4, if n % 4 < 3 { n + 1 } else { none }]  // A grid, four objects wide.
    :centered => [2 * n + 1, 2 * n + 2]
  }
}

test "each order wins in a large heap that suits it" {
  set_time_limit(120s)
  order = each(Order.all)
  count = 3000
  var rng = random.new(1), session = Session.new(largest), places = List.filled_by(count, n => n)
  if order != :current { rng.shuffle(edit places) }
  for _ in 0..count { session.add(rng.bytes(10), [none, none]) }
  for n, place in places {
    for slot, target in links_to_suit(order, n) {
      if target is some(other) and other < count { session.set_link(place, slot, places[other]) }
    }
  }

  session.set_root(places[0])
  session.expect_agreement()
  expect session.collect() == order and session.heap.used() > 32_768
}

test "links whose addresses differ by one bit keep their own relay cells" {
  gap = each(256, 4096, 32_768)
  var session = Session.new(largest)
  session.add([], [none])
  session.add(zeros(gap - 7), [])
  session.add([], [none])
  session.add(zeros(200), [])
  session.add("far", [0, 2])
  session.set_root(4)

  for (source, target) in [(2, 0), (0, 4), (0, none), (0, 2), (2, 4)] {
    session.set_link(source, 0, target)
    session.expect_agreement()
  }

  expect session.heap.relay_count() == 2
  _ = session.collect()
}

test "a layout that's too large for 16 bits is refused, with its true size" {
  // Widening the root's last links pushes all its others out of reach.
  var session = Session.new(largest)
  session.add([], List<Int?>.filled(118, none))
  session.set_root(0)
  for slot in 0..118 {
    session.add(zeros(if slot == 116 { 1 } else if slot == 117 { largest - 250 } else { 0 }), [])
    session.set_link(0, slot, slot + 1)
  }

  expect session.heap.used() == largest and session.collect() is none
  expect session.heap.collect() fails NoRoom { needed: 65_592, capacity: largest }
}
