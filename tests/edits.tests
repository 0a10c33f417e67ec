// Adding objects, and setting their data and links.
import shortlinks { Ref, Refusal, TinyHeap }
import ./helpers { expect_stale, root_of, zeros }

test "an object reads back as it was added" {
  var heap = TinyHeap.new(100)
  greeting = heap.add("hello")
  layer = heap.add("base", [none, greeting])
  expect heap.root() is none
  heap.set_root(layer)

  expect heap.root() == layer and heap.used() == 13 and heap.capacity() == 100
  expect heap.data(greeting) == "hello".bytes and heap.link_count(greeting) == 0
  expect heap.data(layer) == "base".bytes and heap.link_count(layer) == 2
  expect heap.link(layer, 0) is none and heap.link(layer, 1) == greeting
  slot = each(-1, 2)
  expect heap.link(layer, slot) fails :no_such_link
  expect heap.set_link(layer, slot, greeting) fails :no_such_link
}

test "a new link is as narrow as its distance allows" {
  (distance, width) = each((118, 1), (119, 2), (2047, 2), (2048, 3), (65_532, 3))
  var heap = TinyHeap.new(65_535)

  // Between the target's start and the link are a long header, its data and a short header.
  target = heap.add(zeros(distance - 6))
  source = heap.add([], [target])
  expect heap.used() == distance + width and heap.link(source, 0) == target
}

test "a heap fills to its last byte, and no further" {
  var heap = TinyHeap.new(10)
  first = heap.add("1234")
  before = heap
  expect heap.add("1234", [first]) fails :full
  expect heap.add(zeros(70_000)) fails :full
  expect heap.add([], List<Ref?>.filled(70_000, none)) fails :full
  expect heap == before

  _ = heap.add("123", [first])
  expect heap.used() == 10
  expect heap.add([]) fails :full
}

test "another heap's reference can't lead into the middle of an object" {
  // The two heaps start alike, so only its address gives the reference away.
  var heap = TinyHeap.new(100)
  layer = heap.add("base", [none])
  var other = copy heap
  _ = heap.add("a long macro")
  _ = other.add(zeros(each(1, 12, 50)))  // The next is inside the macro, just past it, or far past.
  expect_stale(heap, other.add("b"), layer)
}

test "data is overwritten in place, and only inside its object" {
  var heap = TinyHeap.new(100)
  text = heap.add("hello", [none])
  heap.set_data(text, 3, "p!")
  expect heap.set_data(text, each(-1, 4, Int.max_value()), "xy") fails :outside_data
  expect heap.data(text) == "help!".bytes and heap.link(text, 0) is none
}

test "a link takes a relay cell only when its target is out of reach" {
  (distance, relay_count) = each((118, 0), (119, 1))
  var heap = TinyHeap.new(200)
  source = heap.add([], [none])
  _ = heap.add(zeros(distance - 6))
  target = heap.add([])
  used = heap.used()

  heap.set_link(source, 0, target)
  expect heap.link(source, 0) == target
  expect heap.relay_count() == relay_count and heap.used() == used + 4 * relay_count
}

test "a full heap refuses a new relay cell, but reuses one and takes one back" {
  var heap = TinyHeap.new(214)
  source = heap.add([], [none, none])
  _ = heap.add(zeros(200))
  far = heap.add([])
  farther = heap.add([])
  unedited = heap
  heap.set_link(source, 0, far)
  expect heap.used() == heap.capacity()

  before = heap
  expect heap.set_link(source, 1, far) fails :full
  expect heap.add([]) fails :full
  expect heap == before

  heap.set_link(source, 0, farther)
  expect heap.link(source, 0) == farther and heap.relay_count() == 1
  heap.set_link(source, 0, source)
  expect heap.link(source, 0) == source and heap.relay_count() == 0
  heap.set_link(source, 0, none)
  expect heap == unedited
}

test "a full heap sets a link that reaches its target, whatever its width" {
  gap = each(10, 200, 3000)
  var roomy = TinyHeap.new(4096)
  far = roomy.add(zeros(gap))
  roomy.set_root(roomy.add([], [far]))

  var heap = TinyHeap.load(roomy.image(), roomy.used())
  source = root_of(heap)
  for target in [source, none, heap.link(source, 0)] {
    heap.set_link(source, 0, target)
    expect heap.link(source, 0) == target and heap.relay_count() == 0
  }
}

fn text_of(refusal: Refusal) -> Text { "{refusal}" }

test text_of {
  :full         => "the heap has no room for this edit"
  :stale_ref    => "the reference is to a deleted object, from before a collection or from another heap"
  :no_such_link => "the object has no link with that number"
  :outside_data => "the bytes don't lie within the object's data"
  :dropped      => "the collection dropped the object, since the root didn't reach it"
}
