import shortlinks { NoRoom, Ref, TinyHeap }
import ./helpers { append, image_hex, links_of, packed_hex, root_of }

test "references and links lead to an object's new data" {
  var heap = TinyHeap.new(4096)
  greeting = heap.add("hi")
  root = heap.add("base", [greeting, none, greeting])
  heap.set_root(root)

  heap.splice_data(greeting, 1, 1, "ello")
  expect heap.data(greeting) == "hello".bytes
  expect heap.link(root, 0) == greeting and heap.link(root, 2) == greeting

  packed = heap.collect()
  expect packed.order == :current and packed.heap.used() == 14
  expect image_hex(packed.heap) == "0006000e00000568656c6c6f64626173656c776a"
}

test "a full heap can't lengthen an object, but can overwrite or shorten it" {
  var heap = TinyHeap.new(45)
  root = heap.add("aaaaa" + "b".repeat(30) + "ccccc")
  heap.set_root(root)
  before = heap
  expect heap.used() == 45 and append(edit heap, root, "d") fails :full
  expect heap == before

  heap.splice_data(root, 0, 1, "z")
  heap.splice_data(root, 5, 30)
  expect heap.data(root) == "zaaaaccccc".bytes

  loaded = TinyHeap.load(heap.image(), 45)
  expect loaded.data(root_of(loaded)) == "zaaaaccccc".bytes
  expect heap.collect().heap.used() == 11 and loaded.collect().heap.used() == 11
}

test "a full heap can shorten an object that isn't the last, by any amount" {
  removed = each(1, 2, 8, 9, 40)
  text = "0123456789".repeat(4)
  var heap = TinyHeap.new(48)
  macro = heap.add(text)
  heap.set_root(heap.add("r", [macro]))
  heap.splice_data(root_of(heap), 1, 0)
  heap.splice_data(root_of(heap), 0, 1, "R")

  heap.splice_data(macro, 0, removed)
  expect heap.data(macro) == text.bytes[removed..] and heap.used() == 48
  loaded = TinyHeap.load(heap.image(), 48)
  expect loaded.used() == 48 and loaded.collect().heap.image() == heap.collect().heap.image()
}

test "recording a macro takes only the bytes that it gains" {
  var heap = TinyHeap.new(205)
  root = heap.add([])
  heap.set_root(root)
  for size in 1..=200 {
    append(edit heap, root, [u8(size)])
    expect heap.used() == size + if size <= 31 { 1 } else { 5 }
  }

  expect append(edit heap, root, "x") fails :full
  expect heap.data(root) == List.filled_by(200, n => u8(n + 1))
}

test "recording into an older macro moves it just once" {
  // The macro's header is wider than it has to be, so a longer one would fit where it is.
  var heap = TinyHeap.load([0, 0, 0, 7, 0, 0, 255, 0, 0, 0, 1, 'a', 0], 100)
  macro = root_of(heap)
  for size in 2..=31 {
    append(edit heap, macro, "a")
    expect heap.used() == 7 + 4 + 1 + size and heap.relay_count() == 1
  }
}

test "the room that a splice needs doesn't depend on how many links lead to the object" {
  var heap = TinyHeap.new(1906)
  macro = heap.add("x")
  root = heap.add([], List<Ref?>.filled(1000, macro))
  heap.set_root(root)
  expect heap.used() == 1895

  append(edit heap, macro, "y")
  for slot in 0..1000 { expect heap.link(root, slot) == macro }
  expect heap.data(macro) == "xy".bytes and heap.relay_count() <= 1
}

test "a one-byte object grows, and is left as it is if no layout fits" {
  var heap = TinyHeap.new(260)
  root = heap.add([], List<Ref?>.filled(118, none))
  heap.set_root(root)
  for slot in 0..118 { heap.set_link(root, slot, heap.add([])) }
  expect heap.used() == 241 and heap.relay_count() == 0

  macro = heap.link(root, 116) else panic("every link is set")
  append(edit heap, macro, "x")
  expect heap.collect() fails NoRoom { needed: 302, .. }
  expect heap.data(macro) == "x".bytes

  packed = TinyHeap.load(heap.image(), 302).collect()
  expect packed.heap.used() == 302 and packed.order == :centered
}

test "data that no heap could hold is refused" {
  var heap = TinyHeap.new(65_535)
  macro = heap.add("a")
  before = heap
  expect append(edit heap, macro, List.filled(each(65_530, 65_535, 70_000), u8(1))) fails :full
  expect heap == before

  append(edit heap, macro, List.filled(65_529, u8(1)))
  expect heap.used() == 65_535
}

test "links are inserted and removed, and the later ones keep their targets" {
  var heap = TinyHeap.new(4096)
  a = heap.add("A")
  b = heap.add("B")
  c = heap.add("C")
  root = heap.add("r", [a, b])
  heap.set_root(root)

  heap.splice_links(root, 1, 0, [root, none, c])
  expect links_of(heap, root) == [a, root, none, c, b]
  heap.splice_links(root, 0, 2)
  expect links_of(heap, root) == [none, c, b] and heap.data(root) == "r".bytes

  if each(true, false) { heap = TinyHeap.load(heap.image(), 4096) }
  expect packed_hex(heap) == "00040009000001420143617277726f"
}

test "an invalid splice is refused for its first fault, and changes nothing" {
  var heap = TinyHeap.new(each(5, 4096))
  stale = heap.add("abc", [none])
  heap.set_root(stale)
  heap = heap.collect().heap
  root = root_of(heap)
  before = heap

  most = Int.max_value()
  for (offset, count) in [(2, 2), (4, 0), (-1, 1), (1, -1), (1, most), (most, most)] {
    expect heap.splice_data(root, offset, count, "x") fails :outside_data and heap == before
  }

  for (slot, count) in [(2, 0), (1, 1), (-1, 1), (1, -1), (1, most), (Int.min_value(), 0)] {
    expect heap.splice_links(root, slot, count, [stale]) fails :no_such_link and heap == before
  }

  expect heap.splice_data(stale, -1, 1) fails :stale_ref and heap == before
  expect heap.splice_links(stale, -1, 1) fails :stale_ref and heap == before
  expect heap.splice_links(root, 1, 0, [none, stale]) fails :stale_ref and heap == before
  if heap.capacity() == 5 {
    expect heap.splice_links(root, 1, 0, [root]) fails :full and heap == before
  } else {
    heap.splice_data(root, 3, 0, "d")
    expect heap.data(root) == "abcd".bytes
  }
}

test "a splice of nothing succeeds in a full heap" {
  var heap = TinyHeap.new(3)
  object = heap.add("a", [none])
  before = heap
  heap.splice_data(object, each(0, 1), 0)
  heap.splice_links(object, each(0, 1), 0)
  expect heap == before
}

test "an object holds one relay cell however often it's spliced, and its links give theirs back" {
  var heap = TinyHeap.new(4096)
  layer = heap.add("base", [none, none, none])
  _ = heap.add(List.filled(200, u8(0)))
  far = heap.add("far")
  for slot in 0..3 { heap.set_link(layer, slot, far) }
  expect heap.relay_count() == 3

  for left in reverse 0..3 {
    heap.splice_links(layer, 0, 1)
    append(edit heap, layer, "!")
    expect heap.relay_count() == 1 and links_of(heap, layer) == List<Ref?>.filled(left, far)
  }
}

test "the last object gains its first links where it is" {
  var heap = TinyHeap.new(17)
  layer = heap.add("base")
  heap.splice_links(layer, 0, 0, List<Ref?>.filled(8, layer))
  expect heap.used() == 17 and heap.data(layer) == "base".bytes
  expect links_of(heap, layer) == List<Ref?>.filled(8, layer)
}

test "more links than any heap could hold are refused" {
  var heap = TinyHeap.new(65_535)
  layer = heap.add([])
  before = heap
  expect heap.splice_links(layer, 0, 0, List<Ref?>.filled(each(65_531, 70_000), none)) fails :full
  expect heap == before

  heap.splice_links(layer, 0, 0, List<Ref?>.filled(65_530, none))
  expect heap.used() == 65_535 and heap.link_count(layer) == 65_530
}

test "links are laid out alike, whether they're added or spliced in" {
  var heap = TinyHeap.new(4096)
  a = heap.add("A")
  _ = heap.add("f".repeat(1925))
  b = heap.add("B")
  _ = heap.add("g".repeat(108))
  var spliced = copy heap

  heap.set_root(heap.add([], [a, b, b, a, none]))
  expect heap.used() == 2059 and image_hex(heap).ends_with("a0fef800f589f587fef7f977")

  spliced.set_root(spliced.add([]))
  spliced.splice_links(root_of(spliced), 0, 0, [a, b, b, a, none])
  expect spliced.image() == heap.image()
}

test "two macros that are recorded by turns fill 4 KB after 121 keys" {
  var heap = TinyHeap.new(4096)
  macros = [heap.add([]), heap.add([])]
  for key in 0..121 { append(edit heap, macros[key % 2], "k") }

  expect append(edit heap, macros[1], "k") fails :full
  expect heap.data(macros[0]).size == 61 and heap.data(macros[1]).size == 60
  expect heap.used() == 4088 and heap.relay_count() == 2
}
