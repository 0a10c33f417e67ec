import shortlinks { Ref, TinyHeap }
import ./helpers { image_hex, links_of, packed_hex }

test "every link to a deleted object is emptied, and it can't be deleted again" {
  var heap = TinyHeap.new(4096)
  a = heap.add("A")
  b = heap.add("B")
  layer = heap.add("L", [a, b, a])
  root = heap.add("r", [layer, a])
  heap.set_root(root)

  heap.delete(a)
  expect links_of(heap, layer) == [none, b, none] and links_of(heap, root) == [layer, none]
  before = heap
  expect heap.delete(a) fails :stale_ref and heap == before

  expect heap.collect().order == :current
  expect packed_hex(heap) == "0007000b00000142614c77727741727077"
}

test "a link is emptied even if the root doesn't reach it" {
  var heap = TinyHeap.new(4096)
  a = heap.add("A")
  garbage = heap.add("G", [a])
  heap.set_root(heap.add("r"))

  heap.delete(a)
  expect heap.link(garbage, 0) is none
  heap.set_root(garbage)
  expect packed_hex(heap) == "000000030000214777"
}

test "deleting the root leaves no root, and keeps what it linked to" {
  var heap = TinyHeap.new(4096)
  a = heap.add("A")
  root = heap.add("r", [a, none])
  heap.set_root(root)
  heap.set_link(root, 1, root)

  heap.delete(root)
  expect heap.root() is none and heap.data(a) == "A".bytes
  heap.set_root(a)
  expect packed_hex(heap) == "0000000200000141"
}

test "a full heap deletes a spliced object, and gets back its cell and those that led to it" {
  var heap = TinyHeap.new(227)
  a = heap.add("A")
  _ = heap.add("f".repeat(200))
  root = heap.add("r", [none, none, none])
  heap.set_root(root)
  heap.set_link(root, 0, a)
  heap.set_link(root, 2, a)
  heap.splice_data(a, 1, 0, "a")
  expect heap.used() == 227 and heap.relay_count() == 3

  heap.delete(a)
  expect heap.relay_count() == 0 and heap.used() <= 215
  loaded = TinyHeap.load(heap.image(), 227)
  expect loaded.used() == heap.used()
  expect packed_hex(each(heap, loaded)) == "0000000500006172777777"
}

test "the room of the object that was last added can be used at once" {
  var heap = TinyHeap.new(45)
  root = heap.add("r", [none])
  heap.set_root(root)
  macro = heap.add("x".repeat(37))
  heap.set_link(root, 0, macro)
  expect heap.used() == 45

  heap.delete(macro)
  expect heap.link(root, 0) is none and heap.used() <= 8
  expect heap.data(heap.add("y".repeat(31))) == "y".repeat(31).bytes
}

test "a deleted object's links give their cells back" {
  var heap = TinyHeap.new(215)
  root = heap.add("r")
  heap.set_root(root)
  _ = heap.add("f".repeat(200))
  layer = heap.add("L", [none, none])
  heap.set_link(layer, 0, root)
  expect heap.used() == 215 and heap.relay_count() == 1

  heap.delete(layer)
  expect heap.relay_count() == 0 and heap.used() <= 208 and heap.data(root) == "r".bytes
}

test "20,000 links of every width are emptied" {
  var heap = TinyHeap.new(65_535)
  macro = heap.add("x")
  root = heap.add([], List<Ref?>.filled(20_000, macro))
  heap.set_root(root)
  expect heap.used() == 58_818

  heap.delete(macro)
  expect heap.link_count(root) == 20_000

  // Finding a link steps over those before it, so the rest are read from the image.
  for slot in [0, 200, 19_999] { expect heap.link(root, slot) is none }
  packed = heap.collect().heap
  expect packed.used() == 20_005 and packed.image()[11..] == List.filled(20_000, u8(0x77))
}

test "a move, a removal and a delete each leave a gap of zeros" {
  var heap = TinyHeap.new(4096)
  root = heap.add("r", [heap.add("A"), none])
  heap.set_root(root)
  b = heap.add("B")

  heap.splice_links(root, 2, 0, [b])
  expect image_hex(heap) == "0002000d0001014100000000014261726d777100020008"
  heap.splice_links(root, 0, 1)
  heap.delete(b)
  expect image_hex(heap) == "0002000c000101410000000000004172777700020008"
}

test "deleting the last two objects only frees the room of the last one at once" {
  var heap = TinyHeap.new(4096)
  a = heap.add("a".repeat(100))
  b = heap.add("b".repeat(100))
  expect heap.used() == 210

  heap.delete(b)
  expect heap.used() == 106
  heap.delete(a)
  expect heap.used() == 106 and heap.collect().bytes_saved == 106
}
