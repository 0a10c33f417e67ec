// Heaps that branch from the same image or the same heap have objects at the same addresses.
import crc
import shortlinks { TinyHeap }
import ./helpers { expect_stale, root_of }

fn two_macros() -> TinyHeap {
  var heap = TinyHeap.new(100)
  heap.set_root(heap.add("root", [heap.add("AAAA"), heap.add("BBBB")]))
  heap
}

test "an image that's loaded again refuses a reference to what was added the first time" {
  image = two_macros().image()
  var heap = TinyHeap.load(image, 100)
  kept = heap.add("XXXX")
  kept_later = heap.add("same")
  heap = heap.collect().heap

  heap = TinyHeap.load(image, 100)
  _ = heap.add("YYYY")
  _ = heap.add("same")
  expect heap.data(each(kept, kept_later)) fails :stale_ref
}

test "a heap that's edited and collected again refuses the first result's references" {
  var heap = two_macros()
  root = root_of(heap)
  a = heap.link(root, 0) else panic("its first link is set")
  first = heap.collect()
  moved = first.moved(a)
  expect first.heap.data(moved) == "AAAA".bytes

  if each(true, false) { heap.set_link(root, 0, none) } else { heap.set_root(heap.link(root, 1)) }
  second = heap.collect()
  expect second.heap.data(moved) fails :stale_ref
  expect second.heap.collect().moved(moved) fails :stale_ref
}

test "images that differ in any one byte refuse each other's references" {
  heap = TinyHeap.load(two_macros().image(), 100)
  root = root_of(heap)
  var other = copy heap
  slot = each(0, 1, 2)
  other.set_data(if slot == 2 { root } else { heap.link(root, slot) else root }, each(0..4), "?")
  expect TinyHeap.load(other.image(), 100).data(root) fails :stale_ref
}

test "the end of the largest image counts too" {
  var heap = TinyHeap.new(65_535)
  object = heap.add(List.filled(65_530, u8(0)))
  heap.set_root(object)
  loaded_root = root_of(TinyHeap.load(heap.image(), 65_535))
  packed_root = root_of(heap.collect().heap)

  heap.set_data(object, 65_529, "?")
  expect TinyHeap.load(heap.image(), 65_535).data(loaded_root) fails :stale_ref
  expect heap.collect().heap.data(packed_root) fails :stale_ref
}

test "heaps with the same bytes and different pasts stay apart after a collection" {
  var one = TinyHeap.new(100), other = TinyHeap.new(100)
  one.set_root(one.add("AAAA"))
  root = other.add("BBBB")
  other.set_root(root)
  other.set_data(root, 0, "AAAA")
  packed_root = root_of(other.collect().heap)
  expect one.image() == other.image() and one.collect().heap.data(packed_root) fails :stale_ref
}

test "copies of a packed heap refuse each other's new objects, even if only their links differ" {
  var heap = two_macros()
  _ = heap.add("junk")
  var one = heap.collect().heap
  var other = copy one
  added = one.add("same", [none])
  _ = other.add("same", [other.root()])
  expect other.data(added) fails :stale_ref
}

test "heaps from different images stay apart when they add the same object" {
  var heap = two_macros(), one = TinyHeap.load(heap.image(), 100)
  heap.set_root(none)
  var other = TinyHeap.load(heap.image(), 100)
  expect one.add("same") != other.add("same")
}

// An image has no checksum, so a caller may well keep one in each object.
fn checksummed_macro(text: Str) -> TinyHeap {
  var heap = TinyHeap.new(100)
  heap.set_root(heap.add(concat([text, crc.crc64(0, text).le_bytes()])))
  heap
}

test "heaps stay apart when their data ends in its own checksum" {
  var one = checksummed_macro("AAAA"), other = checksummed_macro("BBBB")
  match each("new", "loaded", "packed") {
    "loaded" => {
      one = TinyHeap.load(one.image(), 100)
      other = TinyHeap.load(other.image(), 100)
    }
    "packed" => {
      one = one.collect().heap
      other = other.collect().heap
    }
    else => {}
  }

  root = root_of(one)
  expect other.data(root) fails :stale_ref
}

test "two loads of an image that splice alike refuse each other's new objects" {
  var heap = TinyHeap.new(4096)
  heap.set_root(heap.add("r", [heap.add("A")]))
  var one = TinyHeap.load(heap.image(), 4096), other = TinyHeap.load(heap.image(), 4096)
  root = root_of(one)
  macro = one.link(root, 0) else panic("its link is set")
  one.splice_data(macro, 1, 0, "a")
  other.splice_data(macro, 1, 0, "a")

  x = one.add("XXXX")
  y = other.add("YYYY")
  expect one.data(y) fails :stale_ref and other.data(x) fails :stale_ref
}

test "an object that's added where a loaded one was shortened is still a new one" {
  var heap = TinyHeap.new(100)
  heap.set_root(heap.add("a long macro"))
  var one = TinyHeap.load(heap.image(), 100), other = TinyHeap.load(heap.image(), 100)
  root = root_of(one)
  one.splice_data(root, 1, 11)
  other.splice_data(root, 1, 11)

  x = one.add("XXXX")
  y = other.add("YYYY")
  expect one.data(y) fails :stale_ref and other.data(x) fails :stale_ref
  expect one.root() == root and one.data(root) == "a".bytes
}

test "a copy's reference can't lead to moved contents, or to the gap that they left" {
  var heap = two_macros()
  var other = copy heap
  macro = heap.add("a long macro")
  _ = heap.add([])
  heap.splice_data(macro, 0, 0, "!")

  _ = other.add(List.filled(each(0, 5, 13), u8(0)))
  expect heap.data(other.add("b")) fails :stale_ref
}

test "a deleted object's reference doesn't lead to one that's added in its room" {
  var heap = each(TinyHeap.new(100), two_macros(), two_macros().collect().heap)
  text = each("", "XXXX", "X".repeat(40))
  deleted = heap.add(text)
  heap.delete(deleted)
  added = heap.add(text, [none])
  expect_stale(heap, deleted, added)
}

test "a deleted object's address isn't used again, whatever becomes of the object before it" {
  var heap = TinyHeap.new(100)
  earlier = heap.add("a macro")
  deleted = heap.add("XXXX")
  heap.delete(deleted)
  match each("shorten", "lengthen", "delete") {
    "shorten" => heap.splice_data(earlier, 0, 7)
    "lengthen" => {
      heap.splice_data(earlier, 0, 0, "longer")
      heap.delete(earlier)
    }
    else => heap.delete(earlier)
  }

  // One-byte objects take every address that's left.
  while heap.used() < heap.capacity() { _ = heap.add([]) }
  expect heap.data(deleted) fails :stale_ref
}

test "two loads of an image that delete alike refuse each other's new objects" {
  image = two_macros().image()
  var one = TinyHeap.load(image, 100), other = TinyHeap.load(image, 100)
  root = root_of(one)
  one.delete(root)
  other.delete(root)

  x = one.add("XXXX")
  y = other.add("YYYY")
  expect one.delete(y) fails :stale_ref and other.delete(x) fails :stale_ref
}

// The last two tests show where the check stops, which is the limit that README.md gives.
test "two loads of an image share its objects' references, and more if they first add the same" {
  image = two_macros().image()
  var one = TinyHeap.load(image, 100), other = TinyHeap.load(image, 100)
  expect one.root() == other.root()
  expect one.add("same") == other.add("same")
  expect one.add("XXXX") == other.add("YYYY")
}

test "a copy that's made after an add can't tell its later objects from the original's" {
  var heap = two_macros()
  var backup = copy heap
  kept = heap.add("XXXX")
  expect heap.collect().heap.data(kept) fails :stale_ref

  _ = backup.add("YYYY")
  expect backup.data(kept) == "YYYY".bytes
}
