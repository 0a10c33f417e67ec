import codec
import shortlinks { Capacity, TinyHeap }
import ./helpers { root_of }

// An object at address 0 with two links, one at 3 with no links, and a relay cell for the link
// at 2.
const sample: List<u8> = [0, 0, 0, 5, 0, 1, 0b010_00000, 119 + 2, 0, 0b000_00001, 'a', 0, 2, 0, 3]

fn sample_with(offset: Int, byte: u8) -> List<u8> {
  var image = copy sample
  image[offset] = byte
  image
}

test "the format, worked by hand" {
  expect TinyHeap.new(100).image() == [255, 255, 0, 0, 0, 0]
  expect TinyHeap.load([255, 255, 0, 0, 0, 0], 0).root() is none

  heap = TinyHeap.load(sample, each(9, 65_535))
  root = root_of(heap)
  letter = heap.link(root, 0) else panic("its first link is set")
  expect heap.data(letter) == "a".bytes and heap.link(root, 1) == letter
  expect heap.used() == 9 and heap.relay_count() == 1 and heap.image() == sample
}

test "an image of the wrong size is refused" {
  for size in 0..sample.size { expect TinyHeap.load(sample[..size], 100) fails :wrong_size }
  expect TinyHeap.load(sample + [0], 100) fails :wrong_size
  expect TinyHeap.load(sample, 8) fails :too_large
}

test "an unsound image is refused, with the address of the problem" {
  expect TinyHeap.load(sample_with(1, each(1, 5, 200)), 100) fails :bad_root
  expect TinyHeap.load(sample_with(9, each(2, 0b001_00001, 255)), 100) fails :bad_object(3)
  expect TinyHeap.load([0, 0, 0, 3, 0, 0, 0b001_00000, 255, 0], 100) fails :bad_object(0)
  expect TinyHeap.load(sample_with(7, each(119 - 2, 119 + 1, 119 + 4)), 100) fails :bad_link(1)

  // A link has no cell, a cell names the wrong link or target, and a cell is left over.
  expect TinyHeap.load(sample_with(7, 0), 100) fails :bad_link(1)
  expect TinyHeap.load(sample_with(each(12, 14), 1), 100) fails :bad_link(2)
  expect TinyHeap.load(sample_with(8, 119), 100) fails :spare_relay_cell
}

test "a reference from before a collection is still refused after a save and a load" {
  var heap = TinyHeap.new(100)
  junk = heap.add("junk")
  heap.set_root(heap.add("kept"))
  loaded = TinyHeap.load(heap.image(), 100)
  loaded_root = root_of(loaded)

  // In the packed heap, the root has the address that the junk had.
  reloaded = TinyHeap.load(loaded.collect().heap.image(), 100)
  expect reloaded.data(each(junk, loaded_root)) fails :stale_ref
}

// The root's stub is at 0, and its contents at 5. They link to the stub at 1 through the link at 7,
// which is relayed. That object's contents are at 3, and an empty object is at 2.
const moved_objects: List<u8> = [0, 0, 0, 0b000_00001, 'a', 0b001_00001, 'r', 0]

fn image_with_cells(cells: [(u8, u8)]) -> List<u8> {
  concat([
    [0, 0, 0, 8, 0, u8(cells.size)],
    moved_objects,
    cells.flat_map(((at, target)) => List<u8>() + [0, at, 0, target]),
  ])
}

test "objects whose contents have moved, worked by hand" {
  image = image_with_cells([(0, 5), (1, 3), (7, 1)])
  heap = TinyHeap.load(image, each(20, 65_535))
  root = root_of(heap)
  letter = heap.link(root, 0) else panic("its link is set")
  expect heap.data(root) == "r".bytes and heap.data(letter) == "a".bytes
  expect heap.used() == 20 and heap.relay_count() == 3 and heap.image() == image
  expect heap.collect().heap.image() == [0, 0, 0, 5, 0, 0, 0b001_00001, 'r', 119 + 1, 1, 'a']
}

test "only a stub's cell may lead to moved contents" {
  expect TinyHeap.load(image_with_cells([(0, 5), (1, 3), (7, 3)]), 100) fails :bad_link(7)

  var image = image_with_cells([(0, 5), (1, 3), (7, 1)])
  image[1] = 5
  expect TinyHeap.load(image, 100) fails :bad_root

  image = image_with_cells([(0, 5), (1, 3)])
  image[6 + 7] = 119 - 4
  expect TinyHeap.load(image, 100) fails :bad_link(7)
}

test "a stub's cell has to lead to contents of its own" {
  cells = each<List<(u8, u8)>>(
    [(0, 0), (7, 1)],          // It leads to itself,
    [(0, 4), (7, 1)],          // into some data,
    [(0, 8), (7, 1)],          // past the end,
    [(2, 0), (7, 1)],          // backward,
    [(0, 5), (1, 5), (7, 1)],  // or to another object's contents.
    [(0, 3), (0, 5), (7, 1)],  // A stub has two cells.
    [(1, 3), (0, 5), (7, 1)],  // The cells are out of order.
    [(0, 5), (7, 1), (1, 3)],
    [(3, 5), (7, 1)],  // An object that has a cell isn't a stub.
  )
  expect TinyHeap.load(image_with_cells(cells), 100) fails :spare_relay_cell

  // Moved contents can't be a stub themselves.
  expect TinyHeap.load(image_with_cells([(0, 2), (2, 5), (7, 1)]), 100) fails :bad_link(7)
}

fn problem_with(hex: Str, capacity: Capacity) -> Text {
  image = codec.from_hex(hex) else panic("each image is in hex")
  _ = TinyHeap.load(image, capacity) catch problem { return "{problem}" }
  "none"
}

test problem_with {
  "00", 4096                     => "the image isn't the size that it says it is"
  "00000001000000", 0            => "the image doesn't fit the heap's capacity"
  "00010001000000", 4096         => "the root isn't an object"
  "0000000200000001", 4096       => "the object at address 1 runs past the end"
  "0000000200002078", 4096       => "the link at address 1 doesn't lead to an object"
  "0000000100010000000000", 4096 => "a relay cell belongs to no link"
}
