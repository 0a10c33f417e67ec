// Collects the largest heap of each shape, and walks it beside the original. Then does the same
// after the most splices that a heap can hold, and the largest, and after the slowest deletes.
import shortlinks { Ref, TinyHeap }
import ../bench/shapes { Shape }

fn check(is_true: Bool, rule: Str) {
  if not is_true { panic("broken: {rule}") }
}

// Returns how many objects the root reaches.
fn compare(before: TinyHeap, after: TinyHeap) -> Int {
  old_root = before.root() else panic("each shape has a root")
  new_root = after.root() else panic("the root is kept")
  var pairs = Map<Ref, Ref>(), pending: List<(Ref, Ref)> = [(old_root, new_root)]
  while pending.pop() is some((original, moved)) {
    if pairs.get(original) is some(known) {
      check(known == moved, "a shared object stays shared")
      continue
    }

    pairs[original] = moved
    check(before.data(original) == after.data(moved), "data is kept")
    check(before.link_count(original) == after.link_count(moved), "links are kept")
    for slot in 0..before.link_count(original) {
      match (before.link(original, slot), after.link(moved, slot)) {
        (some(a), some(b)) => pending.push((a, b))
        (none, none) => {}
        else => check(false, "a link is empty only if it was")
      }
    }
  }

  check(Set.of(pairs.values()).size == pairs.size, "different objects stay different")
  pairs.size
}

fn collect_and_compare(name: Str, heap: TinyHeap) {
  packed = heap.collect()
  check(packed.heap.relay_count() == 0, "no relay cells remain")
  check(packed.bytes_saved >= 0, "none of these shapes grows")
  count = compare(heap, TinyHeap.load(packed.heap.image(), 65_535))
  check(compare(heap, TinyHeap.load(heap.image(), 65_535)) == count, "the heap loads back")
  Console.print("{name}: {count} objects in {packed.heap.used()} bytes")
}

// Each key goes at the front, so all the others have to move.
fn longest_recording() -> TinyHeap {
  var heap = TinyHeap.new(65_535)
  macro = heap.add([])
  heap.set_root(macro)
  for key in reverse 0..65_530 { heap.splice_data(macro, 0, 0, [u8(key % 251)]) }
  check(heap.data(macro) == List.filled_by(65_530, key => u8(key % 251)), "every key is recorded")
  heap
}

// A list whose objects have all moved.
fn most_stubs() -> TinyHeap {
  var heap = TinyHeap.new(65_535)
  objects = List.filled_by(7282, _ => heap.add([]))
  for n in 1..objects.size { heap.splice_links(objects[n - 1], 0, 0, [objects[n]]) }
  check(heap.relay_count() == objects.size - 1, "each object that moved has one cell")
  heap.set_root(objects[0])
  heap
}

// An object with thousands of relayed links, all of which a splice has to rewrite.
fn most_relayed_links() -> TinyHeap {
  var heap = TinyHeap.new(65_535)
  root = heap.add([], List<Ref?>.filled(8000, none))
  far = heap.add("far")
  for slot in 0..8000 { heap.set_link(root, slot, far) }
  heap.splice_links(root, 4000, 1, [root, none])
  check(heap.relay_count() == 1 and heap.link(root, 8000) == far, "the links give their cells back")
  heap.set_root(root)
  heap
}

// A full heap whose root loses its data and then half of its links, one at a time from the front.
// Each removal moves all the later links, and their cells.
fn most_removals() -> TinyHeap {
  var heap = TinyHeap.new(65_535)
  root = heap.add("d".repeat(200), List<Ref?>.filled(13_000, none))
  _ = heap.add(List.filled(324, u8(0)))
  far = heap.add([])
  for slot in 0..13_000 { heap.set_link(root, slot, far) }
  check(heap.used() == 65_535, "the heap is full")

  for _ in 0..200 { heap.splice_data(root, 0, 1) }
  for _ in 0..6500 { heap.splice_links(root, 0, 1) }
  check(heap.relay_count() == 6500, "the removed links give their cells back")
  for slot in 0..6500 {
    check(heap.link(root, slot) == far, "the others lead where they did")
  }

  heap.set_root(root)
  heap
}

// Each cell that's given back moves all the kept ones below it, so this has thousands of both.
fn most_cells_moved() -> TinyHeap {
  var heap = TinyHeap.new(65_535)
  root = heap.add([], List<Ref?>.filled(13_000, none))
  _ = heap.add(List.filled(200, u8(0)))
  kept = heap.add("kept")
  deleted = heap.add("deleted")
  for slot in 0..13_000 {
    heap.set_link(root, slot, if slot < 6500 { kept } else { deleted })
  }

  heap.delete(deleted)
  check(heap.relay_count() == 6500, "the emptied links give their cells back")
  for slot in 0..13_000 {
    check(heap.link(root, slot) == if slot < 6500 { kept } else { none }, "just those are emptied")
  }

  heap.set_root(root)
  heap
}

// As many objects as a heap can hold, each of which a delete has to look at.
fn most_objects_searched() -> TinyHeap {
  var heap = TinyHeap.new(65_535)
  objects = List.filled_by(65_535, _ => heap.add([]))
  for object in objects.last_items(1000) { heap.delete(object) }
  heap.set_root(objects[0])
  heap
}

fn main() {
  for shape in Shape.all { collect_and_compare(shape.name, shapes.build(shape, 65_535)) }
  collect_and_compare("longest recording", longest_recording())
  collect_and_compare("most stubs", most_stubs())
  collect_and_compare("most relayed links", most_relayed_links())
  collect_and_compare("most removals", most_removals())
  collect_and_compare("most cells moved", most_cells_moved())
  collect_and_compare("most objects searched", most_objects_searched())
}
