// Collects the largest heap of each shape, and walks it beside the original.
import shortlinks { Ref, TinyHeap }
import ../bench/shapes { Shape }

fn check(is_true: Bool, rule: Str) {
  if not is_true { panic("broken: {rule}") }
}

// Returns how many objects the root reaches.
fn compare(before: TinyHeap, after: TinyHeap) -> Int {
  old_root = before.root() else panic("each shape has a root")
  new_root = after.root() else panic("the root is kept")
  var pairs = Map<Ref, Ref>(), pending: List<(Ref, Ref)> = [(old_root, new_root)]
  while pending.pop() is some((original, moved)) {
    if pairs.get(original) is some(known) {
      check(known == moved, "a shared object stays shared")
      continue
    }

    pairs[original] = moved
    check(before.data(original) == after.data(moved), "data is kept")
    check(before.link_count(original) == after.link_count(moved), "links are kept")
    for slot in 0..before.link_count(original) {
      match (before.link(original, slot), after.link(moved, slot)) {
        (some(a), some(b)) => pending.push((a, b))
        (none, none) => {}
        else => check(false, "a link is empty only if it was")
      }
    }
  }

  check(Set.of(pairs.values()).size == pairs.size, "different objects stay different")
  pairs.size
}

fn main() {
  for shape in Shape.all {
    heap = shapes.build(shape, 65_535)
    packed = heap.collect()
    check(packed.heap.relay_count() == 0, "no relay cells remain")
    check(packed.bytes_saved >= 0, "none of these shapes grows")
    count = compare(heap, TinyHeap.load(packed.heap.image(), 65_535))
    Console.print("{shape.name}: {count} objects in {packed.heap.used()} bytes")
  }
}
