// Heaps of several shapes, each of which fills most of the capacity that it's given.
import random
import shortlinks { Capacity, Ref, TinyHeap }

pub type Shape = keymap | mesh | list | fan | cascade | chains

pub fn build(shape: Shape, capacity: Capacity) -> TinyHeap {
  var heap = TinyHeap.new(capacity), rng = random.new(1)
  root = match shape {
    :keymap => keymap(edit heap, edit rng)
    :mesh => mesh(edit heap, edit rng)
    :list => list(edit heap)
    :fan => fan(edit heap)
    :cascade => cascade(edit heap)
    :chains => chains(edit heap)
  }

  heap.set_root(root)
  heap
}

fn free(heap: TinyHeap) -> Int { heap.capacity() - heap.used() }

// Layers of 60 keys, where some keys share a macro and some have been given a new one since.
fn keymap(edit heap: TinyHeap, edit rng: random.Rng) -> Ref {
  var layers = List<Ref?>(), macros = List<Ref>()
  while free(heap) > 900 + 3 * layers.size {
    keys = List.filled_by(60, _ => {
      if not macros.is_empty() and rng.chance(0.3) { return rng.choice(macros) }
      macros.push(heap.add(rng.bytes(1 + rng.below(12))))
      macros.last()
    })

    layer = heap.add("layer", keys)
    for _ in 0..5 { heap.set_link(layer, rng.below(60), heap.add(rng.bytes(8))) }
    layers.push(layer)
  }

  heap.add([], layers)
}

// Each object links to the one before it, and to two others anywhere.
fn mesh(edit heap: TinyHeap, edit rng: random.Rng) -> Ref {
  var objects: List<Ref> = [heap.add([])]
  while free(heap) >= 12 {
    objects.push(heap.add("ab", [objects.last(), rng.choice(objects), rng.choice(objects)]))
  }

  objects[objects.size - 1]
}

// As many objects as a heap can keep, as deep as they can go.
fn list(edit heap: TinyHeap) -> Ref {
  var head = heap.add([])
  while free(heap) >= 2 { head = heap.add([], [head]) }
  head
}

// One object with thousands of children.
fn fan(edit heap: TinyHeap) -> Ref {
  heap.add([], List.filled_by((heap.capacity() - 5) / 5, n => some(heap.add("ab"[..n % 3]))))
}

// A slow case for widening. Each object's second link goes back ten objects, and is out of reach
// only once the ten before it have been widened, so each pass widens just one.
fn cascade(edit heap: TinyHeap) -> Ref {
  far = heap.add(List.filled(200, u8(0)))
  var objects = List<Ref>()
  while free(heap) >= 11 + objects.size {
    back = objects.get(objects.size - 10) else far
    objects.push(heap.add("7 bytes", [objects.last(), back]))
  }

  objects[objects.size - 1]
}

// A slower cascade, with the smallest objects and so many more passes. Each links back 39 objects.
// Those take 118 bytes once all are widened, counting a byte of data, and that's just out of reach.
fn chains(edit heap: TinyHeap) -> Ref {
  stride = 39
  far = heap.add(List.filled(200, u8(0)))
  var objects = List<Ref>()
  while free(heap) >= 9 + 3 * stride {
    data = if objects.size % stride == 0 { "x" } else { "" }
    objects.push(heap.add(data, [objects.get(objects.size - stride) else far]))
  }

  heap.add([], objects.last_items(stride).map(object => some(object)))
}
