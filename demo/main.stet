// A keyboard's keymap in 4 KB. The root links to each layer, and a layer has a link for each key,
// which leads to the text of a macro.
import shortlinks { Ref, TinyHeap }

const key_count = 40

fn add_layer(edit heap: TinyHeap, name: Str) -> Ref {
  macros = List.filled_by(key_count, key => some(heap.add("{name} {key}")))
  heap.add(name, macros)
}

// Returns the text that a key types.
fn press(heap: TinyHeap, layer: Ref, key: Int) -> Text {
  macro = heap.link(layer, key) else return ""
  heap.data(macro).utf8_lossy()
}

fn show(stage: Str, heap: TinyHeap, layer: Ref) {
  usage = "{heap.used()} bytes, {heap.relay_count().with_noun("relay cell", "relay cells")}"
  Console.print("{stage}: {usage}, and the last key types \"{press(heap, layer, key_count - 1)}\"")
}

fn main() {
  var heap = TinyHeap.new(4096), base = add_layer(edit heap, "base")
  symbols = add_layer(edit heap, "sym")
  games = add_layer(edit heap, "game")
  keymap = heap.add("keymap", [base, symbols, games])
  heap.set_root(keymap)
  show("Built", heap, base)

  // The new macro is far from the key's one-byte link, so it's reached through a relay cell.
  heap.set_link(base, key_count - 1, heap.add("Kind regards, Sam"))
  heap.set_link(keymap, 2, none)
  show("Edited", heap, base)

  // A collection moves the objects, so any reference that's still needed has to be moved too.
  packed = heap.collect()
  heap = packed.heap
  base = packed.moved(base)
  show("Packed", heap, base)
  Console.print("The {packed.order.name} order saved {packed.bytes_saved} bytes")

  // Saved bytes have no references into them, so the way back in is by the root.
  restored = TinyHeap.load(heap.image(), 4096)
  root = restored.root() else panic("the keymap has a root")
  show("Restored", restored, restored.link(root, 0) else panic("the base layer is there"))
}
