# shortlinks
shortlinks is a Stet package for keeping editable, linked objects in very little memory, such as a keyboard's macros and layers in a few kilobytes. You add objects to a heap of a fixed size, link them together and edit them. When the heap fills up, you collect it, which drops the objects that you no longer use and packs the rest tightly. A heap can also be saved as bytes, and loaded again.

## Getting started
Make a new program, and add this package to it.

```sh
stet new app tool empty
cd app
stet add PATH/TO/THIS/FOLDER keyboard/shortlinks
```

Replace src/main.stet with this example. It gives a key a new macro, collects the old one, and then edits the new one.

```stet
import keyboard/shortlinks { TinyHeap }

fn main() {
  var heap = TinyHeap.new(4096)
  layer = heap.add("base", [heap.add("a long macro ".repeat(20)), none])
  heap.set_root(layer)

  heap.set_link(layer, 0, heap.add("hello"))  // The long macro is now garbage.

  packed = heap.collect()
  heap = packed.heap
  Console.print("saved {packed.bytes_saved} bytes")

  // Objects have moved, so get new references from the root, or from packed.moved(layer).
  root = heap.root() else return
  macro = heap.link(root, 0) else return
  heap.splice_data(macro, 5, 0, ", world")  // Every link to the macro leads to the longer one.
  Console.print(heap.data(macro).utf8_lossy())
}
```

Then `stet run` prints these lines. To ship the program, run `stet release`.

```text
saved 266 bytes
hello, world
```

demo/main.stet is a longer program, which builds a keymap, edits it, packs it and restores it.

## The main ideas
- An **object** has some bytes of data and some links. You hold it by a reference, whose type is `Ref`.
- A **link** leads to an object, which is its target, or is empty. It's stored as the distance to that target, so it takes one byte for a near one, and two or three for a far one.
- A **relay cell** is four extra bytes that hold an address. A link can't grow where it is, so if you point it to a target that's out of its reach, it goes through a cell. An object that outgrows its place also uses one, to lead to its moved contents.
- The **root** is the object from which all those that matter can be reached.
- A **collection** makes a new heap with just the objects that the root reaches. It tries four orders that keep related objects close, gives each link the width that it needs, and returns the smallest layout. No relay cells remain.

## The calls
| Call | What it does |
|-|-|
| `TinyHeap.new(capacity)` | Makes an empty heap of up to 65,535 bytes. |
| `add(data, links)` | Adds an object, and returns a `Ref` to it. A link may be `none`. |
| `root()`, `set_root(object)` | Get and set the object that a collection starts from. |
| `data(object)`, `set_data(object, offset, bytes)` | Read and overwrite an object's data. |
| `splice_data(object, offset, remove_count, bytes)` | Removes some of its data, and inserts other bytes in their place. |
| `link_count(object)`, `link(object, slot)`, `set_link(object, slot, target)` | Read and set its links, which are numbered from 0. Finding one steps over those before it. |
| `splice_links(object, slot, remove_count, targets)` | Removes some of its links, and inserts others in their place. Later links are renumbered. A target may be `none`, or the object itself. |
| `delete(object)` | Deletes an object, and empties every link that leads to it. If it's the root, the heap then has none. |
| `used()`, `capacity()`, `relay_count()` | Say how many bytes are taken, how many there are, and how many relay cells the heap holds. |
| `collect()` | Returns the packed `heap`, the `bytes_saved` and the `order` that won. It fails with `NoRoom` if no layout fits the capacity, and never changes the original. |
| `packed.moved(object)` | Turns a `Ref` from before the collection into a new one for the same object. It fails with `:dropped` if the root didn't reach that object, and with `:stale_ref` if the collected heap would have refused the reference. |
| `image()`, `TinyHeap.load(image, capacity)` | Turn a heap into bytes to save, and back. `load` refuses an unsound image, but there's no checksum, so most damage goes unnoticed unless you keep your own. |

### When the heap is full
An edit that has no room fails with `:full`, and nothing is collected unless you ask. To retry it, collect, move your references, and **add again any object that wasn't linked yet**, since the collection drops it.

```stet
import keyboard/shortlinks { Ref, TinyHeap }

// Sets a key to a new macro. That may collect, so it also moves the reference to the layer.
fn set_key(edit heap: TinyHeap, edit layer: Ref, key: Int, text: Str) {
  heap.set_link(layer, key, heap.add(text)) catch :full {
    packed = heap.collect()
    layer = packed.moved(layer)
    heap = packed.heap

    // Moving the first macro would fail with :dropped. If this fails too, the key is as it was.
    heap.set_link(layer, key, heap.add(text))
  }
}
```

If the collection fails with `NoRoom`, the heap keeps its relay cells. You can then empty a link so that less is kept, or load the heap's image into a larger capacity.

### The room that a splice needs
A spliced object stays the same object, so your references, the root and every link to it lead to its new contents. A splice may remove or insert nothing, and may start at the end, to append.

The first row that applies gives the most room that a splice needs or takes. That doesn't depend on how many links lead to the object.

| A splice that | Needs and takes at most | So |
|-|-|-|
| neither removes nor inserts, replaces data with as many bytes, shortens the data of an object with no links, or just removes an object's last links | nothing | It succeeds in a full heap. The room that's removed may wait for the next collection. |
| lengthens the data of the object that you last added or lengthened, if it has no links and there's been no other splice, collection or load since | the bytes that it gains, header included | Recording one macro key by key wastes nothing. |
| removes data or links, and inserts nothing | 4 bytes for each later link whose target it puts out of reach, and never more than the next row | It usually succeeds in a full heap. But the later links move toward the object's start, and one that then can't reach needs a relay cell. Cells that the removal would give back don't count as free, and its room may wait for the next collection. |
| does anything else, even replacing one link | 9 bytes, plus the new data's size, plus 3 for each link that the object then has | Each one can leave a whole old copy until the next collection, so insert many links in one call. Two macros that are recorded by turns fill 4 KB after 121 keys. |

### Deleting
A delete succeeds even in a full heap. It renumbers no link, and leaves the objects that this one links to for a collection to drop. References to the deleted object fail with `:stale_ref` from then on.

You get back its relay cell, and the cells of its links and of those that led to it. If it's the object that you last added, and there's been no splice, collection or load since, all but one byte of its room is free at once. Any other object's room may wait for the next collection.

### References and copies
Use a `Ref` only with the heap that it came from, or one that comes from that by edits and collections, and **drop your references when you go back to a copy or load an image**. One from before a collection fails with `:stale_ref` in the packed heap, and an unrelated heap refuses it too, by a 64-bit hash. But two new heaps, two copies, two collections of one heap or two loads of one image can accept each other's references, and **may find the wrong object** by them:
- They share the references to the objects that they began with.
- They share those to later objects too, if the first object that each added (since it was made, loaded or packed) was the same when it was added. That's always so for a copy that's made after an `add`.

### Claiming that your own code never panics
Your own `claim never panics` can be proved around the edits, with no `except`. That includes an `add` with a list of links.

## How it's stored
An object is a header, its data and its links. The header is one byte for up to 7 links and 31 bytes of data (but not both at once), and otherwise five.

| A link of | Reaches, either way |
|-|-:|
| 1 byte | 118 bytes |
| 2 bytes | 2,047 |
| 3 bytes | 65,535 |

A splice that changes an object's size, or any of its links, is made in one of three ways.
- An object with no links is rewritten where it is, if it's the last one or it's being shortened.
- An object that has links is closed up where it is, if nothing's inserted. Its header and its links keep their widths, and a link keeps its relay cell even if its target comes within reach. This isn't done if the new cells wouldn't fit, or would take more than the last row for splices allows.
- Otherwise the object's contents are rewritten after all the others. It keeps its address, and one relay cell leads from there to the contents. Its links are rewritten to reach their targets, and give their own cells back.

The gap that a splice leaves is zeroed, and counts in `used()` until the next collection. In an image it reads as empty objects that nothing reaches. A deleted object leaves the same kind of gap. If it was the last, the gap is just one byte, which keeps the next object from getting its address, and so its references. An emptied link keeps its width until the next collection.

The orders that a collection tries are `current`, `depth_first`, `breadth_first` and `centered`, which puts each object in the middle of its children. In a tie the earliest of those wins, so collecting twice gives the same bytes as collecting once. Widening the links can outweigh the relay cells that it replaces, and then `bytes_saved` is negative. A heap with no relay cells never grows.

The exact formats are at the top of header.stet, link.stet, cells.stet and image.stet, in memory/.

## Speed and memory
These are the best times of one collection on one x86-64 core, from bench/main.stet.

| Shape | 4 KB heap | 64 KB heap |
|-|-:|-:|
| Layers of keys and macros | 40 µs | 0.8 ms |
| Objects linked at random | 80 µs | 1.3 ms |
| Built so that each pass widens just one link | 2.4 ms | 840 ms |

The worst case is quadratic in the number of links. The slowest collection that's been built has a longer chain of widenings than the last row, and isn't in bench/. It takes 4.5 ms at 4 KB and 1.4 s at 64 KB, and that isn't a limit.

A delete reads every link in the heap. With those shapes it takes 10 to 30 µs at 4 KB, and up to 0.5 ms at 64 KB. The slowest that we've built gives back half of 13,000 relay cells, in 4 ms.

Beyond its capacity, a heap keeps one bit for each byte, to mark where objects start. A collection isn't done in place. It allocates the new heap, an image of the old one to hash, and working tables of two bytes and a bit for each byte of the old one, about 40 for each reachable object and 16 for each link. Collecting a 4 KB keymap asks for about 75 KB in all, in a test build.

## What's proved
These hold for every heap that the package can make. The claims are in shortlinks.stet, and the next section says where they stop.

**Collecting**
- Just the objects that the root reaches are kept, each once and with the same data. The root and every link reach the same object as before, and `moved` finds it.
- The packed heap is the smallest layout that any of the four orders allows, and a tie goes to the earliest order. A collection fails only if none of them fits.
- A packed heap has no relay cells and the same capacity, and `bytes_saved` is the fall in `used()`.
- A reference from before a collection is refused in the packed heap, whatever edits and collections follow.
- `moved` gives the same object, or is refused. It's refused as stale just if the reference wasn't valid when the heap was collected, and otherwise as dropped just if the root didn't reach its object.

**Editing**
- `add`, `set_data`, `set_link` and `set_root` make the change that's asked for, with or without a relay cell, and every other object, link and reference stays as it was. No edit changes the capacity.
- An edit that's refused says why, and leaves the heap as it was.
- `set_link` fails with `:full` only if it needs a new relay cell and there's no room for one, so a link can always be emptied. `add` always has room if 5 bytes are free, plus the data's size, plus 3 for each link.
- `splice_data` and `splice_links` remove and insert just what's asked for. The object keeps the rest of its contents, and the root, every reference and every other link lead where they did.
- A refused splice gives the first of these that applies: a stale object, a range that's outside the object, a stale target, a full heap. A splice needs and takes no more room than the table of splices says. One that inserts something adds at most one relay cell.
- So a removal that puts no link's target out of reach succeeds in a full heap, and doesn't raise `used()`. Removing an object's last links is always such a one.
- `delete` refuses only a stale object. Afterward neither the root nor any link leads to the object, and every other object keeps its data, its references and its other links, with their numbers. The deleted object's references stay refused, whatever edits and collections follow.
- A delete never raises `used()` or `relay_count()`, and frees four bytes for each cell that it gives back. If the object was the last added, with no splice, collection or load since, it also frees at least its data size plus a byte for each of its links.
- No two objects overlap, and the root and every link are empty or lead to an object. Reading and editing refuse a reference to a place where no object starts.
- Editing or reading objects never allocates.

**Loading**
- If `load` accepts an image, all of the above holds for the loaded heap, and it saves as the same bytes.
- A link or a header reads back as it was written, and writing it changes no other byte.

No image can make `load` panic, and no input can make `moved`, an edit or a read of an object panic. A collection always ends, and can only panic if it's the 2^63rd in a row. But passing `new` or `load` a capacity outside 0 to 65,535 does panic, so use 65,535 for a 64 KB heap.

The proofs assume that memory doesn't run out, and that Stet's standard library does what it claims.

## What's only tested
Tests check the following, and no proof does.
- That a program which imports the package can be released. Its release proves the package's claims again, as far as it relies on them. test/release.sh releases this page's code and a program that makes every call. It also tries the calls apart, and releases a program that claims that its own edits never panic.
- That a saved heap loads back, with the same objects, order and bytes used.
- Which problem `load` reports in a bad image.
- That a spliced object keeps its place in the current order, so that a heap packs to the same bytes whether it was spliced or not.
- That an object holds at most one relay cell besides its links', however often it's spliced, and that a removed link gives its cell back.
- Which cells a delete gives back, and that the other objects keep their places in the current order.
- That each order arranges the objects as its name says, that collecting twice gives the same bytes as collecting once, and that a heap with no relay cells never grows.
- The exact bytes of the formats.
- Just when a nearly full heap refuses to add an object, how `used()` and `relay_count()` change with edits other than splices and deletes, and the size that `NoRoom` reports.
- That a reference from another heap, or from before a save and a load, is refused, apart from the cases above where it may find the wrong object.

Random edits, splices and deletes are compared with a plain list of objects, and packed heaps with a plain collector's, byte for byte, at capacities from 60 to 65,535 bytes. test/largest.stet packs six shapes of heap at the largest capacity, four more that are built by splices, and two by deletes.

To check all of this, run `stet prove --thorough` and then `stet test --thorough --scripts` in this folder.
