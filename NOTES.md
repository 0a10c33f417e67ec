# Notes

## Open questions about the spec
None.

## Rules that must always hold
1. Packing keeps exactly the objects that the root reaches. Each holds the same data, every link
   reaches the same object as before, and no relay cells remain.
2. The smallest of the tried layouts wins, and a tie is settled the same way every time. So two heaps
   with the same root and the same objects in the same order pack to the same bytes, whatever edits
   made them.
3. A heap never outgrows its capacity. If no layout fits, or an edit is refused, my heap is as it
   was.
4. An edit changes only what I asked it to, and splices and deletes are edits. Every object that I
   didn't delete stays the same object, whatever its size, and keeps its place in the current order.
   The root, my references and every link that I left alone lead where they did, however far away
   that is. The one exception is a delete, which empties the root and every link that led to its
   object, even in an object that the root doesn't reach, and renumbers none. Removing from an object
   never needs room for a copy of it.
5. After any edits, a heap saves and loads with the same objects, order and bytes used.
6. A reference is for its own heap, and those that come from it by edits and collections. There, one
   to a deleted object or from before a collection is refused, and none leads me to the wrong object.
   Moving one gives me the same object, or is refused. README.md gives the limit for copies and loads.
7. A program that imports the package as README.md says can be released, whichever calls it makes,
   with no edit to its copy of the package and without trusting it.

## Other rules
- If a heap has no root, a collection drops everything.
- A link that's empty when it's added, packed or rewritten by a splice takes one byte, so setting it
  often takes a relay cell.
- A link gives its relay cell back when it's emptied or set to a target within reach.
- Objects and relay cells share all the free room, so none of it is kept for just one of them.
- `load` refuses an image with bytes after its end, such as the rest of a flash page.
