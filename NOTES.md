# Notes

## Open questions about the spec
None.

## Rules that must always hold
1. After packing, every link reaches the same object as before, and that object holds the same data.
2. Packing keeps exactly the objects that the root reaches, and no relay cells remain.
3. The smallest of the tried layouts wins, and a tie is settled the same way every time.
4. A heap never outgrows its capacity. If no layout fits, or an edit is refused, my heap is as it
   was.
5. An edit changes only what I asked it to, however far away the link's new target is. Splices and
   deletes are edits.
6. A reference is for its own heap, and those that come from it by edits and collections. There, one
   from before a collection is refused, and none leads me to the wrong object. README.md gives the
   limit for copies and loads, and splices and deletes don't make it worse.
7. An object stays the same object, whatever its size. After any splices, the root, my references
   and every link that I didn't remove lead where they did.
8. Every promise about packing holds for a spliced heap. Two heaps with the same root and the same
   objects in the same order pack to the same bytes, spliced or not.
9. After a delete, neither the root nor any link leads to the deleted object, even in an object that
   the root doesn't reach. Every other object keeps its data, its other links, their numbers and its
   place in the current order.
10. A heap saves, loads and packs after a delete as it does after any other edit.
11. A program that imports the package as README.md says can be released, whichever calls it makes,
    with no edit to its copy of the package and without trusting it.
12. Moving a reference gives me the same object, or is refused. It never gives none.
13. Removing from an object never needs room for a copy of it, and every link that I keep leads where
    it did.

## Other rules
- A heap has one root. With none, a collection drops everything.
- A link that's empty when it's added, packed or copied by a splice takes one byte, so setting it
  often takes a relay cell.
- Relay cells are kept at the top of the heap, so an edit only fails for room when the heap is full.
- A link gives its relay cell back when it's emptied, removed or set to a target within reach. One
  that has a cell can be set to any target, even in a full heap.
- A layout that fits the heap's own capacity is returned, even if it's larger than the heap was. If
  none fits, the relay cells stay until the caller cuts a link or loads the heap into a larger one.
- A splice is refused for the first of these: a stale object, a start or number that's negative or
  runs past the end, a stale target, a full heap.
- A splice raises the bytes used by at most 9, plus the object's new data size, plus 3 for each link
  that it then has. It's refused as full only if less than that is free.
- These succeed even in a full heap, and never raise the bytes used: a splice that removes and
  inserts nothing, a data splice that keeps the size, and one that shortens an object with no links.
- A splice that inserts nothing is refused as full only if less than four bytes are free for each
  link whose target it puts out of reach. The cells that it would give back don't count as free.
- A link that a removal moves keeps its relay cell, even if its target comes within reach.
- If the object that was last added or lengthened has no links, and there's been no other splice,
  collection or load since, lengthening it needs and takes only the bytes that it gains, header
  included.
- Besides cells for its own links, an object holds at most one relay cell, which the count includes.
- A collection keeps nothing of a spliced object's old contents, and in the current order the object
  keeps its place.
- A spliced heap saves and loads with the same objects, order and bytes used. A heap that's never
  spliced has the same image as it had before there were splices.
- A delete is only refused for a stale object, so it succeeds in a full heap. It never collects, and
  doesn't delete the objects that this one links to.
- A reference to a deleted object is stale for good, whatever is added later. That follows from rule
  6, and it's why a deleted object keeps one byte until the next collection.
- A delete gives back the object's relay cell, and the cells of its links and of the links that led
  to it. Each lowers the bytes used by four, and nothing raises them.
- If I delete the object that I last added, with no splice, collection or load since, the bytes used
  also fall by at least its data size plus one for each of its links. Any other object's room may
  wait for the next collection.
- An image has no checksum. That's for whatever stores it.
- `load` refuses an image with bytes after its end, such as the rest of a flash page.
