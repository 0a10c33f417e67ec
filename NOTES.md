# Notes

## Open questions about the spec
- **How much memory is rule 6 worth?** It can still be broken across two branches of one heap: two
  new heaps, two copies, or two loads of one image. They're equal values, so they accept each
  other's references to the objects that they began with. They refuse those to objects that were
  added since, unless the first one added since the heap was made, loaded or packed is the same in
  both. Then a reference from one can find the wrong object in the other. Closing that takes a hash
  for each object, which could be larger than the heap, so it's left open.
- **Where does a relay cell go?** A packed heap has no gaps, so there's seldom room for a cell
  within a short link's reach. Cells are kept at the top of the heap instead, and are found by the
  address of their link. An edit then only fails when the heap is full.
- **What does a layout have to fit?** It's taken to be the heap's own capacity.
- **What if the smallest layout fits, but is larger than the heap was?** Widening a link that had a
  relay cell can push many others out of reach. The layout is still returned, since it has no relay
  cells, and the bytes saved are negative.

## Rules that must always hold
1. After packing, every link reaches the same object as before, and that object holds the same data.
2. Packing keeps exactly the objects that the root reaches, and no relay cells remain.
3. The smallest of the tried layouts wins, and a tie is settled the same way every time.
4. A heap never outgrows its capacity. If no layout fits, or an edit is refused, my heap is as it
   was.
5. An edit changes only what I asked it to, however far away the link's new target is.
6. A reference from before a collection is refused, and never leads me to the wrong object.

## Other rules
- A heap has one root. With none, a collection drops everything.
- A link that's empty when it's added or packed takes one byte, so setting it often takes a relay
  cell.
- A link gives its relay cell back when it's emptied or set to a target within reach. One that has a
  cell can be set to any target, even in a full heap.
- `load` refuses an image with bytes after its end, such as the rest of a flash page.
