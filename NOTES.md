# Notes

## Open questions about the spec
- **What is it worth to keep rule 6 after an undo or a restore?** Today it can be broken across two
  branches of one heap: two new heaps, two copies, or two loads of one image. Copy a heap that has
  had an object added, add "XXXX", collect, go back to the copy and add "YYYY". The reference to
  "XXXX" now reads and overwrites "YYYY". Branches are only told apart by the first object that's
  added after the heap was made, loaded or packed. README.md tells callers to drop their references.
  The alternatives each cost something that callers have now:
  - A hash for each added object would catch that example. It takes eight bytes an object, and `add`
    would allocate. It wouldn't catch branches that add the same blank object and then fill it in.
  - A random mark on each heap, renewed by `load`, `collect` and an explicit copy, would catch them
    all. The package would need random numbers, and a heap would no longer be a plain value.
- **Should an image have a checksum?** It has none, so a damaged save can load with other macros and
  no warning. In a 4 KB keymap, two of every three single flipped bits do. A checksum would add a
  few bytes, and change the format. Until then, a caller has to keep its own.
- **Where does a relay cell go?** A packed heap has no gaps, so there's seldom room for a cell
  within a short link's reach. Cells are kept at the top of the heap instead, and are found by the
  address of their link. An edit then only fails when the heap is full.
- **What does a layout have to fit?** It's taken to be the heap's own capacity.
- **What if the smallest layout fits, but is larger than the heap was?** Widening a link that had a
  relay cell can push many others out of reach. The layout is still returned, since it has no relay
  cells, and the bytes saved are negative. If it doesn't fit, the relay cells stay until the caller
  cuts a link or loads the heap into a larger one.

## Rules that must always hold
1. After packing, every link reaches the same object as before, and that object holds the same data.
2. Packing keeps exactly the objects that the root reaches, and no relay cells remain.
3. The smallest of the tried layouts wins, and a tie is settled the same way every time.
4. A heap never outgrows its capacity. If no layout fits, or an edit is refused, my heap is as it
   was.
5. An edit changes only what I asked it to, however far away the link's new target is.
6. A reference from before a collection is refused, and never leads me to the wrong object.

## Other rules
- A heap has one root. With none, a collection drops everything.
- A link that's empty when it's added or packed takes one byte, so setting it often takes a relay
  cell.
- A link gives its relay cell back when it's emptied or set to a target within reach. One that has a
  cell can be set to any target, even in a full heap.
- `load` refuses an image with bytes after its end, such as the rest of a flash page.
