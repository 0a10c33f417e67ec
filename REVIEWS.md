# Reviews

## 2027-01-09, a second look after "Delete an object"
**One bug was found: a program that uses the package can't be released.** I found no wrong answer or panic in the heap itself.

### The bug
- **Input.** Run `stet new app tool`, and in it `stet add PATH/TO/THIS/FOLDER keyboard/shortlinks`, as the README says. Empty src/ and test/, save the README's example as src/main.stet, and run `stet release`.
- **The right answer** is a program in out/. SPEC.md asks for "a package that other programs import", and a release is how a Stet program ships. The example has no claim or `must` line of its own.
- **What it did.** It built nothing, and printed `release: FAILED: 8 claims aren't proved`. All eight are in the package: memory/lemmas.stet:11, 12, 51 and 57, memory/splice_proofs.stet:70, collector/graph.stet:38, collector/order_proofs.stet:30 and collector/layout_proofs.stet:97. `stet prove` fails there too.
- **How far it goes.** `--thorough` and `--fresh` fail the same way. One call of `add`, `load` or `collect` is enough, while a program that only calls `new` and `used` is released.
- **Why it's easy to miss.** In the importing program, `stet run`, `stet build` and `stet prove deps` all pass. In this folder, so do `stet prove --thorough`, `stet release` and `stet release demo/main.stet`. No claim was shown to be false, and I don't know whether the package or the toolchain (stet 20270105-b000e3838) is at fault.

### What I tried
None of the programs is committed.
- Every sequence of up to six steps from a fixed list of adds, splices, link and root changes, deletes, collections and reloads, on up to three objects, at capacities of 40, 130 and 400, and of up to seven steps at a capacity of 8. That's 135 million sequences. After each, the heap matched a model, refused dead references, loaded back into just its bytes used, and packed like one built with no splice or delete.
- 1.7 billion images: every one with up to five bytes of objects, from twelve telling byte values, and up to two cells and a root at small addresses. The 9,667 that loaded kept their contents through a save and a collection, as they did after each of seven kinds of edit.
- An editor for four layers of 60 keys, which collects and retries when the heap is full, and often saves and loads. In 600,000 edits at three capacities, no key changed by itself and no collection failed. A shorter run gave the same answers in a plain build and in a release made inside this package.
- Giving an edit the heap's own data, which the compiler refuses unless it's copied, and calling `moved` after editing the packed heap.
- A longer chain of widenings than the benchmark's. It took 4.5 ms at 4 KB and 1.4 s at 64 KB, where the README's slowest take 2.4 ms and 840 ms.

### For the owner to decide
The README or the notes allow each of these, but they could hurt a user. The five from the earlier review are still open.
1. **Collecting and retrying a refused edit can silently empty a key.** In 256 bytes, add "old", the root "r" with a link to it, 238 bytes of garbage, and "new". Setting the link to "new" fails with `:full`. Collect, and retry with `set_link(root, 0, packed.moved(new))`, using the moved root. It succeeds, and the link is empty: nothing reached "new", so `moved` gave `none`, which `set_link` accepts. The next collection drops "old" too. Likewise, collecting before `set_root` returns an empty heap with no error. Should `collect` take other objects to keep, or `moved` fail for one that was dropped?
2. **Recording key by key can waste nearly all of the heap.** In 4,096 bytes, one macro takes 4,091 keys. If another object is added and deleted after each key, the heap is full after 85. Two macros that are recorded by turns fill it after 121 keys in all. And of two 1,500-byte macros under a root, just after a collection, only the one that it put last can gain a byte. The other fails with `:full`, with 1,081 bytes free. Is that acceptable?
3. **A collection needs far more memory than the heap.** For the benchmark's 4 KB keymap it asked for 75 KB, and for its other 4 KB shapes 56 to 218 KB. Those are totals from a test build, so the peak is lower. If the keyboard itself is to collect in "a few kilobytes", it can't. Is it meant to?

## 2027-01-08, after "Delete an object"
**No bug was found.**

### What I tried
All of it went through a separate program that imports the package, and isn't committed.
- About 7,500 random sessions of edits, splices, deletes, collections and loads, at capacities from 0 to 65,535, with sizes at the edge of each header, each reach and a full heap. A separately written model checked each image, each bound on room, just which cells a delete gives back, and each packed heap, byte for byte.
- 1,300 of those had no deletes, and gave the same answers and images as the code from before that ticket.
- Images with up to three bytes changed. `load` accepted just those that a separately written reader did, and their sessions carried on. An image that was cut short at any byte was refused.
- Heaps at or near the size where no layout fits. `NoRoom` gave the right size and left the heap alone, and deletes then let it collect.
- The largest and smallest Ints as offsets, slots and counts, the largest object, an object at the last address, the ticket's cases 1, 4 and 7, the README's example, and its times for collecting.

### For the owner to decide
The README or the notes allow each of these, but they could hurt a user. The worst is first.
1. **A reference from another copy can read or delete the wrong object.** Add "r", and copy the heap. Add "mine" to one and "else" to the other. In the second, the reference to "mine" reads "else", and `delete` deletes "else", with no refusal. An editor that undoes by going back to a copy would meet this. The wrong object is also found across two new heaps, or two collections of one heap, that each first add the same object. Should those be refused?
2. **A damaged image usually loads.** In a packed keymap of 40 macros, 2,546 of the 3,424 one-bit flips loaded with no error. Should an image have a checksum?
3. **An object with links that takes over half the heap can't be resized, or have its links spliced.** In 4,096 bytes, take a lone root with 2,100 bytes of data and two links. Removing one link or one byte fails with `:full`, even just after a collection, with 1,989 bytes free. Should the last object be spliced where it is?
4. **Canceling an add doesn't give back quite all of its room.** In the ticket's case 5, the 37 "x" can't be added again once they're deleted, though 36 can. Each add and delete costs a byte until the next collection. And adding 100-byte objects A and B, and then deleting B and A, leaves 106 bytes used. Should undoing several adds free them all?
5. **Reading all of an object's links takes quadratic time,** since each `link` steps over those before it. The most that an object can have, 65,530, took 5.5 s. That's far beyond a keyboard's sizes. Is a call that lists them wanted?
