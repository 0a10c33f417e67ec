# Reviews

## 2027-01-08, after "Delete an object"
**No bug was found.**

### What I tried
All of it went through a separate program that imports the package, and isn't committed.
- About 7,500 random sessions of edits, splices, deletes, collections and loads, at capacities from 0 to 65,535, with sizes at the edge of each header, each reach and a full heap. A separately written model checked each image, each bound on room, just which cells a delete gives back, and each packed heap, byte for byte.
- 1,300 of those had no deletes, and gave the same answers and images as the code from before that ticket.
- Images with up to three bytes changed. `load` accepted just those that a separately written reader did, and their sessions carried on. An image that was cut short at any byte was refused.
- Heaps at or near the size where no layout fits. `NoRoom` gave the right size and left the heap alone, and deletes then let it collect.
- The largest and smallest Ints as offsets, slots and counts, the largest object, an object at the last address, the ticket's cases 1, 4 and 7, the README's example, and its times for collecting.

### For the owner to decide
The README or the notes allow each of these, but they could hurt a user. The worst is first.
1. **A reference from another copy can read or delete the wrong object.** Add "r", and copy the heap. Add "mine" to one and "else" to the other. In the second, the reference to "mine" reads "else", and `delete` deletes "else", with no refusal. An editor that undoes by going back to a copy would meet this. The wrong object is also found across two new heaps, or two collections of one heap, that each first add the same object. Should those be refused?
2. **A damaged image usually loads.** In a packed keymap of 40 macros, 2,546 of the 3,424 one-bit flips loaded with no error. Should an image have a checksum?
3. **An object with links that takes over half the heap can't be resized, or have its links spliced.** In 4,096 bytes, take a lone root with 2,100 bytes of data and two links. Removing one link or one byte fails with `:full`, even just after a collection, with 1,989 bytes free. Should the last object be spliced where it is?
4. **Canceling an add doesn't give back quite all of its room.** In the ticket's case 5, the 37 "x" can't be added again once they're deleted, though 36 can. Each add and delete costs a byte until the next collection. And adding 100-byte objects A and B, and then deleting B and A, leaves 106 bytes used. Should undoing several adds free them all?
5. **Reading all of an object's links takes quadratic time,** since each `link` steps over those before it. The most that an object can have, 65,530, took 5.5 s. That's far beyond a keyboard's sizes. Is a call that lists them wanted?
