// The terms that the package's claims use, and two lemmas about them.
part of shortlinks

spec fn TinyHeap.is_target(self, target: Ref?) -> Bool {
  if target is some(object) { @has(object) }
}

spec fn TinyHeap.data_of(self, object: Ref) -> [u8] { @block.data_of(object.address) }

spec fn TinyHeap.links_of(self, object: Ref) -> [Ref?] {
  @block.links_of(object.address).map(target => target.map(address => @ref_to(address)))
}

spec fn TinyHeap.needs_new_cell(self, object: Ref, slot: Int, target: Ref?) -> Bool {
  at = block.link_address(@block.bytes, @block.start_of(object.address), slot)
  @block.needs_new_cell(at, target?.address)
}

spec fn TinyHeap.needed_at_most(self, before: TinyHeap, room: Int, was_made: Bool) -> Bool {
  @block.needed_at_most(before.block, room, was_made)
}

// Whether both heaps refuse the reference, or both find the same data and links by it.
spec fn TinyHeap.keeps(self, before: TinyHeap, object: Ref) -> Bool {
  @has(object) == before.has(object)
    and if @has(object) {
      @data_of(object) == before.data_of(object) and @links_of(object) == before.links_of(object)
    }
}

// The same, but for its links to the deleted object, which are empty.
spec fn TinyHeap.keeps_all_but_links_to(self, deleted: Ref, before: TinyHeap, object: Ref) -> Bool {
  @has(object) == before.has(object)
    and if @has(object) {
      @data_of(object) == before.data_of(object)
        and @links_of(object)
          == before.links_of(object).map(target => if target == deleted { none } else { target })
    }
}

// Whether this many items, from this one on, are all in a list of this size.
spec fn is_range(start: Int, count: Int, size: Int) -> Bool {
  start >= 0 and count >= 0 and start + count <= size
}

spec fn TinyHeap.is_recording(self, object: Ref) -> Bool {
  @has(object) and @block.is_recording(object.address)
}

spec fn TinyHeap.keeps_recording(self, before: TinyHeap) -> Bool {
  every object: Ref {
    if before.is_recording(object) { @is_recording(object) }
  }
}

// Whether the object's room is free as soon as it's deleted.
spec fn TinyHeap.is_last(self, object: Ref) -> Bool {
  @has(object) and @block.is_last(object.address)
}

spec fn TinyHeap.keeps_last(self, before: TinyHeap, object: Ref) -> Bool {
  if before.is_last(object) { @is_last(object) }
}

spec fn Packed.knows(self, object: Ref) -> Bool {
  object.stamp == @old_stamps.at(object.address) and is_marked(@old_starts, object.address)
}

spec fn Packed.new_ref(self, object: Ref?) -> Ref? {
  @moves.of(object?.address).map(address => Ref { address, stamp: @new_stamps.at(address) })
}

// Whether the object was kept if and only if the root reaches it, with its data and its links.
spec fn Packed.has_moved(self, before: TinyHeap, object: Ref) -> Bool {
  moved = @new_ref(object) else return not before.block.reaches(object.address)
  before.block.reaches(object.address)
    and @heap.has(moved)
    and @heap.data_of(moved) == before.data_of(object)
    and @heap.links_of(moved).size == before.links_of(object).size
    and every slot, target in before.links_of(object) {
      @heap.links_of(moved)[slot] == @new_ref(target)
        and (target is none or @new_ref(target) is not none)
    }
}

proof fn object_has_moved(packed: Packed, before: TinyHeap, object: Ref) {
  require pack.is_packed(packed.heap.block, before.block, packed.moves)
  require packed.new_stamps == packed.heap.stamps, before.has(object)
  claim packed.has_moved(before, object)
}

// An object's links give the same references if they lead to the same addresses, and no stamp
// changed.
proof fn linked_refs_are_kept(before: TinyHeap, after: TinyHeap, object: Ref) {
  require before.has(object), after.block.keeps(before.block, object.address)
  require every other: Address {
    if before.block.has_object(other) { after.ref_to(other) == before.ref_to(other) }
  }

  claim after.links_of(object) == before.links_of(object)
}
