// The terms and lemmas for proving what a delete does.
part of block

// These links, once those that lead to the object are emptied.
pub spec fn emptied(links: [Address?], object: Address) -> [Address?] {
  links.map(target => if target == object { none } else { target })
}

// Whether the root or any object's link leads to this one.
spec fn Block.has_link_to(self, object: Address) -> Bool {
  @root == object or any source: Address { @has_object(source) and @links_of(source).has(object) }
}

proof fn object_was_erased(before: Block, after: Block, object: Address) {
  spec (start, end) = (before.start_of(object), before.end_of(object))

  require before.is_sound(), before.has_object(object), not before.has_link_to(object)
  require after.root == before.root, after.starts.size == before.starts.size
  require after.bytes.size == before.bytes.size, after.has_sorted_cells()
  require after.objects_end == if before.is_last(object) { start + 1 } else { before.objects_end }
  require every other: Address {
    after.has_object(other) == (other != object and before.has_object(other))
  }

  require every at: Address {
    relayed_target(after.cells(), at)
      == if at == object or start <= at < end { none } else { relayed_target(before.cells(), at) }
  }

  require every i in 0..before.objects_end { start <= i < end or after.bytes[i] == before.bytes[i] }

  claim after.is_sound() and every other: Address { other == object or after.keeps(before, other) }

  prove every other: Address {
    if other != object and before.has_object(other) {
      after.keeps(before, other) and after.is_in_place(other)
    }
  } by {
    prove not before.covers(object, other) and not before.covers(object, before.start_of(other))
    object_is_kept(before, after, other)
  }

  prove after.is_well_formed()
}
