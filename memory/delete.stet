// Deletes an object. Nothing records which links lead to it, so every link in the block is read.
//
// What it leaves behind is zeroed, like a splice's gap. If it's the last object, all but its first
// byte is free at once. That byte keeps a later object from getting the same address, where the
// deleted one's references would find it.
part of block

pub fn Block.delete(edit self, object: Address) {
  spec before = old self

  proved require @is_sound() and @has_object(object)
  claim @is_sound() and @bytes.size == before.bytes.size and not @has_object(object)
  claim @is_retired(object) and @keeps_retired(before)
  claim @root == if before.root == object { none } else { before.root }
  claim every other: Address {
    if other != object {
      @has_object(other) == before.has_object(other)
        and if @has_object(other) {
          @keeps_body(before, other) and @links_of(other) == emptied(before.links_of(other), object)
        }
    }
  }

  claim @cells_start >= before.cells_start
  claim @objects_end
    == if before.is_last(object) { before.start_of(object) + 1 } else { before.objects_end }
  claim never panics
  claim terminates

  for source in 0..@objects_end {
    invariant @is_sound() and @has_same_frame(before) and @cells_start >= before.cells_start
    invariant every other: Address {
      if before.has_object(other) {
        @keeps_body(before, other)
          and @links_of(other)
            == if other < source {
              emptied(before.links_of(other), object)
            } else {
              before.links_of(other)
            }
      }
    }

    if @has_object(Address(source)) { @empty_links_to(object, Address(source)) }
  }

  if @root == object { @root = none }
  @erase(object)
}

// Empties those of the source's links that lead to the object.
fn Block.empty_links_to(edit self, object: Address, source: Address) {
  spec before = old self
  spec old_links = before.links_of(source)

  proved require @is_sound() and @has_object(source)
  claim @is_sound() and @has_same_frame(before) and @cells_start >= before.cells_start
  claim @keeps_body(before, source) and @links_of(source) == emptied(old_links, object)
  claim every other: Address { other == source or @keeps(before, other) }
  claim never panics
  claim terminates

  parts = @parts(source)
  var at = parts.links_start
  for slot in 0..parts.link_count {
    invariant @is_sound() and @has_same_frame(before) and @cells_start >= before.cells_start
    invariant @keeps_body(before, source) and at == link_address(@bytes, parts.start, slot)
    invariant @links_of(source).size == old_links.size and every n, target in old_links {
      @links_of(source)[n] == if n < slot and target == object { none } else { target }
    }

    invariant every other: Address { other == source or @keeps(before, other) }

    spec earlier = self
    proof links_are_inside(@bytes, parts.start)
    prove @leads_to(at) == @links_of(source)[slot] and @is_target(@leads_to(at))
    if @target(at) == object {
      _ = @set_target(Address(at), none)
      proof link_was_set(earlier, self, source, slot)
    }

    at += link.width_of(@bytes[at])
  }
}

// Removes an object that nothing leads to, with its own cell and those of its links.
fn Block.erase(edit self, object: Address) {
  spec before = old self

  proved require @is_sound() and @has_object(object) and not @has_link_to(object)
  claim @is_sound() and @root == before.root and @bytes.size == before.bytes.size
  claim not @has_object(object)
    and every other: Address { other == object or @keeps(before, other) }
  claim @cells_start >= before.cells_start
  claim @objects_end
    == if before.is_last(object) { before.start_of(object) + 1 } else { before.objects_end }
  claim never panics
  claim terminates

  proof @object_is_inside(object)
  parts = @parts(object)
  end = @skip_links(parts.links_start, parts.link_count)
  @remove_cells(object, Int(object) + 1)
  @remove_cells(parts.start, end)
  spec without_cells = self
  @leave_gap(parts.start, end)
  prove @cells() == without_cells.cells()
  unmark(edit @starts, object)
  if end == @objects_end { @objects_end = Int(parts.start) + 1 }
  proof object_was_erased(before, self, object)
}
