// Deletes an object. Nothing records which links lead to it, so every link in the block is read.
//
// What it leaves behind is zeroed, like a splice's gap. If it's the last object, all but its first
// byte is free at once. That byte keeps a later object from getting the same address, where the
// deleted one's references would find it.
part of block

pub fn Block.delete(edit self, object: Address) {
  for source in 0..@objects_end {
    if @has_object(Address(source)) { @empty_links_to(object, Address(source)) }
  }

  if @root == object { @root = none }
  @erase(object)
}

// Empties those of the source's links that lead to the object.
fn Block.empty_links_to(edit self, object: Address, source: Address) {
  parts = @parts(source)
  var at = parts.links_start
  for _ in 0..parts.link_count {
    if @target(at) == object { _ = @set_target(Address(at), none) }
    at += link.width_of(@bytes[at])
  }
}

// Removes an object that nothing leads to, with its own cell and those of its links.
fn Block.erase(edit self, object: Address) {
  parts = @parts(object)
  end = @skip_links(parts.links_start, parts.link_count)
  @remove_cells(object, Int(object) + 1)
  @remove_cells(parts.start, end)
  @bytes[parts.start..end].fill(0)
  unmark(edit @starts, object)
  if end == @objects_end { @objects_end = Int(parts.start) + 1 }
}
