// Lays out a run of links, one after another. Each is as narrow as its target allows, so none needs
// a relay cell.
//
// A link's width depends on its address, so a run's size is only known once it's been laid out. An
// edit that has no room mustn't change anything, so it lays the run out twice: first to measure it,
// and then to write it.
part of block

type Pass = measure | write

// Lays out links to these targets from this address, and returns where they end.
//
// The callers hold references or ids, and making a list of their addresses would allocate, which no
// edit may do. So `address_of` converts each one as it's needed.
inline fn Block.lay_links<Target>(
  edit self,
  first: Size,
  targets: [Target],
  address_of: fn(Target) -> Address?,
  pass: Pass,
) -> Size {
  spec before = old self
  spec addresses = targets.map(address_of)

  proved require @can_lay(first, addresses, pass)
  claim result == planned_end(first, addresses)
  claim @has_laid(before, first, addresses, addresses.size, pass)

  var at = first
  for slot, target in targets {
    invariant at == planned_address(first, addresses, slot)
    invariant @has_laid(before, first, addresses, slot, pass)

    spec earlier = self
    proof planned_addresses_rise(first, addresses, slot + 1, addresses.size)
    at = @lay_link(at, address_of(target), pass)
    proof link_was_laid(before, earlier, self, first, addresses, slot, pass)
  }

  at
}

// The same, for the targets of a run of links that's already among the objects.
inline fn Block.copy_links(edit self, first: Size, from: Size, count: Size, pass: Pass) -> Size {
  spec before = old self
  spec addresses = before.run_targets(from, count)

  proved require @can_lay(first, addresses, pass) and @has_sorted_cells()
  proved require past_links(@bytes, from, count) <= @objects_end and not addresses.has(nowhere)
  proved require count == 0 or @objects_end <= first
  claim result == planned_end(first, addresses)
  claim @has_laid(before, first, addresses, addresses.size, pass)
  claim never panics

  var at = first, source = from
  for slot in 0..count {
    invariant at == planned_address(first, addresses, slot)
    invariant @has_laid(before, first, addresses, slot, pass)
    invariant source == past_links(before.bytes, from, slot)

    spec earlier = self
    proof planned_addresses_rise(first, addresses, slot + 1, addresses.size)
    proof links_are_apart(before.bytes, from, slot + 1, count)
    prove @cells() == before.cells()
    proof link_target_is_kept(before, self, source)
    prove @leads_to(source) == addresses[slot]
    target = @target(source)
    source += link.width_of(@bytes[source])
    at = @lay_link(at, target, pass)
    proof link_was_laid(before, earlier, self, first, addresses, slot, pass)
  }

  at
}

// Returns where the link ends.
inline fn Block.lay_link(edit self, at: Size, target: Address?, pass: Pass) -> Size {
  spec end = at + planned_width(at, target)

  proved require end <= Size.max_items()
  proved require if pass is :write { end <= @cells_start and target != at }
  claim result == end and @has_laid_link(old self, at, target, pass)
  claim never panics

  value = link.between(at, target)
  width = value.narrowest_width()
  if pass is :write { link.store(edit @bytes, at, width, value) }
  at + width
}
