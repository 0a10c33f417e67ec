// The terms and lemmas for proving what rewriting an object does.
part of block

// Whether contents that start here would overwrite no other object, and no link that's still
// needed.
spec fn Block.can_rewrite(self, site: Site, start: Address) -> Bool {
  @has_site(site)
    and (start == @objects_end
      or (start == site.parts.start
        and site.parts.link_count == 0
        and (site.end == @objects_end or site.cut.inserted < site.cut.removed)))
}

// Whether the object's old bytes are a gap, their cells are gone, and any stub leads to this start.
spec fn Block.has_left(self, before: Block, site: Site, start: Address, end: Int) -> Bool {
  has_moved = start != site.parts.start
  gap_start = if has_moved { Int(site.parts.start) } else { end }
  @has_sorted_cells()
    and @starts == before.starts
    and @root == before.root
    and @bytes.size == before.bytes.size
    and @objects_end
      == (if has_moved or site.end == before.objects_end { end } else { before.objects_end })
    and @cells_start
      >= before.cells_start
        - (if has_moved and site.parts.start == site.object { cell_size } else { 0 })
    and (every i in 0..@objects_end {
      @bytes[i] == if gap_start <= i < site.end { empty_header } else { before.bytes[i] }
    })
    and every at: Address {
      relayed_target(@cells(), at)
        == if has_moved and at == site.object {
          start
        } else if site.parts.start < at < site.end {
          none
        } else {
          relayed_target(before.cells(), at)
        }
    }
}

// Whether each of these targets is empty, or is a usable address below this one.
spec fn lead_below(targets: [Address?], limit: Int) -> Bool {
  every target in targets {
    if target is some(address) { address < limit and address != nowhere }
  }
}

// No link of the new contents can lead to its own address, since every object's is below them all.
proof fn targets_lead_below(
  block: Block,
  site: Site,
  start: Address,
  links: [Address?],
  first: Int,
) {
  require block.can_rewrite(site, start), first > start
  require every target in links { block.is_target(target) }
  require links.is_empty() or start == block.objects_end or site.end == block.objects_end
  claim lead_below(links, first)
}

// Links stay where they are, and lead to the same places, if their bytes and the cells do.
proof fn link_run_is_kept(before: Block, after: Block, first: Int, count: Int) {
  spec end = past_links(before.bytes, first, count)

  require first >= 0, count >= 0, end <= before.bytes.size, after.bytes.size == before.bytes.size
  require after.cells() == before.cells(),
    every i in first..end { after.bytes[i] == before.bytes[i] }
  decreases count

  claim every slot in 0..=count {
    past_links(after.bytes, first, slot) == past_links(before.bytes, first, slot) <= end
  }

  claim every slot in 0..count {
    at = past_links(before.bytes, first, slot)
    after.leads_to(at) == before.leads_to(at) and at + width_at(after.bytes, at) <= end
  }

  if count > 0 { link_run_is_kept(before, after, first, count - 1) }
}

// An object that has links is only rewritten after the others, so they can still be read.
proof fn old_links_are_kept(before: Block, after: Block, site: Site) {
  spec (first, count) = (site.parts.links_start, site.cut.within(:links).start)

  require before.has_site(site),
    after.has_same_frame(before),
    after.cells_start == before.cells_start
  require every i in before.cells_start..before.bytes.size { after.bytes[i] == before.bytes[i] }
  require site.parts.link_count == 0
    or every i in 0..before.objects_end { after.bytes[i] == before.bytes[i] }

  claim after.cells() == before.cells()
  claim past_links(after.bytes, first, count) == past_links(before.bytes, first, count)
  claim past_links(after.bytes, site.later, site.later_count) == site.end
  claim after.run_targets(first, count) == before.run_targets(first, count)
  claim after.run_targets(site.later, site.later_count)
    == before.run_targets(site.later, site.later_count)

  site_is_inside(before, site)
  prove after.cells() == before.cells()
  link_run_is_kept(before, after, first, count)
  link_run_is_kept(before, after, site.later, site.later_count)
}

proof fn object_was_written(written: [u8], block: Block, object: Address, targets: [Address?]) {
  spec start = block.start_of(object)
  spec first = link_address(written, start, 0)
  spec end = planned_address(first, targets, targets.size)

  require end <= written.size, block.bytes.size == written.size
  require header_at(written, start).link_count == targets.size
  require has_planned_links(written, first, targets, targets.size)
  require every i in start..end { block.bytes[i] == written[i] }

  claim block.end_of(object) == end and block.links_of(object) == targets
  claim block.data_of(object) == written[data_address(written, start)..first]

  planned_links_are_kept(written, block.bytes, first, targets, targets.size)
  run_reads_back(block, first, targets)
}

proof fn object_was_rewritten(
  before: Block,
  written: Block,
  after: Block,
  site: Site,
  start: Address,
  data: [u8],
  links: [Address?],
) {
  spec first = link_address(written.bytes, start, 0)
  spec end = planned_end(first, links)

  require before.can_rewrite(site, start), written.changes_only(before, start, end, :write)
  require start == before.objects_end or site.end == before.objects_end or end <= site.end
  require header_at(written.bytes, start).link_count == links.size
  require written.bytes[data_address(written.bytes, start)..first] == data
  require has_planned_links(written.bytes, first, links, links.size)
  require every target in links { before.is_target(target) }
  require after.has_left(written, site, start, end)

  claim after.start_of(site.object) == start and after.was_spliced(before, site.object, data, links)

  site_is_inside(before, site)
  prove written.cells() == before.cells()
  prove after.start_of(site.object) == start
  prove every i in start..end { after.bytes[i] == written.bytes[i] }
  object_was_written(written.bytes, after, site.object, links)
  others_are_kept(before, after, site.object)
}
