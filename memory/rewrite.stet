// Splices an object by writing its contents afresh, with the narrowest header and links.
//
// The contents of an object that has no links can stay where they are. Otherwise they go after all
// the others, and its stub's cell leads to them. What they leave behind is zeroed, which makes both
// the stub and a gap.
part of block

// Returns false if there's no room.
fn Block.rewrite_data(edit self, site: Site, start: Address, data: [u8]) -> Bool {
  spec before = old self
  spec new_data = site.cut.apply(before.data_of(site.object), data)
  spec links = before.links_of(site.object)
  spec is_last = start == before.objects_end or site.end == before.objects_end
  spec gain = if is_last { start + unlinked_size(new_data.size) - site.end } else { 0 }

  proved require @can_rewrite(site, start)
    and site.cut.field is :data
    and site.cut.inserted == data.size
  claim @spliced_if_it_fit(before, site.object, new_data, links, result)
  claim @cell_count() <= before.cell_count() + Int(start != site.parts.start)
  claim if result and links.is_empty() and is_last { @is_recording(site.object) }
  claim if start == site.parts.start { @needed_at_most(before, gain, result) }

  claim never panics

  proof site_is_inside(self, site)
  counts = site.new_header() else return false
  data_start = start + counts.size()
  links_start = data_start + counts.data_size
  prove every target in links { @is_target(target) }
  proof targets_lead_below(self, site, start, links, links_start)
  end = @copy_links(links_start, site.later, site.later_count, :measure)
  if not @has_room(site, start, end) { return false }

  move_data(edit @bytes, site.parts, data_start, site.cut, data)
  header.store(edit @bytes, start, counts)
  proof old_links_are_kept(before, self, site)
  _ = @copy_links(links_start, site.later, site.later_count, :write)
  spec written = self
  prove header_at(@bytes, start) == counts and data_address(@bytes, start) == data_start
  prove @bytes[data_start..links_start] == new_data
  @leave_old_contents(site, start, end)
  proof object_was_rewritten(before, written, self, site, start, new_data, links)
  true
}

// Returns false if there's no room.
fn Block.rewrite_links<Target>(
  edit self,
  site: Site,
  start: Address,
  targets: [Target],
  address_of: fn(Target) -> Address?,
) -> Bool {
  spec before = old self
  spec data = before.data_of(site.object)
  spec inserted = targets.map(address_of)
  spec new_links = site.cut.apply(before.links_of(site.object), inserted)

  proved require @can_rewrite(site, start)
    and site.cut.field is :links
    and site.cut.inserted == targets.size
  proved require every target in inserted { @is_target(target) }
  claim @spliced_if_it_fit(before, site.object, data, new_links, result)
  claim @cell_count() <= before.cell_count() + Int(start != site.parts.start)
  claim never panics

  proof site_is_inside(self, site)
  counts = site.new_header() else return false
  data_start = start + counts.size()
  links_start = data_start + counts.data_size
  prove every target in new_links { @is_target(target) }
  proof targets_lead_below(self, site, start, new_links, links_start)
  end = @lay_spliced_links(links_start, site, targets, address_of, :measure)
  if not @has_room(site, start, end) { return false }

  @bytes.copy_items(site.parts.data_start, data_start, counts.data_size)
  header.store(edit @bytes, start, counts)
  proof old_links_are_kept(before, self, site)
  _ = @lay_spliced_links(links_start, site, targets, address_of, :write)
  spec written = self
  prove header_at(@bytes, start) == counts and data_address(@bytes, start) == data_start
  prove @bytes[data_start..links_start] == data
  @leave_old_contents(site, start, end)
  proof object_was_rewritten(before, written, self, site, start, data, new_links)
  true
}

// Whether contents that start here make the object a stub. One that has moved before has its cell.
fn Site.needs_stub(self, start: Address) -> Bool {
  start != @parts.start and @parts.start == @object
}

fn Block.has_room(self, site: Site, start: Address, end: Size) -> Bool {
  end + Int(site.needs_stub(start)) * cell_size <= @cells_start
}

// Makes the contents that have just been written the object's, and gives back its old links' cells.
inline fn Block.leave_old_contents(edit self, site: Site, start: Address, end: Size) {
  spec before = old self

  proved require @has_sorted_cells() and @has_room(site, start, end) and start < end
  proved require site.object <= site.parts.start < site.end <= @objects_end
  proved require start == site.parts.start or start == @objects_end
  proved require @start_of(site.object) == site.parts.start
  claim @has_left(before, site, start, end)
  claim never panics

  has_moved = start != site.parts.start
  if has_moved or site.end == @objects_end { @objects_end = end }
  @leave_gap(if has_moved { site.parts.start } else { min(end, site.end) }, site.end)
  @remove_cells(site.parts.start + 1, site.end)
  if site.needs_stub(start) { @insert_cell(site.object) }
  if has_moved { @set_cell(site.object, start) }
}

// Puts an object's spliced data at an address, where it may overlap the old.
fn move_data(edit bytes: [u8], parts: Parts, to: Size, cut: Cut, data: [u8]) {
  spec before = old bytes
  spec end = to + cut.new_size(parts.links_start - parts.data_start)

  proved require parts.data_start + cut.end() <= parts.links_start <= bytes.size
  proved require cut.inserted == data.size and end <= bytes.size
  claim bytes[to..end]
    == before[parts.data_start..parts.data_start + cut.start]
      + data
      + before[parts.data_start + cut.end()..parts.links_start]
  claim every i in 0..bytes.size { to <= i < end or bytes[i] == before[i] }
  claim never panics

  from = parts.data_start
  rest = from + cut.end()
  new_rest = to + cut.start + cut.inserted

  // The order keeps either part from overwriting the other before that has moved.
  if to < from { bytes.copy_items(from, to, cut.start) }
  bytes.copy_items(rest, new_rest, parts.links_start - rest)
  if to > from { bytes.copy_items(from, to, cut.start) }
  bytes[to + cut.start..new_rest].copy_from(data)
}

// Lays out the links before the cut, the inserted ones, and then those after it. Returns where
// they end.
fn Block.lay_spliced_links<Target>(
  edit self,
  first: Size,
  site: Site,
  targets: [Target],
  address_of: fn(Target) -> Address?,
  pass: Pass,
) -> Size {
  spec before = old self
  spec head = before.run_targets(site.parts.links_start, site.cut.start)
  spec inserted = targets.map(address_of)
  spec tail = before.run_targets(site.later, site.later_count)
  spec spliced = head + inserted + tail

  proved require @has_sorted_cells() and site.cut.start + site.later_count <= site.parts.link_count
  proved require past_links(@bytes, site.parts.links_start, site.cut.start) <= site.later
  proved require past_links(@bytes, site.later, tail.size) <= @objects_end
  proved require site.parts.link_count == 0 or @objects_end <= first
  proved require @can_lay(first, spliced, pass) and lead_below(spliced, first)
  claim result == planned_end(first, spliced)
    and @has_laid(before, first, spliced, spliced.size, pass)
  claim never panics

  proof plans_add_up(first, head, inserted)
  proof plans_add_up(first, head + inserted, tail)
  head_end = @copy_links(first, site.parts.links_start, site.cut.start, pass)
  spec with_head = self
  inserted_end = @lay_links(head_end, targets, address_of, pass)
  spec with_inserted = self
  proof runs_were_joined(before, with_head, with_inserted, first, head, inserted, pass)
  proof link_run_is_kept(before, self, site.later, tail.size)
  prove @run_targets(site.later, tail.size) == tail
  end = @copy_links(inserted_end, site.later, site.later_count, pass)
  proof runs_were_joined(before, with_inserted, self, first, head + inserted, tail, pass)
  end
}
