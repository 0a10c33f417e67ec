// Changes the size of an object, which keeps its address. close_up.stet has a cheaper way to just
// remove from one that has links.
//
// An object with no links is rewritten where it is, if it's the last one or it's being shortened.
// Otherwise its new contents go after all the others, and its stub's cell leads to them. What it
// leaves behind is zeroed, which is both its stub and a gap that an image can hold.
part of block

// What a splice does to an object's data or its links. `Cut {}` leaves them as they are.
pub data Cut { start: Size = 0, removed: Size = 0, inserted: Size = 0 }

fn Cut.end(self) -> Int { @start + @removed }

fn Cut.new_size(self, size: Size) -> Int { size - @removed + @inserted }

// The data and the targets are the ones to insert. Returns false if there's no room.
pub fn Block.splice<Target>(
  edit self,
  object: Address,
  data_cut: Cut,
  data: [u8],
  link_cut: Cut,
  targets: [Target],
  address_of: fn(Target) -> Address?,
) -> Bool {
  spec addresses = targets.map(address_of)
  spec before = old self
  spec old_data = before.data_of(object)
  spec old_links = before.links_of(object)
  spec new_data = old_data[..data_cut.start] + data + old_data[data_cut.end()..]
  spec new_links = old_links[..link_cut.start] + addresses + old_links[link_cut.end()..]
  spec most = usual_room(new_data.size, new_links.size)
  spec gain = unlinked_size(new_data.size) - unlinked_size(old_data.size)

  proved require @is_sound() and @has_object(object)
  proved require data_cut.end() <= old_data.size and data_cut.inserted == data.size
  proved require link_cut.end() <= old_links.size and link_cut.inserted == targets.size
  proved require every to in addresses { @is_target(to) }

  claim @is_sound() and @root == before.root and @starts == before.starts
  claim @bytes.size == before.bytes.size and @keeps_retired(before)
  claim result or identical(self, before)
  claim if result {
    @data_of(object) == new_data and @links_of(object) == new_links
  }

  claim every other: Address { other == object or @keeps(before, other) }

  claim if result { @used() <= before.used() + most } else { before.free() < most }
  claim @cell_count() <= before.cell_count() + 1
  claim if old_links.is_empty() and new_links.is_empty() {
    (if new_data.size < old_data.size { result and @used() <= before.used() })
      and (if new_data.size > old_data.size and result { @is_recording(object) })
      and if before.is_recording(object) {
        if result { @used() <= before.used() + gain } else { before.free() < gain }
      }
  }

  claim never panics

  proof @object_is_inside(object)
  parts = @parts(object)
  counts = Header {
    link_count: u16.of(link_cut.new_size(parts.link_count)) else return false,
    data_size: u16.of(data_cut.new_size(parts.links_start - parts.data_start)) else return false,
  }

  proof cut_leaves_two_runs(self, object, link_cut)
  later = @skip_links(parts.links_start, link_cut.end())
  old_end = @skip_links(later, parts.link_count - link_cut.end())
  is_last = old_end == @objects_end
  is_shortened = data_cut.inserted < data_cut.removed and link_cut.inserted == 0
  stays = parts.link_count == 0 and (is_last or is_shortened)
  needs_cell = not stays and parts.start == object

  start = if stays { parts.start } else { Address(@objects_end) }
  data_start = start + counts.size()
  links_start = data_start + counts.data_size
  prove every to in new_links { before.is_target(to) }
  prove every to in new_links {
    if to is some(address) { address < links_start and address != nowhere }
  }

  end = @lay_spliced_links(links_start, parts, link_cut, later, targets, address_of, :measure)
  if end + Int(needs_cell) * cell_size > @cells_start { return false }

  move_data(edit @bytes, parts, data_start, data_cut, data)
  header.store(edit @bytes, start, counts)
  prove @cells() == before.cells()
  proof if parts.link_count > 0 { object_links_are_kept(before, self, object) }
  proof if parts.link_count > 0 { cut_leaves_two_runs(self, object, link_cut) }
  _ = @lay_spliced_links(links_start, parts, link_cut, later, targets, address_of, :write)
  spec written = @bytes
  prove header_at(written, start) == counts and data_address(written, start) == data_start
  prove written[data_start..links_start] == new_data
  if is_last or not stays { @objects_end = end }

  @leave_gap(if stays { min(end, old_end) } else { parts.start }, old_end)
  prove @cells() == before.cells()
  spec cleared = @bytes
  @remove_cells(parts.start + 1, old_end)
  if needs_cell { @insert_cell(object) }
  if not stays { @set_cell(object, start) }
  prove @cells_start >= before.cells_start - if needs_cell { cell_size } else { 0 }
  prove @start_of(object) == start
  prove every i in 0..@objects_end { @bytes[i] == cleared[i] }
  prove every i in start..end { @bytes[i] == written[i] }
  proof object_was_written(written, self, object, new_links)
  prove @data_of(object) == new_data
  proof others_are_kept(before, self, object)
  true
}

// Puts an object's spliced data at an address, where it may overlap the old.
fn move_data(edit bytes: [u8], parts: Parts, to: Size, cut: Cut, data: [u8]) {
  spec before = old bytes
  spec end = to + cut.new_size(parts.links_start - parts.data_start)

  proved require parts.data_start + cut.end() <= parts.links_start <= bytes.size
  proved require cut.inserted == data.size and end <= bytes.size
  claim bytes[to..end]
    == before[parts.data_start..parts.data_start + cut.start]
      + data
      + before[parts.data_start + cut.end()..parts.links_start]
  claim every i in 0..bytes.size { to <= i < end or bytes[i] == before[i] }
  claim never panics

  from = parts.data_start
  rest = from + cut.end()
  new_rest = to + cut.start + cut.inserted

  // The order keeps either part from overwriting the other before that has moved.
  if to < from { bytes.copy_items(from, to, cut.start) }
  bytes.copy_items(rest, new_rest, parts.links_start - rest)
  if to > from { bytes.copy_items(from, to, cut.start) }
  bytes[to + cut.start..new_rest].copy_from(data)
}

// Lays out the links before the cut, the inserted ones, and then those from the later address on.
// Returns where they end.
fn Block.lay_spliced_links<Target>(
  edit self,
  first: Size,
  parts: Parts,
  cut: Cut,
  later: Size,
  targets: [Target],
  address_of: fn(Target) -> Address?,
  pass: Pass,
) -> Size {
  spec before = old self
  spec head = before.run_targets(parts.links_start, cut.start)
  spec inserted = targets.map(address_of)
  spec tail = before.run_targets(later, max(parts.link_count - cut.end(), 0))
  spec spliced = head + inserted + tail

  proved require @has_sorted_cells() and cut.end() <= parts.link_count
  proved require past_links(@bytes, parts.links_start, cut.start) <= later
  proved require past_links(@bytes, later, tail.size) <= @objects_end
  proved require parts.link_count == 0 or @objects_end <= first
  proved require @can_lay(first, spliced, pass) and lead_below(spliced, first)
  claim result == planned_end(first, spliced)
    and @has_laid(before, first, spliced, spliced.size, pass)
  claim never panics

  proof plans_add_up(first, head, inserted)
  proof plans_add_up(first, head + inserted, tail)
  prove lead_below(head, first) and lead_below(inserted, first) and lead_below(tail, first)
  head_end = @copy_links(first, parts.links_start, cut.start, pass)
  spec with_head = self
  inserted_end = @lay_links(head_end, targets, address_of, pass)
  spec with_inserted = self
  proof runs_were_joined(before, with_head, with_inserted, first, head, inserted, pass)
  prove @cells() == before.cells()
  proof link_run_is_kept(before, self, later, tail.size)
  prove @run_targets(later, tail.size) == tail
  end = @copy_links(inserted_end, later, parts.link_count - cut.end(), pass)
  proof runs_were_joined(before, with_inserted, self, first, head + inserted, tail, pass)
  end
}
