// Removes some of an object's data or links, and closes it up where it is.
//
// What follows the removed bytes moves back, with its relay cells, and leaves a zeroed gap at the
// end. The header and the links keep their widths, so nothing else moves. A link that then can't
// reach its target takes a relay cell.
part of block

// One of the cuts is `Cut {}`, and neither inserts anything. Returns false, and changes nothing, if
// the new cells would take more than is free, or more than a copy of the object could.
pub fn Block.close_up(edit self, object: Address, data_cut: Cut, link_cut: Cut) -> Bool {
  spec before = old self
  spec old_data = before.data_of(object)
  spec old_links = before.links_of(object)
  spec new_data = old_data[..data_cut.start] + old_data[data_cut.end()..]
  spec new_links = old_links[..link_cut.start] + old_links[link_cut.end()..]
  spec removed = data_cut.removed + before.size_of_links(object, link_cut.start, link_cut.removed)
  spec room = cell_size * before.pushed_out(object, link_cut.end(), removed)

  proved require @is_sound() and @has_object(object)
  proved require data_cut.end() <= old_data.size and link_cut.end() <= old_links.size
  proved require data_cut.end() == 0 or link_cut.end() == 0

  claim @is_sound() and @root == before.root and @starts == before.starts
  claim @bytes.size == before.bytes.size and @keeps_retired(before)
  claim result == (room <= min(before.free(), usual_room(new_data.size, new_links.size)))
  claim result or identical(self, before)
  claim if result {
    @data_of(object) == new_data and @links_of(object) == new_links
  }

  claim every other: Address { other == object or @keeps(before, other) }
  claim @objects_end <= before.objects_end and @cells_start >= before.cells_start - room
  claim never panics

  proof @object_is_inside(object)
  parts = @parts(object)
  counts = Header {
    link_count: u16(parts.link_count - link_cut.removed),
    data_size: u16(parts.links_start - parts.data_start - data_cut.removed),
  }

  proof links_add_up(@bytes, parts.links_start, link_cut.start, link_cut.removed)
  proof links_add_up(@bytes, parts.links_start, link_cut.end(), parts.link_count - link_cut.end())
  later_count = parts.link_count - link_cut.end()
  earlier_end = @skip_links(parts.links_start, link_cut.start)
  later = @skip_links(earlier_end, link_cut.removed)
  end = @skip_links(later, later_count)
  from = if data_cut.removed > 0 { parts.data_start + data_cut.start } else { earlier_end }
  gap = data_cut.removed + later - earlier_end

  // A copy never takes more than this, with its header and its stub's cell.
  most = 9 + Int(counts.data_size) + 3 * Int(counts.link_count)
  if cell_size * @count_new_cells(later, later_count, gap) > min(@free(), most) { return false }

  prove parts.data_start <= from and from + gap <= later <= end and end == @end_of(object)
  prove every n in 0..later_count {
    @leads_to(past_links(@bytes, later, n)) == old_links[link_cut.end() + n]
  } by {
    links_add_up(@bytes, parts.links_start, link_cut.end(), n)
  }

  header.overwrite(edit @bytes, parts.start, counts)
  prove @cells() == before.cells()
  @take_out(from, gap, end)
  spec shifted = self
  proof links_were_shifted(before, shifted, later, later_count, gap)
  prove every n in 0..later_count {
    at = past_links(@bytes, later - gap, n)
    if @led_to(at, gap) is some(target) { target != nowhere and target != at }
  } by {
    links_are_apart(before.bytes, later, n + 1, later_count)
    prove before.is_target(old_links[link_cut.end() + n])
  }

  @aim_links(later - gap, later_count, gap)
  spec aimed = self
  proof aiming_moves_no_link(shifted, aimed, later - gap, later_count, gap)
  if end == @objects_end { @objects_end = end - gap }

  prove @cells() == aimed.cells() and @bytes == aimed.bytes
  prove every at in 0..before.objects_end { parts.start <= at < end or @agrees_at(before, at) }

  prove @start_of(object) == parts.start
  prove header_at(@bytes, parts.start) == counts
    and data_address(@bytes, parts.start) == parts.data_start
  prove @data_of(object) == new_data
  proof links_were_shifted(before, self, parts.links_start, link_cut.start, data_cut.removed)
  prove every n in 0..later_count {
    @leads_to(past_links(@bytes, later - gap, n)) == old_links[link_cut.end() + n]
  }

  proof links_were_joined(before, self, object, link_cut, gap)
  proof others_are_kept(before, self, object)
  true
}

// Returns how many of these links would need a relay cell if they moved back by the gap.
fn Block.count_new_cells(self, first: Size, count: Size, gap: Size) -> Size {
  proved require past_links(@bytes, first, count) <= @bytes.size
  claim result == count_pushed_out(@bytes, first, count, gap)
  claim never panics

  var at = first, cells = 0
  for slot in 0..count {
    invariant at == past_links(@bytes, first, slot)

    proof links_are_apart(@bytes, first, slot + 1, count)
    width = link.width_of(@bytes[at])
    if link.load(@bytes, at) is :direct(distance) and link.width_for(distance + gap) > width {
      cells += 1
    }

    at += width
  }

  cells
}

// Drops a run of bytes and their cells, and moves those after it back, as far as this end.
fn Block.take_out(edit self, from: Size, gap: Size, end: Size) {
  spec before = old self

  proved require @has_sorted_cells() and from + gap <= end <= @objects_end
  claim @has_sorted_cells() and @has_same_frame(before) and @cells_start >= before.cells_start
  claim every at in 0..@objects_end { from <= at < end or @bytes[at] == before.bytes[at] }
  claim every at in from..end - gap { @bytes[at] == before.bytes[at + gap] }
  claim has_moved_cells(@cells(), before.cells(), from, gap, end)
  claim never panics

  @remove_cells(from, from + gap)
  @move_cells(from, gap, end)
  @bytes.copy_items(from + gap, from, end - from - gap)
  @leave_gap(end - gap, end)
}

// Points these links, which have just moved back by the gap, to where they led before.
fn Block.aim_links(edit self, first: Size, count: Size, gap: Size) {
  spec before = old self
  spec end = past_links(before.bytes, first, count)
  spec room = cell_size * count_pushed_out(before.bytes, first, count, gap)

  proved require @has_sorted_cells() and end <= @objects_end and room <= @free()
  proved require every slot in 0..count {
    at = past_links(@bytes, first, slot)
    if @led_to(at, gap) is some(target) { target != nowhere and target != at }
  }

  claim @has_sorted_cells()
    and @has_same_frame(before)
    and @cells_start >= before.cells_start - room
  claim @has_aimed(before, first, count, gap)
  claim never panics

  var at = first
  for slot in 0..count {
    invariant at == past_links(before.bytes, first, slot)
    invariant @has_sorted_cells()
      and @has_same_frame(before)
      and @has_aimed(before, first, slot, gap)
    invariant @cells_start
      >= before.cells_start - cell_size * count_pushed_out(before.bytes, first, slot, gap)

    spec earlier = self
    proof links_are_apart(before.bytes, first, slot + 1, count)
    proof pushed_out_rises(before.bytes, first, slot + 1, count, gap)
    proof link_target_is_kept(before, self, at)
    proof link_value_is_kept(before.bytes, @bytes, at)
    if link.load(@bytes, at) is :direct(distance) {
      _ = @set_target(Address(at), Address(at + gap + distance))
    }

    proof link_was_aimed(before, earlier, self, first, slot, gap)
    at += link.width_of(@bytes[at])
  }
}
