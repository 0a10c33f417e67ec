// Removes some of an object's data or links, and closes it up where it is.
//
// What follows the removed bytes moves back, with its relay cells, and leaves a zeroed gap at the
// end. The header and the links keep their widths, so nothing else moves. A link that then can't
// reach its target takes a relay cell.
part of block

fn Block.close_up(edit self, site: Site) {
  spec before = old self
  spec object = site.object
  spec data_cut = site.cut.within(:data)
  spec link_cut = site.cut.within(:links)
  spec old_links = before.links_of(object)
  spec new_data = data_cut.apply(before.data_of(object), [])
  spec room = cell_size * before.pushed_out_by(object, site.cut)

  proved require @has_site(site) and site.cut.inserted == 0 and room <= @free()
  claim @was_spliced(before, object, new_data, link_cut.apply(old_links, []))
  claim @objects_end <= before.objects_end and @cells_start >= before.cells_start - room
  claim never panics

  Site { parts, from, gap, later, later_count, end, .. } = site
  proof @object_is_inside(object)
  proof site_is_inside(self, site)
  prove later - gap == past_links(@bytes, parts.links_start, link_cut.start) - data_cut.removed
  prove every target in old_links { @is_target(target) }
  prove every n in 0..later_count {
    @leads_to(past_links(@bytes, later, n)) == old_links[link_cut.end() + n]
  } by {
    links_add_up(@bytes, parts.links_start, link_cut.end(), n)
  }

  counts = Header { link_count: u16(site.new_link_count), data_size: u16(site.new_data_size) }
  header.overwrite(edit @bytes, parts.start, counts)
  prove @cells() == before.cells()
  @take_out(from, gap, end)
  spec shifted = self
  proof links_were_shifted(before, shifted, later, later_count, gap)
  prove every n in 0..later_count {
    at = past_links(@bytes, later - gap, n)
    if @led_to(at, gap) is some(target) { target != nowhere and target != at }
  } by {
    links_are_apart(before.bytes, later, n + 1, later_count)
    prove before.is_target(old_links[link_cut.end() + n])
    prove @led_to(past_links(@bytes, later - gap, n), gap) == old_links[link_cut.end() + n]
    prove parts.start < past_links(@bytes, later - gap, n) < end
  }

  @aim_links(later - gap, later_count, gap)
  spec aimed = self
  proof aiming_moves_no_link(shifted, aimed, later - gap, later_count, gap)
  if end == @objects_end { @objects_end = end - gap }

  prove @cells() == aimed.cells() and @bytes == aimed.bytes
  prove every at in 0..before.objects_end { parts.start <= at < end or @agrees_at(before, at) }

  prove @start_of(object) == parts.start
  prove header_at(@bytes, parts.start) == counts
    and data_address(@bytes, parts.start) == parts.data_start
  prove @data_of(object) == new_data
  proof links_were_shifted(before, self, parts.links_start, link_cut.start, data_cut.removed)
  prove every n in 0..later_count {
    @leads_to(past_links(@bytes, later - gap, n)) == old_links[link_cut.end() + n]
  }

  proof links_were_joined(before, self, object, link_cut, gap)
  proof others_are_kept(before, self, object)
}

// Returns how many of these links would need a relay cell if they moved back by the gap.
inline fn Block.count_new_cells(self, first: Size, count: Size, gap: Size) -> Size {
  proved require past_links(@bytes, first, count) <= @bytes.size
  claim result == count_pushed_out(@bytes, first, count, gap)
  claim never panics

  var at = first, cells = 0
  for slot in 0..count {
    invariant at == past_links(@bytes, first, slot)

    proof links_are_apart(@bytes, first, slot + 1, count)
    width = link.width_of(@bytes[at])
    if link.load(@bytes, at) is :direct(distance) and link.width_for(distance + gap) > width {
      cells += 1
    }

    at += width
  }

  cells
}

// Drops a run of bytes and their cells, and moves those after it back, as far as this end.
fn Block.take_out(edit self, from: Size, gap: Size, end: Size) {
  spec before = old self

  proved require @has_sorted_cells() and from + gap <= end <= @objects_end
  claim @has_sorted_cells() and @has_same_frame(before) and @cells_start >= before.cells_start
  claim every at in 0..@objects_end { from <= at < end or @bytes[at] == before.bytes[at] }
  claim every at in from..end - gap { @bytes[at] == before.bytes[at + gap] }
  claim has_moved_cells(@cells(), before.cells(), from, gap, end)
  claim never panics

  @remove_cells(from, from + gap)
  @move_cells(from, gap, end)
  @bytes.copy_items(from + gap, from, end - from - gap)
  @leave_gap(end - gap, end)
}

// Points these links, which have just moved back by the gap, to where they led before.
fn Block.aim_links(edit self, first: Size, count: Size, gap: Size) {
  spec before = old self
  spec end = past_links(before.bytes, first, count)
  spec room = cell_size * count_pushed_out(before.bytes, first, count, gap)

  proved require @has_sorted_cells() and end <= @objects_end and room <= @free()
  proved require every slot in 0..count {
    at = past_links(@bytes, first, slot)
    if @led_to(at, gap) is some(target) { target != nowhere and target != at }
  }

  claim @has_sorted_cells()
    and @has_same_frame(before)
    and @cells_start >= before.cells_start - room
  claim @has_aimed(before, first, count, gap)
  claim never panics

  var at = first
  for slot in 0..count {
    invariant at == past_links(before.bytes, first, slot)
    invariant @has_sorted_cells()
      and @has_same_frame(before)
      and @has_aimed(before, first, slot, gap)
    invariant @cells_start
      >= before.cells_start - cell_size * count_pushed_out(before.bytes, first, slot, gap)

    spec earlier = self
    proof links_are_apart(before.bytes, first, slot + 1, count)
    proof pushed_out_rises(before.bytes, first, slot + 1, count, gap)
    proof link_target_is_kept(before, self, at)
    proof link_value_is_kept(before.bytes, @bytes, at)
    if link.load(@bytes, at) is :direct(distance) {
      _ = @set_target(Address(at), Address(at + gap + distance))
    }

    proof link_was_aimed(before, earlier, self, first, slot, gap)
    at += link.width_of(@bytes[at])
  }
}
