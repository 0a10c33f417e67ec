// Changes the size of an object, which keeps its address. close_up.stet has a cheaper way to just
// remove from one that has links.
//
// An object with no links is rewritten where it is, if it's the last one or it's being shortened.
// Otherwise its new contents go after all the others, and its stub's cell leads to them. What it
// leaves behind is zeroed, which is both its stub and a gap that an image can hold.
part of block

// What a splice does to an object's data or its links. `Cut {}` leaves them as they are.
pub data Cut { start: Size = 0, removed: Size = 0, inserted: Size = 0 }

fn Cut.end(self) -> Int { @start + @removed }

fn Cut.new_size(self, size: Size) -> Int { size - @removed + @inserted }

// The data and the targets are the ones to insert. Returns false if there's no room. The list of
// addresses is only there for the claims to name.
pub fn Block.splice<Target>(
  edit self,
  object: Address,
  data_cut: Cut,
  data: [u8],
  link_cut: Cut,
  targets: [Target],
  address_of: fn(Target) -> Address?,
  addresses: ProofOnly<List<Address?>>,
) -> Bool {
  spec before = old self
  spec old_data = before.data_of(object)
  spec old_links = before.links_of(object)
  spec new_data = old_data[..data_cut.start] + data + old_data[data_cut.end()..]
  spec new_links = old_links[..link_cut.start] + addresses + old_links[link_cut.end()..]
  spec most = 9 + new_data.size + 3 * new_links.size
  spec gain = unlinked_size(new_data.size) - unlinked_size(old_data.size)

  proved require @is_sound() and @has_object(object)
  proved require data_cut.end() <= old_data.size and data_cut.inserted == data.size
  proved require link_cut.end() <= old_links.size
    and link_cut.inserted == targets.size == addresses.size
  proved require every n, to in addresses { to == address_of(targets[n]) and @is_target(to) }

  claim @is_sound() and @root == before.root and @starts == before.starts
  claim @bytes.size == before.bytes.size and @keeps_retired(before)
  claim result or identical(self, before)
  claim if result {
    @data_of(object) == new_data and @links_of(object) == new_links
  }

  claim every other: Address { other == object or @keeps(before, other) }

  claim if result { @used() <= before.used() + most } else { before.free() < most }
  claim @cell_count() <= before.cell_count() + 1
  claim if old_links.is_empty() and new_links.is_empty() {
    (if new_data.size < old_data.size { result and @used() <= before.used() })
      and (if new_data.size > old_data.size and result { @is_recording(object) })
      and if before.is_recording(object) {
        if result { @used() <= before.used() + gain } else { before.free() < gain }
      }
  }

  claim never panics

  proof @object_is_inside(object)
  parts = @parts(object)
  counts = Header {
    link_count: u16.of(link_cut.new_size(parts.link_count)) else return false,
    data_size: u16.of(data_cut.new_size(parts.links_start - parts.data_start)) else return false,
  }

  old_end = @skip_links(parts.links_start, parts.link_count)
  is_last = old_end == @objects_end
  is_shortened = data_cut.inserted < data_cut.removed and link_cut.inserted == 0
  stays = parts.link_count == 0 and (is_last or is_shortened)
  needs_cell = not stays and parts.start == object

  start = if stays { parts.start } else { Address(@objects_end) }
  data_start = start + counts.size()
  links_start = data_start + counts.data_size
  prove every to in new_links { before.is_target(to) }
  prove every to in new_links {
    if to is some(address) { address < links_start and address != nowhere }
  }

  end = @lay_links(
    parts,
    link_cut,
    targets,
    address_of,
    proof_only(new_links),
    links_start,
    :measure,
  )
  if end + Int(needs_cell) * cell_size > @cells_start { return false }

  move_data(edit @bytes, parts, data_start, data_cut, data)
  header.store(edit @bytes, start, counts)
  proof link_run_is_kept(before, self, parts.links_start, parts.link_count)
  _ = @lay_links(parts, link_cut, targets, address_of, proof_only(new_links), links_start, :write)
  spec written = @bytes
  prove header_at(written, start) == counts and data_address(written, start) == data_start
  prove written[data_start..links_start] == new_data
  if is_last or not stays { @objects_end = end }

  @bytes[if stays { min(end, old_end) } else { parts.start }..old_end].fill(stub)
  prove @cells() == before.cells()
  spec cleared = @bytes
  @remove_cells(parts.start + 1, old_end)
  if needs_cell { @insert_cell(object) }
  if not stays { @set_cell(object, start) }
  prove @cells_start >= before.cells_start - if needs_cell { cell_size } else { 0 }
  prove @start_of(object) == start
  prove every i in 0..@objects_end { @bytes[i] == cleared[i] }
  prove every i in start..end { @bytes[i] == written[i] }
  proof object_was_written(written, self, object, new_links)
  prove @data_of(object) == new_data
  proof others_are_kept(before, self, object)
  true
}

// Puts an object's spliced data at an address, where it may overlap the old.
fn move_data(edit bytes: [u8], parts: Parts, to: Size, cut: Cut, data: [u8]) {
  spec before = old bytes
  spec end = to + cut.new_size(parts.links_start - parts.data_start)

  proved require parts.data_start + cut.end() <= parts.links_start <= bytes.size
  proved require cut.inserted == data.size and end <= bytes.size
  claim bytes[to..end]
    == before[parts.data_start..parts.data_start + cut.start]
      + data
      + before[parts.data_start + cut.end()..parts.links_start]
  claim every i in 0..bytes.size { to <= i < end or bytes[i] == before[i] }
  claim never panics

  from = parts.data_start
  rest = from + cut.end()
  new_rest = to + cut.start + cut.inserted

  // The order keeps either part from overwriting the other before that has moved.
  if to < from { bytes.copy_items(from, to, cut.start) }
  bytes.copy_items(rest, new_rest, parts.links_start - rest)
  if to > from { bytes.copy_items(from, to, cut.start) }
  bytes[to + cut.start..new_rest].copy_from(data)
}

type Pass = measure | write

// Returns where an object's spliced links end if they start at this address. Each is as narrow as
// its target allows, so none needs a relay cell.
fn Block.lay_links<Target>(
  edit self,
  parts: Parts,
  cut: Cut,
  targets: [Target],
  address_of: fn(Target) -> Address?,
  spliced: ProofOnly<List<Address?>>,
  first: Size,
  pass: Pass,
) -> Size {
  spec before = old self
  spec old_end = past_links(before.bytes, parts.links_start, parts.link_count)
  spec end = planned_address(first, spliced, spliced.size)

  proved require @has_sorted_cells() and old_end <= @objects_end and first <= 3 * link.long_reach
  proved require cut.end() <= parts.link_count
    and spliced.size == cut.new_size(parts.link_count) <= 65_535
  proved require cut.inserted == targets.size
  proved require every slot, to in spliced {
    if cut.start <= slot < cut.start + cut.inserted {
      to == address_of(targets[slot - cut.start])
    } else {
      to == @leads_to(past_links(@bytes, parts.links_start, cut.old_slot(slot)))
    }
  }

  proved require every to in spliced {
    if to is some(address) { address < first and address != nowhere }
  }

  proved require if pass is :write {
    end <= @cells_start and (parts.link_count == 0 or old_end <= first)
  }

  claim result == end and @has_same_frame(before) and @cells_start == before.cells_start
  claim if pass is :write {
    has_planned_links(@bytes, first, spliced, spliced.size)
  } else {
    identical(self, before)
  }

  claim every i in 0..@bytes.size { first <= i < end or @bytes[i] == before.bytes[i] }
  claim never panics

  var from = parts.links_start, at = first
  for slot in 0..cut.new_size(parts.link_count) {
    spec passed = if slot <= cut.start { slot } else { max(cut.end(), cut.old_slot(slot)) }

    invariant from == past_links(before.bytes, parts.links_start, passed)
    invariant at == planned_address(first, spliced, slot)
    invariant if pass is :write {
      has_planned_links(@bytes, first, spliced, slot)
    } else {
      identical(self, before)
    }

    // The old links and their cells can still be read, since only the new links are written.
    invariant every i in 0..@bytes.size { first <= i < at or @bytes[i] == before.bytes[i] }

    proof planned_addresses_rise(first, spliced, slot + 1, spliced.size)
    proof link_run_is_kept(before, self, parts.links_start, parts.link_count)
    proof links_add_up(@bytes, parts.links_start, cut.start, cut.removed)
    if slot == cut.start { from = @skip_links(from, cut.removed) }
    is_inserted = cut.start <= slot < cut.start + cut.inserted
    target = if is_inserted { address_of(targets[slot - cut.start]) } else { @target(from) }
    value = link.between(at, target)
    if not is_inserted { from = @skip_links(from, 1) }
    prove value == link.between(at, spliced[slot])
    prove at + value.narrowest_width() == planned_address(first, spliced, slot + 1)
    if pass is :write {
      spec earlier = @bytes
      link.store(edit @bytes, at, value.narrowest_width(), value)
      proof link_was_appended(earlier, @bytes, first, spliced, slot)
    }

    at += value.narrowest_width()
  }

  at
}
