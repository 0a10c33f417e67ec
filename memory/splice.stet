// Changes the size of an object, which keeps its address.
//
// An object with no links is rewritten where it is, if it's the last one or it's being shortened.
// Otherwise its new contents go after all the others, and its stub's cell leads to them. What it
// leaves behind is zeroed, which is both its stub and a gap that an image can hold.
part of block

// What a splice does to an object's data or its links. `Cut {}` leaves them as they are.
pub data Cut { start: Size = 0, removed: Size = 0, inserted: Size = 0 }

fn Cut.new_size(self, size: Size) -> Int { size - @removed + @inserted }

// The data and the targets are the ones to insert. Returns false if there's no room.
pub fn Block.splice(
  edit self,
  object: Address,
  data_cut: Cut,
  data: [u8],
  link_cut: Cut,
  target: fn(Int) -> Address?,
) -> Bool {
  parts = @parts(object)
  counts = Header {
    link_count: u16.of(link_cut.new_size(parts.link_count)) else return false,
    data_size: u16.of(data_cut.new_size(parts.links_start - parts.data_start)) else return false,
  }

  old_end = @skip_links(parts.links_start, parts.link_count)
  is_last = old_end == @objects_end
  is_shortened = data_cut.inserted < data_cut.removed and link_cut.inserted == 0
  stays = parts.link_count == 0 and (is_last or is_shortened)
  needs_cell = not stays and parts.start == object

  start = if stays { parts.start } else { Address(@objects_end) }
  data_start = start + counts.size()
  links_start = data_start + counts.data_size
  end = @lay_links(parts, link_cut, target, links_start, :measure)
  if end + Int(needs_cell) * cell_size > @cells_start { return false }

  move_data(edit @bytes, parts, data_start, data_cut, data)
  header.store(edit @bytes, start, counts)
  _ = @lay_links(parts, link_cut, target, links_start, :write)
  if is_last or not stays { @objects_end = end }

  @bytes[if stays { min(end, old_end) } else { parts.start }..old_end].fill(stub)
  @remove_cells(parts.start + 1, old_end)
  if needs_cell { @insert_cell(object) }
  if not stays { @set_cell(object, start) }
  true
}

// Puts an object's spliced data at an address, where it may overlap the old.
fn move_data(edit bytes: [u8], parts: Parts, to: Size, cut: Cut, data: [u8]) {
  from = parts.data_start
  rest = from + cut.start + cut.removed
  new_rest = to + cut.start + cut.inserted

  // The order keeps either part from overwriting the other before that has moved.
  if to < from { bytes.copy_items(from, to, cut.start) }
  bytes.copy_items(rest, new_rest, parts.links_start - rest)
  if to > from { bytes.copy_items(from, to, cut.start) }
  bytes[to + cut.start..new_rest].copy_from(data)
}

type Pass = measure | write

// Returns where an object's spliced links end if they start at this address. Each is as narrow as
// its target allows, so none needs a relay cell.
fn Block.lay_links(
  edit self,
  parts: Parts,
  cut: Cut,
  target: fn(Int) -> Address?,
  first: Size,
  pass: Pass,
) -> Size {
  var from = parts.links_start, at = first
  for slot in 0..cut.new_size(parts.link_count) {
    if slot == cut.start { from = @skip_links(from, cut.removed) }
    is_inserted = cut.start <= slot < cut.start + cut.inserted
    value = link.between(at, if is_inserted { target(slot - cut.start) } else { @target(from) })
    if not is_inserted { from = @skip_links(from, 1) }
    if pass is :write { link.store(edit @bytes, at, value.narrowest_width(), value) }
    at += value.narrowest_width()
  }

  at
}
