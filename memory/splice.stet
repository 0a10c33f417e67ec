// Changes the size of an object, which keeps its address.
//
// An object with no links is rewritten where it is, if it's the last one or it's being shortened.
// Otherwise its new contents go after all the others, and its stub's cell leads to them. What it
// leaves behind is zeroed, which is both its stub and a gap that an image can hold.
part of block

// What a splice does to an object's data.
pub data Cut { start: Size, removed: Size, inserted: Size }

fn Cut.new_size(self, size: Size) -> Int { size - @removed + @inserted }

// Returns false if there's no room.
pub fn Block.splice(edit self, object: Address, data_cut: Cut, data: [u8]) -> Bool {
  parts = @parts(object)
  counts = Header {
    link_count: parts.link_count,
    data_size: u16.of(data_cut.new_size(parts.links_start - parts.data_start)) else return false,
  }

  old_end = @skip_links(parts.links_start, parts.link_count)
  is_last = old_end == @objects_end
  stays = parts.link_count == 0 and (is_last or data_cut.inserted < data_cut.removed)
  needs_cell = not stays and parts.start == object

  start = if stays { parts.start } else { Address(@objects_end) }
  data_start = start + counts.size()
  links_start = data_start + counts.data_size
  end = @lay_links(parts, links_start, :measure)
  if end + Int(needs_cell) * cell_size > @cells_start { return false }

  move_data(edit @bytes, parts, data_start, data_cut, data)
  header.store(edit @bytes, start, counts)
  _ = @lay_links(parts, links_start, :write)
  if is_last or not stays { @objects_end = end }

  @bytes[if stays { min(end, old_end) } else { parts.start }..old_end].fill(stub)
  @remove_cells(parts.start + 1, old_end)
  if needs_cell { @insert_cell(object) }
  if not stays { @set_cell(object, start) }
  true
}

// Puts an object's spliced data at an address, where it may overlap the old.
fn move_data(edit bytes: [u8], parts: Parts, to: Size, cut: Cut, data: [u8]) {
  from = parts.data_start
  rest = from + cut.start + cut.removed
  new_rest = to + cut.start + cut.inserted

  // The order keeps either part from overwriting the other before that has moved.
  if to < from { bytes.copy_items(from, to, cut.start) }
  bytes.copy_items(rest, new_rest, parts.links_start - rest)
  if to > from { bytes.copy_items(from, to, cut.start) }
  bytes[to + cut.start..new_rest].copy_from(data)
}

type Pass = measure | write

// Returns where an object's links end if they start at this address. Each is as narrow as its
// target allows, so none needs a relay cell.
fn Block.lay_links(edit self, parts: Parts, first: Size, pass: Pass) -> Size {
  var from = parts.links_start, at = first
  for _ in 0..parts.link_count {
    value = link.between(at, @target(from))
    from = @skip_links(from, 1)
    if pass is :write { link.store(edit @bytes, at, value.narrowest_width(), value) }
    at += value.narrowest_width()
  }

  at
}
