// Removes some of an object's data or links, and inserts others. The object keeps its address.
//
// `choose_way` decides how each splice is made. close_up.stet and rewrite.stet only carry that out.
part of block

pub type Field = data | links

// What a splice does to an object's data, counted in bytes, or else to its links.
pub data Cut { field: Field, start: Size, removed: Size, inserted: Size }

fn Cut.end(self) -> Int { @start + @removed }

fn Cut.new_size(self, size: Size) -> Int { size - @removed + @inserted }

// The caller has already found the object's parts, to check the cut. Returns false if there's no
// room.
pub inline fn Block.splice_data(
  edit self,
  object: Address,
  parts: Parts,
  cut: Cut,
  data: [u8],
) -> Bool {
  spec before = old self
  spec old_data = before.data_of(object)
  spec new_data = cut.apply(old_data, data)
  spec links = before.links_of(object)
  spec gain = unlinked_size(new_data.size) - unlinked_size(old_data.size)

  proved require @can_cut(object, parts, cut) and cut.field is :data and cut.inserted == data.size
  claim @spliced_if_it_fit(before, object, new_data, links, result)
  claim @kept_to_cell_limit(before, object, cut, result)
  claim if cut.inserted == cut.removed or (cut.inserted < cut.removed and links.is_empty()) {
    result and @used() <= before.used()
  }

  claim if cut.inserted > cut.removed and links.is_empty() and result { @is_recording(object) }
  claim if cut.inserted != cut.removed and before.is_recording(object) {
    @needed_at_most(before, gain, result)
  }

  claim never panics

  match @choose_way(object, parts, cut) {
    :overwrite => @set_data(object, cut.start, data)
    :close_up(site) => @close_up(site)
    :rewrite(site, start) => return @rewrite_data(site, start, data)
  }

  true
}

// The same for links. It takes their targets as `lay_links` does.
pub inline fn Block.splice_links<Target>(
  edit self,
  object: Address,
  parts: Parts,
  cut: Cut,
  targets: [Target],
  address_of: fn(Target) -> Address?,
) -> Bool {
  spec before = old self
  spec inserted = targets.map(address_of)
  spec new_links = cut.apply(before.links_of(object), inserted)

  proved require @can_cut(object, parts, cut)
    and cut.field is :links
    and cut.inserted == targets.size
  proved require every target in inserted { @is_target(target) }
  claim @spliced_if_it_fit(before, object, before.data_of(object), new_links, result)
  claim @kept_to_cell_limit(before, object, cut, result)
  claim if cut.inserted == 0 and cut.removed == 0 { result and identical(self, before) }
  claim never panics

  match @choose_way(object, parts, cut) {
    :overwrite => {}  // There's nothing to write.
    :close_up(site) => {
      prove site.object == object and site.cut == cut and inserted.is_empty()
      @close_up(site)
    }
    :rewrite(site, start) => return @rewrite_links(site, start, targets, address_of)
  }

  true
}

// A rewrite puts the object's new contents at the address that it's given. It's the only way that
// can find the heap full.
type Way = overwrite | close_up(Site) | rewrite(Site, Address)

inline fn Block.choose_way(self, object: Address, parts: Parts, cut: Cut) -> Way {
  spec is_removal = cut.inserted == 0 and cut.removed > 0 and parts.link_count > 0
  spec new_size = @data_of(object).size - cut.within(:data).removed
  spec new_count = parts.link_count - cut.within(:links).removed
  spec limit = min(@free(), usual_room(new_size, new_count))

  proved require @can_cut(object, parts, cut)
  claim (result is :close_up(_))
    == (is_removal and cell_size * @pushed_out_by(object, cut) <= limit)

  // Data that keeps its size moves nothing. Replacing a link isn't like that, since widths vary.
  if cut.removed == cut.inserted and (cut.field is :data or cut.removed == 0) { return :overwrite }

  site = @find_site(object, parts, cut)
  if parts.link_count == 0 {
    // It's rewritten where it is, which can narrow its header, unless it would run into another.
    if cut.inserted < cut.removed or site.end == @objects_end { return :rewrite(site, parts.start) }
  } else if cut.inserted == 0 {
    // It's closed up, unless the new cells would take more than is free, or than a copy could.
    room = cell_size * @count_new_cells(site.later, site.later_count, site.gap)
    if room <= min(@free(), site.largest_copy()) { return :close_up(site) }
  }

  // Its contents move to the end.
  :rewrite(site, Address(@objects_end))
}

// Where a cut falls in an object's bytes.
data Site {
  object: Address,
  parts: Parts,
  cut: Cut,

  // The address and the size of what's removed.
  from: Size,
  gap: Size,

  // The address and the number of the links after that, and where the object ends.
  later: Size,
  later_count: Size,
  end: Size,

  // What the object's header will say. These may be too large for one.
  new_data_size: Size,
  new_link_count: Size,
}

inline fn Block.find_site(self, object: Address, parts: Parts, cut: Cut) -> Site {
  proved require @can_cut(object, parts, cut)
  claim result.object == object
    and result.parts == parts
    and result.cut == cut
    and @has_site(result)
  claim never panics

  proof cut_leaves_two_runs(self, object, cut.within(:links))
  var from = parts.data_start + cut.start, gap = cut.removed
  var later = parts.links_start, later_count = Int(parts.link_count)
  var new_data_size = parts.links_start - parts.data_start, new_link_count = Int(parts.link_count)
  match cut.field {
    :data => new_data_size = cut.new_size(new_data_size)
    :links => {
      proof links_add_up(@bytes, parts.links_start, cut.start, cut.removed)
      from = @skip_links(parts.links_start, cut.start)
      later = @skip_links(from, cut.removed)
      gap = later - from
      later_count -= cut.end()
      new_link_count = cut.new_size(new_link_count)
    }
  }

  end = @skip_links(later, later_count)
  Site { object, parts, cut, from, gap, later, later_count, end, new_data_size, new_link_count }
}

// Returns none if no header can count the new contents, so that no heap could hold them.
fn Site.new_header(self) -> Header? {
  Header { link_count: try u16.of(@new_link_count), data_size: try u16.of(@new_data_size) }
}

// Returns the most that moving the new contents could take, with their header and the stub's cell.
fn Site.largest_copy(self) -> Int {
  header.long_size + @new_data_size + 3 * @new_link_count + cell_size
}
