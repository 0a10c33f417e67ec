// The terms and lemmas for proving what a splice does.
part of block

// What the cut does to this field, which is nothing if it's a cut of the other.
spec fn Cut.within(self, field: Field) -> Cut {
  if @field == field { self } else { Cut { field, start: 0, removed: 0, inserted: 0 } }
}

spec fn Cut.apply<Item: Exact>(self, items: [Item], inserted: [Item]) -> [Item] {
  if @start + @removed > items.size { return items }
  items[..@start] + inserted + items[@start + @removed..]
}

// Whether these are the object's parts, and the cut lies within it.
spec fn Block.can_cut(self, object: Address, parts: Parts, cut: Cut) -> Bool {
  @is_sound()
    and @has_object(object)
    and parts.start == @start_of(object)
    and parts.data_start == data_address(@bytes, parts.start)
    and parts.links_start == link_address(@bytes, parts.start, 0)
    and parts.link_count == @links_of(object).size
    and cut.inserted <= Size.max_items()
    and cut.start + cut.removed
      <= if cut.field is :data { @data_of(object).size } else { @links_of(object).size }
}

// Whether the site is true of this block.
spec fn Block.has_site(self, site: Site) -> Bool {
  Site { object, parts, cut, .. } = site
  (data_cut, link_cut) = (cut.within(:data), cut.within(:links))
  @can_cut(object, parts, cut)
    and site.from
      == (if cut.field is :data {
        parts.data_start + cut.start
      } else {
        link_address(@bytes, parts.start, cut.start)
      })
    and site.gap == data_cut.removed + @size_of_links(object, link_cut.start, link_cut.removed)
    and site.later == link_address(@bytes, parts.start, link_cut.start + link_cut.removed)
    and site.later_count == parts.link_count - link_cut.start - link_cut.removed
    and site.end == @end_of(object)
    and site.new_data_size == @data_of(object).size - data_cut.removed + data_cut.inserted
    and site.new_link_count == parts.link_count - link_cut.removed + link_cut.inserted
}

// Whether the object now has these contents, and nothing else has changed.
spec fn Block.was_spliced(
  self,
  before: Block,
  object: Address,
  data: [u8],
  links: [Address?],
) -> Bool {
  @is_sound()
    and @root == before.root
    and @starts == before.starts
    and @bytes.size == before.bytes.size
    and @keeps_retired(before)
    and @data_of(object) == data
    and @links_of(object) == links
    and every other: Address { other == object or @keeps(before, other) }
}

// Whether the splice was made within the usual room, or else less was free and nothing changed.
spec fn Block.spliced_if_it_fit(
  self,
  before: Block,
  object: Address,
  data: [u8],
  links: [Address?],
  was_made: Bool,
) -> Bool {
  @needed_at_most(before, usual_room(data.size, links.size), was_made)
    and if was_made { @was_spliced(before, object, data, links) } else { identical(self, before) }
}

// How many of the object's links would have their targets put out of reach if it were closed up.
spec fn Block.pushed_out_by(self, object: Address, cut: Cut) -> Int {
  link_cut = cut.within(:links)
  gap = cut.within(:data).removed + @size_of_links(object, link_cut.start, link_cut.removed)
  @pushed_out(object, link_cut.start + link_cut.removed, gap)
}

// Whether an insertion added at most one cell. A removal may only need and take one for each link
// whose target it puts out of reach.
spec fn Block.kept_to_cell_limit(
  self,
  before: Block,
  object: Address,
  cut: Cut,
  was_made: Bool,
) -> Bool {
  if cut.inserted > 0 { return @cell_count() <= before.cell_count() + 1 }
  cells = before.pushed_out_by(object, cut)
  @needed_at_most(before, cell_size * cells, was_made)
    and @cell_count() <= before.cell_count() + cells
}

// The links that a cut leaves are two runs, one before it and one after it.
proof fn cut_leaves_two_runs(block: Block, object: Address, cut: Cut) {
  spec links = block.links_of(object)
  spec first = link_address(block.bytes, block.start_of(object), 0)
  spec later = past_links(block.bytes, first, cut.end())

  require cut.start + cut.removed <= links.size

  claim block.run_targets(first, cut.start) == links[..cut.start]
  claim block.run_targets(later, links.size - cut.end()) == links[cut.end()..]
  claim past_links(block.bytes, first, cut.start) <= later
  claim past_links(block.bytes, later, links.size - cut.end()) == block.end_of(object)

  links_are_apart(block.bytes, first, cut.start, cut.end())

  // Stepping on from the end of the cut finds the same links as stepping from the first.
  prove every n in 0..=links.size - cut.end() {
    past_links(block.bytes, later, n) == past_links(block.bytes, first, cut.end() + n)
  } by {
    links_add_up(block.bytes, first, cut.end(), n)
  }
}

proof fn site_is_inside(block: Block, site: Site) {
  spec cut = site.cut.within(:links)
  spec links = block.links_of(site.object)

  require block.has_site(site)

  claim site.parts.data_start <= site.from and site.from + site.gap <= site.later
  claim past_links(block.bytes, site.parts.links_start, cut.start) <= site.later
  claim past_links(block.bytes, site.later, site.later_count) == site.end <= block.objects_end
  claim block.run_targets(site.parts.links_start, cut.start) == links[..cut.start]
  claim block.run_targets(site.later, site.later_count) == links[cut.end()..]

  cut_leaves_two_runs(block, site.object, cut)
}
