// Adds an object. The collector builds its packed block this way too.
part of block

// Adds an object after the others, with links to these targets, which it takes as `lay_links` does.
// Returns none if there's no room.
pub fn Block.add<Target>(
  edit self,
  data: [u8],
  targets: [Target],
  address_of: fn(Target) -> Address?,
) -> Address? {
  spec before = old self
  spec addresses = targets.map(address_of)
  spec first = before.objects_end + header.size_for(targets.size, data.size) + data.size

  proved require @is_well_formed() and avoids_itself(first, addresses)
  claim @is_well_formed() and @root == before.root and @cells_start == before.cells_start
  claim (result is none) == (planned_end(first, addresses) > @cells_start)
  claim if result is some(object) {
    object == before.objects_end
      and @start_of(object) == object
      and @end_of(object) == @objects_end == planned_end(first, addresses)
      and not before.has_object(object)
      and @has_object(object)
      and @data_of(object) == data
      and @links_of(object) == addresses
  } else {
    identical(self, before)
  }

  claim every other: Address { other == result or @keeps(before, other) }

  counts = Header { link_count: try u16.of(targets.size), data_size: try u16.of(data.size) }
  start = @objects_end
  data_start = start + counts.size()
  links_start = data_start + data.size
  end = @lay_links(links_start, targets, address_of, :measure)
  if end > @cells_start { return none }

  header.store(edit @bytes, start, counts)
  @bytes[data_start..links_start].copy_from(data)
  _ = @lay_links(links_start, targets, address_of, :write)
  prove start < @starts.size * 64
  mark(edit @starts, start)
  @objects_end = end
  prove header_at(@bytes, Address(start)) == counts
    and data_address(@bytes, Address(start)) == data_start
  proof run_reads_back(self, links_start, addresses)
  proof object_was_added(before, self, Address(start))
  Address(start)
}

proof fn object_was_added(before: Block, after: Block, object: Address) {
  require before.is_well_formed(), object == before.objects_end
  require after.objects_end == end_address(after.bytes, object)
  require after.cells_start == before.cells_start, after.bytes.size == before.bytes.size
  require after.starts.size == before.starts.size
  require every other: Address {
    after.has_object(other) == (other == object or before.has_object(other))
  }

  require every i in 0..after.bytes.size {
    object <= i < after.objects_end or after.bytes[i] == before.bytes[i]
  }

  claim after.is_well_formed()
    and not before.has_object(object)
    and after.start_of(object) == object
  claim every other: Address { other == object or after.keeps(before, other) }

  prove after.cells() == before.cells() and after.start_of(object) == object
  prove every other: Address {
    if before.has_object(other) {
      other < object
        and after.start_of(other) == before.start_of(other)
        and after.end_of(other) == before.end_of(other)
        and after.data_of(other) == before.data_of(other)
        and after.links_of(other) == before.links_of(other)
        and after.is_in_place(other)
    }
  } by {
    object_is_kept(before, after, other)
  }
}
