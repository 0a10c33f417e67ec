// Adds an object. The collector builds its packed block this way too.
part of block

// Adds an object after the others, with each link as narrow as its target allows. Returns none if
// there's no room. The list of targets is only there for the claims to name.
pub fn Block.add(
  edit self,
  data: [u8],
  link_count: Size,
  targets: ProofOnly<List<Address?>>,
  target: fn(Int) -> Address?,
) -> Address? {
  spec before = old self
  spec first = before.objects_end + header.size_for(link_count, data.size) + data.size
  spec planned_end = planned_address(first, targets, link_count)

  proved require @is_well_formed() and targets.size == link_count
  proved require every slot in 0..link_count { target(slot) == targets[slot] }

  // A link can't lead to its own address, which would read as empty.
  proved require every slot in 0..link_count {
    if targets[slot] is some(to) { to != planned_address(first, targets, slot) }
  }

  claim @is_well_formed() and @root == before.root and @cells_start == before.cells_start
  claim (result is none) == (planned_end > @cells_start)
  claim if result is some(object) {
    object == before.objects_end
      and @start_of(object) == object
      and @end_of(object) == @objects_end == planned_end
      and not before.has_object(object)
      and @has_object(object)
      and @data_of(object) == data
      and @links_of(object) == targets
  } else {
    identical(self, before)
  }

  claim every other: Address { other == result or @keeps(before, other) }

  counts = Header { link_count: try u16.of(link_count), data_size: try u16.of(data.size) }
  start = @objects_end
  data_start = start + counts.size()
  links_start = data_start + data.size

  var end = links_start
  for slot in 0..link_count {
    invariant end == planned_address(first, targets, slot)

    end += link.between(end, target(slot)).narrowest_width()
  }

  if end - start > @free() { return none }

  header.store(edit @bytes, start, counts)
  @bytes[data_start..links_start].copy_from(data)
  spec with_data = @bytes
  spec planned = range_list(0, link_count + 1).map(slot => planned_address(first, targets, slot))
  prove every slot in 0..link_count { links_start <= planned[slot] < planned[slot + 1] <= end } by {
    planned_addresses_rise(first, targets, slot + 1, link_count)
  }

  var at = links_start
  for slot in 0..link_count {
    invariant at == planned[slot] and @bytes.size == with_data.size
    invariant every i in 0..@bytes.size { links_start <= i < at or @bytes[i] == with_data[i] }
    invariant every n in 0..slot {
      planned[n + 1] <= at
        and width_at(@bytes, planned[n]) == planned[n + 1] - planned[n]
        and link_at(@bytes, planned[n]) == link.between(planned[n], targets[n])
    }

    value = link.between(at, target(slot))
    prove value.fits(value.narrowest_width())
      and at + value.narrowest_width() == planned[slot + 1] <= @bytes.size
    spec earlier = @bytes
    link.store(edit @bytes, at, value.narrowest_width(), value)
    prove every n in 0..slot {
      width_at(@bytes, planned[n]) == width_at(earlier, planned[n])
        and link_at(@bytes, planned[n]) == link_at(earlier, planned[n])
    } by {
      link_value_is_kept(earlier, @bytes, planned[n])
    }

    at += value.narrowest_width()
  }

  prove start < @starts.size * 64
  mark(edit @starts, start)
  @objects_end = end
  prove header_at(@bytes, Address(start)) == counts
    and data_address(@bytes, Address(start)) == data_start
  proof links_are_where_planned(@bytes, links_start, planned)
  proof object_was_added(before, self, Address(start))
  Address(start)
}

proof fn object_was_added(before: Block, after: Block, object: Address) {
  require before.is_well_formed(), object == before.objects_end
  require after.objects_end == end_address(after.bytes, object)
  require after.cells_start == before.cells_start, after.bytes.size == before.bytes.size
  require after.starts.size == before.starts.size
  require every other: Address {
    after.has_object(other) == (other == object or before.has_object(other))
  }

  require every i in 0..after.bytes.size {
    object <= i < after.objects_end or after.bytes[i] == before.bytes[i]
  }

  claim after.is_well_formed()
    and not before.has_object(object)
    and after.start_of(object) == object
  claim every other: Address { other == object or after.keeps(before, other) }

  prove after.cells() == before.cells() and after.start_of(object) == object
  prove every other: Address {
    if before.has_object(other) {
      other < object
        and after.start_of(other) == before.start_of(other)
        and after.end_of(other) == before.end_of(other)
        and after.data_of(other) == before.data_of(other)
        and after.links_of(other) == before.links_of(other)
        and after.is_in_place(other)
    }
  } by {
    object_is_kept(before, after, other)
  }
}
