// The heap's memory, by raw addresses. Objects fill it from the bottom, and relay cells from the
// top.
//
// A link can't grow where it is, so one that's too narrow for a new target is marked as relayed,
// and the target goes in a relay cell.
//
// An object keeps its address until it's collected, but its contents can move to a higher one. It
// then leaves a stub, which is a zero byte that acts as a relayed link: its cell leads to the
// contents. The root, links and references all still lead to the stub. A zero byte with no cell is
// just the header of an empty object.
part cells
part cells_proofs
part close_up
part close_up_proofs
part contents
part delete
part delete_proofs
part image
part lemmas
part splice
part splice_proofs

import ./header { Header }
import ./link { Link }

// A three-byte link reaches from any byte of this many to any other.
pub type Capacity = Int where 0 <= it <= link.long_reach

pub type Address = u16

const stub = 0

// Where the parts of one object are. Its data ends where its links start.
pub data Parts { start: Address, data_start: Size, links_start: Size, link_count: u16 }

pub type Block {
  pub readonly bytes: List<u8>,

  // One bit for each address, which is set if it's an object's. It isn't set for moved contents.
  pub readonly starts: List<u64>,

  pub readonly objects_end: Capacity,
  pub readonly cells_start: Capacity,
  pub root: Address?,
} where objects_end <= cells_start <= bytes.size <= link.long_reach

pub Block is Equal

pub fn Block.new(capacity: Capacity) -> Block {
  claim result.is_sound() and every object: Address { not result.has_object(object) }

  Block {
    bytes: List.filled(capacity, u8(0)),
    starts: List.filled(capacity.ceil_div(64), u64(0)),
    objects_end: 0,
    cells_start: capacity,
    root: none,
  }
}

pub fn Block.free(self) -> Size { @cells_start - @objects_end }

pub fn Block.used(self) -> Size { @bytes.size - @free() }

pub fn Block.has_object(self, address: Address) -> Bool { is_marked(@starts, address) }

pub fn Block.parts(self, object: Address) -> Parts {
  proved require @is_well_formed() and @has_object(object)
  claim never panics
  claim result.start == @start_of(object)
  claim result.data_start == data_address(@bytes, result.start)
  claim result.links_start == link_address(@bytes, result.start, 0)
  claim result.link_count == @links_of(object).size

  start = if @bytes[object] == stub { @follow_stub(object) } else { object }
  Header { link_count, data_size } = header.load(@bytes, start)
  data_start = Int(start) + header.size_of(@bytes[start])
  Parts { start, data_start, links_start: data_start + data_size, link_count }
}

fn Block.follow_stub(self, object: Address) -> Address {
  proved require @has_sorted_cells()
  claim result == @start_of(object)

  cell = @find_cell(object)
  has_moved = cell + cell_size <= @bytes.size and cell_owner(@bytes, cell) == object
  if has_moved { cell_target(@bytes, cell) } else { object }
}

// Returns the address of one of an object's links. They vary in width, so this steps over the
// earlier ones.
pub fn Block.find_link(self, object: Address, slot: Int) -> Address? {
  proved require @is_well_formed() and @has_object(object)
  claim never panics
  claim (result is not none) == (0 <= slot < @links_of(object).size)
  claim if result is some(at) {
    at == link_address(@bytes, @start_of(object), slot)
      and at + width_at(@bytes, at) <= @objects_end
  }

  parts = @parts(object)
  if not 0 <= slot < parts.link_count { return none }

  proof links_are_inside(@bytes, parts.start)
  Address(@skip_links(parts.links_start, slot))
}

fn Block.skip_links(self, first: Size, count: Size) -> Size {
  proved require past_links(@bytes, first, count) <= @bytes.size
  claim result == past_links(@bytes, first, count)
  claim never panics

  var at = first
  for passed in 0..count {
    proof links_are_apart(@bytes, first, passed, count)
    at += link.width_of(@bytes[at])
  }

  at
}

// Returns the object that the link at this address leads to.
pub fn Block.target(self, at: Size) -> Address? {
  proved require @has_sorted_cells() and @leads_to(at) != nowhere
  proved require at + width_at(@bytes, at) <= @objects_end
  claim result == @leads_to(at)
  claim never panics

  match link.load(@bytes, at) {
    :empty => none
    :direct(distance) => Address(at + distance)
    :relayed => cell_target(@bytes, @find_cell(at))
  }
}

// Adds an object after the others, with each link as narrow as its target allows. Returns none if
// there's no room. The list of targets is only there for the claims to name.
pub fn Block.add(
  edit self,
  data: [u8],
  link_count: Size,
  targets: ProofOnly<List<Address?>>,
  target: fn(Int) -> Address?,
) -> Address? {
  spec before = old self
  spec first = before.objects_end + header.size_for(link_count, data.size) + data.size
  spec planned_end = planned_address(first, targets, link_count)

  proved require @is_well_formed() and targets.size == link_count
  proved require every slot in 0..link_count { target(slot) == targets[slot] }

  // A link can't lead to its own address, which would read as empty.
  proved require every slot in 0..link_count {
    if targets[slot] is some(to) { to != planned_address(first, targets, slot) }
  }

  claim @is_well_formed() and @root == before.root and @cells_start == before.cells_start
  claim (result is none) == (planned_end > @cells_start)
  claim if result is some(object) {
    object == before.objects_end
      and @start_of(object) == object
      and @end_of(object) == @objects_end == planned_end
      and not before.has_object(object)
      and @has_object(object)
      and @data_of(object) == data
      and @links_of(object) == targets
  } else {
    identical(self, before)
  }

  claim every other: Address { other == result or @keeps(before, other) }

  counts = Header { link_count: try u16.of(link_count), data_size: try u16.of(data.size) }
  start = @objects_end
  data_start = start + counts.size()
  links_start = data_start + data.size

  var end = links_start
  for slot in 0..link_count {
    invariant end == planned_address(first, targets, slot)

    end += link.between(end, target(slot)).narrowest_width()
  }

  if end - start > @free() { return none }

  header.store(edit @bytes, start, counts)
  @bytes[data_start..links_start].copy_from(data)
  spec with_data = @bytes
  spec planned = range_list(0, link_count + 1).map(slot => planned_address(first, targets, slot))
  prove every slot in 0..link_count { links_start <= planned[slot] < planned[slot + 1] <= end } by {
    planned_addresses_rise(first, targets, slot + 1, link_count)
  }

  var at = links_start
  for slot in 0..link_count {
    invariant at == planned[slot] and @bytes.size == with_data.size
    invariant every i in 0..@bytes.size { links_start <= i < at or @bytes[i] == with_data[i] }
    invariant every n in 0..slot {
      planned[n + 1] <= at
        and width_at(@bytes, planned[n]) == planned[n + 1] - planned[n]
        and link_at(@bytes, planned[n]) == link.between(planned[n], targets[n])
    }

    value = link.between(at, target(slot))
    prove value.fits(value.narrowest_width())
      and at + value.narrowest_width() == planned[slot + 1] <= @bytes.size
    spec earlier = @bytes
    link.store(edit @bytes, at, value.narrowest_width(), value)
    prove every n in 0..slot {
      width_at(@bytes, planned[n]) == width_at(earlier, planned[n])
        and link_at(@bytes, planned[n]) == link_at(earlier, planned[n])
    } by {
      link_is_kept(earlier, @bytes, planned[n])
    }

    at += value.narrowest_width()
  }

  prove start < @starts.size * 64
  mark(edit @starts, start)
  @objects_end = end
  prove header_at(@bytes, Address(start)) == counts
    and data_address(@bytes, Address(start)) == data_start
  proof links_are_where_planned(@bytes, links_start, planned)
  proof object_was_added(before, self, Address(start))
  Address(start)
}

pub fn Block.set_data(edit self, object: Address, offset: Size, data: [u8]) {
  spec before = old self
  spec old_data = before.data_of(object)

  proved require @is_sound() and @has_object(object) and offset + data.size <= old_data.size
  claim @is_sound()
  claim @data_of(object) == old_data[..offset] + data + old_data[offset + data.size..]
  claim @links_of(object) == before.links_of(object)
    and @start_of(object) == before.start_of(object)
    and @end_of(object) == before.end_of(object)
  claim every other: Address { other == object or @keeps(before, other) }

  start = @parts(object).data_start + offset
  @bytes[start..start + data.size].copy_from(data)
  proof data_was_set(before, self, object)
}

// Points one of an object's links to a new target, taking or giving back a relay cell as needed.
// Returns false if it needs one and there's no room.
pub fn Block.set_link(edit self, object: Address, slot: Size, target: Address?) -> Bool {
  spec before = old self

  proved require @is_sound() and @has_object(object) and @is_target(target)
  proved require slot < @links_of(object).size
  claim @is_sound()
  claim result or identical(self, before)
  claim if before.needs_new_cell(
    link_address(before.bytes, before.start_of(object), slot),
    target,
  ) {
    result == (before.free() >= cell_size)
  } else {
    result
  }

  claim if result {
    @links_of(object) == before.links_of(object).with_item_at(slot, target)
  }

  claim @keeps_body(before, object)
  claim every other: Address { other == object or @keeps(before, other) }

  at = @find_link(object, slot) else panic("the caller checked the slot")
  proof links_are_inside(@bytes, @start_of(object))
  if not @set_target(at, target) { return false }
  proof link_was_set(before, self, object, slot)
  true
}

fn Block.set_target(edit self, at: Address, target: Address?) -> Bool {
  proved require @has_sorted_cells() and at + width_at(@bytes, at) <= @objects_end
  proved require link_at(@bytes, at) is not :relayed or @leads_to(at) != nowhere
  proved require target != nowhere and target != at
  claim result or identical(self, old self)
  claim result == (not (old self).needs_new_cell(at, target) or (old self).free() >= cell_size)
  claim if result { @leads_to(at) == target and @changes_one_link(old self, at) }
  claim @cells_start >= old @cells_start - cell_size * Int((old self).needs_new_cell(at, target))

  width = link.width_of(@bytes[at])
  has_cell = link.load(@bytes, at) is :relayed
  value = link.between(at, target)

  if target is some(address) and not value.fits(width) {
    if not has_cell {
      if @free() < cell_size { return false }
      @insert_cell(at)
      @store_link(at, width, :relayed)
    }

    @set_cell(at, address)
  } else {
    if has_cell { @remove_cells(at, at + 1) }
    @store_link(at, width, value)
  }

  true
}

fn Block.store_link(edit self, at: Size, width: link.Width, value: Link) {
  proved require at + width <= @objects_end
  claim link_at(@bytes, at) == value and width_at(@bytes, at) == width
  claim every i in 0..@bytes.size { at <= i < at + width or @bytes[i] == (old @bytes)[i] }
  claim @cells() == (old self).cells()

  link.store(edit @bytes, at, width, value)
}

pub fn is_marked(bits: [u64], address: Int) -> Bool {
  0 <= address < bits.size * 64 and (bits[address / 64] >> (address % 64)) & 1 == 1
}

fn mark(edit bits: [u64], address: Size) {
  proved require address < bits.size * 64
  claim never panics
  claim every other: Address {
    is_marked(bits, other) == (other == address or is_marked(old bits, other))
  }

  bits[address / 64] |= u64(1) << (address % 64)
}

fn unmark(edit bits: [u64], address: Size) {
  proved require address < bits.size * 64
  claim never panics
  claim every other: Address {
    is_marked(bits, other) == (other != address and is_marked(old bits, other))
  }

  bits[address / 64] &= ~(u64(1) << (address % 64))
}
