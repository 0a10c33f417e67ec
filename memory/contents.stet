// What a block's bytes mean, for claims: the objects that it holds, and where their links lead.
part of block

// Where a broken link leads. No object starts there.
const nowhere: Address = 65_535

// Where an object's header is. The terms below that take bytes want this address.
pub spec fn Block.start_of(self, object: Address) -> Address {
  relayed_target(@cells(), object) else object
}

pub spec fn Block.end_of(self, object: Address) -> Int { end_address(@bytes, @start_of(object)) }

pub spec fn Block.data_of(self, object: Address) -> [u8] {
  start = data_address(@bytes, @start_of(object))
  end = link_address(@bytes, @start_of(object), 0)
  if end <= @bytes.size { @bytes[start..end] } else { [] }
}

pub spec fn Block.links_of(self, object: Address) -> [Address?] {
  opaque

  claim result.size == header_at(@bytes, @start_of(object)).link_count
  claim every slot in 0..result.size {
    result[slot] == @leads_to(link_address(@bytes, @start_of(object), slot))
  }

  range_list(0, header_at(@bytes, @start_of(object)).link_count)
    .map(slot => { @leads_to(link_address(@bytes, @start_of(object), slot)) })
}

// Whether some chain of links leads from the root to this object.
pub spec fn Block.reaches(self, object: Address) -> Bool {
  any steps: Size { @reaches_in(object, steps) }
}

pub spec fn Block.reaches_in(self, object: Address, steps: Int) -> Bool {
  decreases steps

  if steps <= 0 { return @root == object }
  any parent: Address {
    @reaches_in(parent, steps - 1) and @links_of(parent).has(object)
  }
}

// Whether the object is in both blocks or in neither, with the same place, data and links.
pub spec fn Block.keeps(self, before: Block, object: Address) -> Bool {
  @has_object(object) == before.has_object(object)
    and if @has_object(object) {
      @keeps_body(before, object) and @links_of(object) == before.links_of(object)
    }
}

// Whether the object takes the same bytes in both blocks, and has the same data.
pub spec fn Block.keeps_body(self, before: Block, object: Address) -> Bool {
  @start_of(object) == before.start_of(object)
    and @end_of(object) == before.end_of(object)
    and @data_of(object) == before.data_of(object)
}

// Whether no object has this address, and none can get it. Objects are only added at the end, and
// the end only falls back into an object's contents.
pub spec fn Block.is_retired(self, address: Address) -> Bool {
  address < @objects_end and not @has_object(address) and every object: Address {
    if @has_object(object) { not @covers(object, address) }
  }
}

pub spec fn Block.keeps_retired(self, before: Block) -> Bool {
  opaque

  every address: Address {
    if before.is_retired(address) { @is_retired(address) }
  }
}

// Whether the object ends where the free space starts.
pub spec fn Block.is_last(self, object: Address) -> Bool { @end_of(object) == @objects_end }

// Whether the object can be lengthened where it is, as a macro is while it's being recorded. It has
// no links, and ends where the free space starts.
pub spec fn Block.is_recording(self, object: Address) -> Bool {
  @links_of(object).is_empty()
    and @start_of(object) + unlinked_size(@data_of(object).size) == @objects_end
}

// The most room that a splice may need or take, if it leaves its object with these contents. That's
// enough for a copy with a long header and the widest links, and a cell for its stub.
pub spec fn usual_room(data_size: Int, link_count: Int) -> Int { 9 + data_size + 3 * link_count }

// Whether an edit took at most this many bytes, or else fewer were free.
pub spec fn Block.needed_at_most(self, before: Block, room: Int, was_made: Bool) -> Bool {
  if was_made { @used() <= before.used() + room } else { before.free() < room }
}

// The size of an object that has no links, with its header.
pub spec fn unlinked_size(data_size: Int) -> Int { header.size_for(0, data_size) + data_size }

// The root and every link are empty, or lead to an object.
pub spec fn Block.is_sound(self) -> Bool {
  @is_well_formed() and @is_target(@root) and every object: Address {
    if @has_object(object) {
      every target in @links_of(object) { @is_target(target) }
    }
  }
}

pub spec fn Block.is_target(self, target: Address?) -> Bool {
  if target is some(object) { @has_object(object) }
}

// Nothing overlaps, and the cells are in order. A block that's being packed is only this, since its
// links lead to objects that aren't there yet.
pub spec fn Block.is_well_formed(self) -> Bool {
  @starts.size * 64 >= @bytes.size
    and @has_sorted_cells()
    and (every at: Address { at < @objects_end or relayed_target(@cells(), at) is none })
    and (every object: Address {
      if @has_object(object) { @is_in_place(object) }
    })
    and every object: Address, other: Address {
      if @has_object(object) and @has_object(other) and object != other {
        not @covers(object, other) and not @covers(object, @start_of(other))
      }
    }
}

// Whether the object's contents are among the objects, and are at its address or after its stub.
spec fn Block.is_in_place(self, object: Address) -> Bool {
  object <= @start_of(object)
    and @end_of(object) <= @objects_end
    and (@start_of(object) == object or @bytes[object] == empty_header)
}

spec fn Block.covers(self, object: Address, at: Int) -> Bool {
  @start_of(object) <= at < @end_of(object)
}

spec fn Block.leads_to(self, at: Int) -> Address? {
  match link_at(@bytes, at) {
    :empty => none
    :direct(distance) => if 0 <= at + distance < nowhere { Address(at + distance) } else { nowhere }
    :relayed => relayed_target(@cells(), at) else nowhere
  }
}

// Whether the link at this address is too narrow to reach the target, and has no relay cell yet.
pub spec fn Block.needs_new_cell(self, at: Int, target: Address?) -> Bool {
  target is some(object)
    and link.fewest_bytes(object - at) > width_at(@bytes, at)
    and link_at(@bytes, at) is not :relayed
}

// How many of an object's links, from this one on, would have their targets put out of reach if
// they moved back by this many bytes.
pub spec fn Block.pushed_out(self, object: Address, slot: Int, gap: Int) -> Int {
  first = link_address(@bytes, @start_of(object), slot)
  count_pushed_out(@bytes, first, @links_of(object).size - slot, gap)
}

spec fn count_pushed_out(bytes: [u8], first: Int, count: Int, gap: Int) -> Int {
  claim 0 <= result <= max(count, 0)

  if count <= 0 { return 0 }
  count_pushed_out(bytes, first, count - 1, gap)
    + Int(is_pushed_out(bytes, past_links(bytes, first, count - 1), gap))
}

spec fn is_pushed_out(bytes: [u8], at: Int, gap: Int) -> Bool {
  link_at(bytes, at) is :direct(distance)
    and link.fewest_bytes(distance + gap) > width_at(bytes, at)
}

// How many bytes these of an object's links take.
pub spec fn Block.size_of_links(self, object: Address, slot: Int, count: Int) -> Int {
  link_address(@bytes, @start_of(object), slot + count)
    - link_address(@bytes, @start_of(object), slot)
}

// This and link_at give the code just the bytes that it reads. A proof's list may be longer than
// code can take, and a program that imports the package has to prove that it isn't.
spec fn header_at(bytes: [u8], object: Address) -> Header {
  if data_address(bytes, object) > bytes.size { return Header { link_count: 0, data_size: 0 } }
  header.load(bytes[object..data_address(bytes, object)], 0)
}

spec fn data_address(bytes: [u8], object: Address) -> Int {
  object + header.size_of(bytes.get(object) else 0)
}

pub spec fn link_address(bytes: [u8], object: Address, slot: Int) -> Int {
  past_links(bytes, data_address(bytes, object) + header_at(bytes, object).data_size, slot)
}

// Where this many links end, if they start here.
spec fn past_links(bytes: [u8], first: Int, count: Int) -> Int {
  claim result >= first + max(count, 0)

  if count <= 0 { return first }
  previous = past_links(bytes, first, count - 1)
  previous + width_at(bytes, previous)
}

pub spec fn end_address(bytes: [u8], object: Address) -> Int {
  link_address(bytes, object, header_at(bytes, object).link_count)
}

spec fn width_at(bytes: [u8], at: Int) -> Int { link.width_of(bytes.get(at) else 0) }

spec fn link_at(bytes: [u8], at: Int) -> Link {
  end = at + width_at(bytes, at)
  if 0 <= at and end <= bytes.size { link.load(bytes[at..end], 0) } else { :empty }
}
