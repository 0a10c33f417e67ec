// The heap's memory, by raw addresses. Objects fill it from the bottom, with no gaps.
import ./header { Header }
import ./link { Link }

// A three-byte link reaches from any byte of this many to any other.
pub type Capacity = Int where 0 <= it <= link.long_reach

pub type Address = u16

// Where the parts of one object are. Its data ends where its links start.
pub data Parts { data_start: Size, links_start: Size, link_count: u16 }

pub type Block {
  pub readonly bytes: List<u8>,

  // One bit for each address, which is set if an object starts there.
  starts: List<u64>,

  pub readonly objects_end: Capacity,
  pub root: Address?,
} where objects_end <= bytes.size <= link.long_reach

pub Block is Equal

pub fn Block.new(capacity: Capacity) -> Block {
  Block {
    bytes: List.filled(capacity, u8(0)),
    starts: List.filled(capacity.ceil_div(64), u64(0)),
    objects_end: 0,
    root: none,
  }
}

pub fn Block.used(self) -> Size { @objects_end }

pub fn Block.free(self) -> Size { @bytes.size - @used() }

pub fn Block.has_object(self, address: Int) -> Bool {
  0 <= address < @objects_end and (@starts[address / 64] >> (address % 64)) & 1 == 1
}

pub fn Block.parts(self, object: Address) -> Parts {
  Header { link_count, data_size } = header.load(@bytes, object)
  data_start = Int(object) + header.size_of(@bytes[object])
  Parts { data_start, links_start: data_start + data_size, link_count }
}

// Returns the address of one of an object's links. They vary in width, so this steps over the
// earlier ones.
pub fn Block.find_link(self, object: Address, slot: Int) -> Size? {
  parts = @parts(object)
  if not 0 <= slot < parts.link_count { return none }

  var at = parts.links_start
  for _ in 0..slot { at += link.width_of(@bytes[at]) }
  at
}

// Returns the object that the link at this address leads to.
pub fn Block.target(self, at: Size) -> Address? {
  match link.load(@bytes, at) {
    :empty => none
    :direct(distance) => Address(at + distance)
    :relayed => panic("nothing makes a relay cell yet")
  }
}

// Adds an object after the others, with each link as narrow as its target allows. Returns none if
// there's no room.
pub fn Block.add(edit self, data: [u8], link_count: Size, target: fn(Int) -> Address?) -> Address? {
  counts = Header { link_count: try u16.of(link_count), data_size: try u16.of(data.size) }
  start = @objects_end
  data_start = start + counts.size()
  links_start = data_start + data.size

  var end = links_start
  for slot in 0..link_count { end += link.between(end, target(slot)).narrowest_width() }
  if end - start > @free() { return none }

  header.store(edit @bytes, start, counts)
  @bytes[data_start..links_start].copy_from(data)
  var at = links_start
  for slot in 0..link_count {
    value = link.between(at, target(slot))
    link.store(edit @bytes, at, value.narrowest_width(), value)
    at += value.narrowest_width()
  }

  @starts[start / 64] |= u64(1) << (start % 64)
  @objects_end = end
  Address(start)
}
