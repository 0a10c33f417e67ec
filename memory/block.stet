// The heap's memory, by raw addresses. Objects fill it from the bottom, and relay cells from the
// top.
//
// A link can't grow where it is, so one that's too narrow for a new target is marked as relayed,
// and the target goes in a relay cell.
//
// An object keeps its address until it's collected, but its contents can move to a higher one. It
// then leaves a stub, which is a zero byte that acts as a relayed link: its cell leads to the
// contents. The root, links and references all still lead to the stub. A zero byte with no cell is
// just the header of an empty object.
//
// Each kind of edit has a part of its own, and so does the table of cells.
part add
part cells
part cells_proofs
part close_up
part close_up_proofs
part contents
part delete
part delete_proofs
part image
part image_proofs
part lemmas
part rewrite
part rewrite_proofs
part runs
part runs_proofs
part set
part splice
part splice_proofs

import ./header { Header }
import ./link { Link }
import ./marks { is_marked, mark, unmark }

// A three-byte link reaches from any byte of this many to any other.
pub type Capacity = Int where 0 <= it <= link.long_reach

pub type Address = u16

// The header of an object with no data and no links. It's also a stub, and each byte of a gap.
const empty_header = 0

// Where the parts of one object are. Its data ends where its links start.
pub data Parts { start: Address, data_start: Size, links_start: Size, link_count: u16 }

pub type Block {
  pub readonly bytes: List<u8>,

  // One bit for each address, which is set if it's an object's. It isn't set for moved contents.
  pub readonly starts: List<u64>,

  pub readonly objects_end: Capacity,
  pub readonly cells_start: Capacity,
  pub root: Address?,
} where objects_end <= cells_start <= bytes.size <= link.long_reach

pub Block is Equal

pub fn Block.new(capacity: Capacity) -> Block {
  claim result.is_sound() and every object: Address { not result.has_object(object) }

  Block {
    bytes: List.filled(capacity, u8(0)),
    starts: List.filled(capacity.ceil_div(64), u64(0)),
    objects_end: 0,
    cells_start: capacity,
    root: none,
  }
}

pub fn Block.free(self) -> Size { @cells_start - @objects_end }

pub fn Block.used(self) -> Size { @bytes.size - @free() }

pub fn Block.has_object(self, address: Address) -> Bool { is_marked(@starts, address) }

pub fn Block.parts(self, object: Address) -> Parts {
  proved require @is_well_formed() and @has_object(object)
  claim never panics
  claim result.start == @start_of(object)
  claim result.data_start == data_address(@bytes, result.start)
  claim result.links_start == link_address(@bytes, result.start, 0)
  claim result.link_count == @links_of(object).size

  start = if @bytes[object] == empty_header { @follow_stub(object) } else { object }
  Header { link_count, data_size } = header.load(@bytes, start)
  data_start = Int(start) + header.size_of(@bytes[start])
  Parts { start, data_start, links_start: data_start + data_size, link_count }
}

fn Block.follow_stub(self, object: Address) -> Address {
  proved require @has_sorted_cells()
  claim result == @start_of(object)

  cell = @find_cell(object)
  has_moved = cell + cell_size <= @bytes.size and cell_owner(@bytes, cell) == object
  if has_moved { cell_target(@bytes, cell) } else { object }
}

// Returns the address of one of an object's links. They vary in width, so this steps over the
// earlier ones.
pub fn Block.find_link(self, object: Address, slot: Int) -> Address? {
  proved require @is_well_formed() and @has_object(object)
  claim never panics
  claim (result is not none) == (0 <= slot < @links_of(object).size)
  claim if result is some(at) {
    at == link_address(@bytes, @start_of(object), slot)
      and at + width_at(@bytes, at) <= @objects_end
  }

  parts = @parts(object)
  if not 0 <= slot < parts.link_count { return none }

  proof links_are_inside(@bytes, parts.start)
  Address(@skip_links(parts.links_start, slot))
}

fn Block.skip_links(self, first: Size, count: Size) -> Size {
  proved require past_links(@bytes, first, count) <= @bytes.size
  claim result == past_links(@bytes, first, count)
  claim never panics

  var at = first
  for passed in 0..count {
    proof links_are_apart(@bytes, first, passed, count)
    at += link.width_of(@bytes[at])
  }

  at
}

// Returns the object that the link at this address leads to.
pub fn Block.target(self, at: Size) -> Address? {
  proved require @has_sorted_cells() and @leads_to(at) != nowhere
  proved require at + width_at(@bytes, at) <= @objects_end
  claim result == @leads_to(at)
  claim never panics

  match link.load(@bytes, at) {
    :empty => none
    :direct(distance) => Address(at + distance)
    :relayed => cell_target(@bytes, @find_cell(at))
  }
}

// Wipes bytes that an object no longer uses. In an image, a gap then reads as empty objects.
fn Block.leave_gap(edit self, from: Size, to: Size) { @bytes[from..to].fill(empty_header) }
