// A tiny heap of linked objects, whose links take one, two or three bytes according to distance,
// and a compacting collector that resizes the objects as it packs them.

pub module

part terms

import ./collector/graph { Graph, no_object }
import ./collector/layout { Layout, Lineup }
import ./collector/order { arrange }
import ./collector/pack { Moves }
import ./memory/block { Address, Block, Cut }
import ./memory/marks { is_marked }
import ./memory/stamps { Stamp, Stamps }

// A heap's size in bytes, which is at most 65,535 because that's how far a link can reach.
pub type Capacity = block.Capacity

// Refers to an object until it's deleted, or until the next collection. Use it only with the heap
// that it came from, since two heaps that began alike can't always tell their references apart.
pub type Ref { address: Address, stamp: Stamp }

pub Ref is Equal

pub type Refusal = full | stale_ref | no_such_link | outside_data | dropped

pub Refusal is Shown {
  fn text(self) -> Text {
    match self {
      :full => "the heap has no room for this edit"
      :stale_ref =>
        "the reference is to a deleted object, from before a collection or from another heap"
      :no_such_link => "the object has no link with that number"
      :outside_data => "the bytes don't lie within the object's data"
      :dropped => "the collection dropped the object, since the root didn't reach it"
    }
  }
}

// Even the smallest layout is larger than the heap's capacity.
pub data NoRoom { needed: Size, capacity: Capacity }

pub NoRoom is Shown {
  fn text(self) -> Text {
    "the packed heap needs {@needed} bytes, and has room for {@capacity}"
  }
}

pub type BadImage = block.BadImage

// Each object has some bytes of data and some links, which are numbered from 0.
pub type TinyHeap { block: Block, stamps: Stamps }
  // No two objects overlap, and the root and every link are empty or lead to an object.
  claim @block.is_sound()
  claim every pub method {
    @stamps.generation == old @stamps.generation and @capacity() == (old self).capacity()
  }

  // No edit puts an object where a deleted one's references would find it.
  claim every pub method { @block.keeps_retired((old self).block) }

pub TinyHeap is Equal

// The orders that a collection tries: current, depth_first, breadth_first and centered.
pub type Order = order.Order

// What a collection returns.
pub type Packed {
  pub heap: TinyHeap,

  // This is negative if widening the links took more than the garbage and relay cells gave back.
  pub readonly bytes_saved: Int,

  // The order that gave the smallest layout. In a tie, it's the first in Order.all.
  pub readonly order: Order,

  old_starts: List<u64>,
  old_stamps: Stamps,
  new_stamps: Stamps,
  moves: Moves,
}
  claim @moves.is_in_range()
  claim every object: Address {
    if is_marked(@old_starts, object) { object < @moves.ids.size }
  }

pub fn TinyHeap.new(capacity: Capacity) -> TinyHeap {
  claim result.capacity() == capacity and result.used() == 0 and result.root() is none
  claim every object: Ref { not result.has(object) }

  empty = Block.new(capacity)
  TinyHeap { stamps: Stamps.new(empty.image()), block: empty }
}

// Returns the heap as bytes to save: six of them, and then the ones that are used.
pub fn TinyHeap.image(self) -> List<u8> { @block.image() }

// Reads an image back, into a heap of any capacity that can hold it. It's a new heap, so get its
// references from its root.
pub fn TinyHeap.load(image: [u8], capacity: Capacity) -> TinyHeap fails BadImage {
  claim never panics
  claim if succeeds { result.image() == image and result.capacity() == capacity }

  loaded = Block.load(image, capacity)
  TinyHeap { stamps: Stamps.new(image), block: loaded }
}

pub fn TinyHeap.capacity(self) -> Capacity { @block.bytes.size }

// Returns how many bytes are taken, including relay cells, objects that nothing reaches, and the
// gaps that splices and deletes leave.
pub fn TinyHeap.used(self) -> Size { @block.used() }

// Returns how many relay cells there are, for links and for spliced objects. Each takes four bytes.
pub fn TinyHeap.relay_count(self) -> Size { @block.cell_count() }

// Returns the object from which all the others that matter can be reached.
pub fn TinyHeap.root(self) -> Ref? { @block.root.map(address => @ref_to(address)) }

pub fn TinyHeap.set_root(edit self, object: Ref?) fails Refusal {
  claim succeeds == (old self).is_target(object)
  claim if fails { fails :stale_ref and identical(self, old self) }
  claim if succeeds { @root() == object }
  claim every other: Ref { @keeps(old self, other) }
  claim @keeps_recording(old self) and every other: Ref { @keeps_last(old self, other) }
  claim never allocates
  claim never panics

  @block.root = @address_of_any(object)
}

// Adds an object, after all the others.
pub fn TinyHeap.add(edit self, data: [u8], links: [Ref?] = []) -> Ref fails Refusal {
  spec before = old self
  spec is_valid = every target in links { before.is_target(target) }
  spec may_not_fit = before.used() + 5 + data.size + 3 * links.size > before.capacity()

  claim if is_valid { succeeds or (fails :full and may_not_fit) } else { fails :stale_ref }
  claim if fails { identical(self, before) }
  claim if succeeds { @has(result) and not before.has(result) }
  claim if succeeds { @data_of(result) == data and @links_of(result) == links }
  claim if succeeds and links.is_empty() { @is_recording(result) }
  claim if succeeds { @is_last(result) }

  // Nothing else changes.
  claim @root() == before.root()
  claim if succeeds {
    every other: Ref { other == result or @keeps(before, other) }
  }

  claim never allocates
  claim never panics

  for target in links { _ = @address_of_any(target) }
  address = @block.add(data, links, address_in) else fail :full
  @stamps.note_added(address, @block.bytes[address..@block.objects_end])
  prove every other: Address {
    if before.block.has_object(other) { other < address and @ref_to(other) == before.ref_to(other) }
  }

  prove every other: Ref { other == @ref_to(address) or @keeps(before, other) } by {
    if before.has(other) { linked_refs_are_kept(before, self, other) }
  }

  @ref_to(address)
}

pub fn TinyHeap.data(self, object: Ref) -> [u8] fails Refusal {
  claim if @has(object) { succeeds and result == @data_of(object) } else { fails :stale_ref }
  claim never allocates
  claim never panics

  parts = @block.parts(@address_of(object))
  @block.bytes[parts.data_start..parts.links_start]
}

// Overwrites part of an object's data.
pub fn TinyHeap.set_data(edit self, object: Ref, offset: Int, data: [u8]) fails Refusal {
  spec before = old self
  spec old_data = before.data_of(object)

  claim succeeds == (before.has(object) and 0 <= offset <= old_data.size - data.size)
  claim if before.has(object) { succeeds or fails :outside_data } else { fails :stale_ref }
  claim if fails { identical(self, before) }
  claim if succeeds {
    @data_of(object) == old_data[..offset] + data + old_data[offset + data.size..]
  }

  // Nothing else changes.
  claim if succeeds {
    @has(object) and @links_of(object) == before.links_of(object)
  }

  claim @root() == before.root() and every other: Ref { other == object or @keeps(before, other) }
  claim @keeps_recording(before) and every other: Ref { @keeps_last(before, other) }
  claim never allocates
  claim never panics

  size = @data(object).size
  if not 0 <= offset <= size - data.size { fail :outside_data }
  @block.set_data(object.address, offset, data)
}

// Removes some of an object's data, and inserts other bytes in its place. It stays the same object,
// so references and links to it lead to the new data.
pub fn TinyHeap.splice_data(edit self, object: Ref, offset: Int, remove_count: Int, data: [u8] = [])
    fails Refusal {
  spec before = old self
  spec old_data = before.data_of(object)
  spec link_count = before.links_of(object).size
  spec is_valid = before.has(object) and is_range(offset, remove_count, old_data.size)
  spec new_size = old_data.size - remove_count + data.size
  spec room = block.usual_room(new_size, link_count)

  claim if is_valid {
    succeeds or (fails :full and before.used() + room > before.capacity())
  } else if before.has(object) {
    fails :outside_data
  } else {
    fails :stale_ref
  }

  claim if fails { identical(self, before) }
  claim if succeeds {
    @data_of(object) == old_data[..offset] + data + old_data[offset + remove_count..]
  }

  // It's the same object, and nothing else changes.
  claim if succeeds {
    @has(object) and @links_of(object) == before.links_of(object)
  }

  claim @root() == before.root() and every other: Ref { other == object or @keeps(before, other) }

  claim if succeeds { @used() <= before.used() + room }
  claim if succeeds and not data.is_empty() { @relay_count() <= before.relay_count() + 1 }

  // However full the heap is, data can be overwritten, and an object with no links can be
  // shortened.
  claim if is_valid
      and (new_size == old_data.size or (new_size < old_data.size and link_count == 0)) {
    succeeds and @used() <= before.used()
  }

  // A removal only needs and takes a relay cell for each link whose target it puts out of reach.
  spec cells = before.block.pushed_out(object.address, 0, remove_count)
  claim if is_valid and data.is_empty() { @needed_at_most(before, 4 * cells, succeeds) }
  claim if succeeds and data.is_empty() { @relay_count() <= before.relay_count() + max(cells, 1) }

  // Recording a macro needs and takes only the bytes that it gains, and can then carry on.
  spec gain = block.unlinked_size(new_size) - block.unlinked_size(old_data.size)
  claim if is_valid and before.is_recording(object) and new_size > old_data.size {
    if succeeds {
      @used() <= before.used() + gain
    } else {
      before.used() + gain > before.capacity()
    }
  }

  claim if succeeds and new_size > old_data.size and link_count == 0 { @is_recording(object) }
  claim never allocates
  claim never panics

  parts = @block.parts(@address_of(object))
  size = parts.links_start - parts.data_start
  if not (0 <= offset <= size and 0 <= remove_count <= size - offset) { fail :outside_data }

  cut = Cut { field: :data, start: offset, removed: remove_count, inserted: data.size }
  if not @block.splice_data(object.address, parts, cut, data) { fail :full }
}

pub fn TinyHeap.link_count(self, object: Ref) -> Size fails Refusal {
  claim if @has(object) { succeeds and result == @links_of(object).size } else { fails :stale_ref }
  claim never allocates
  claim never panics

  @block.parts(@address_of(object)).link_count
}

// Returns the target of one of an object's links, or none if that link is empty.
pub fn TinyHeap.link(self, object: Ref, slot: Int) -> Ref? fails Refusal {
  claim succeeds == (@has(object) and 0 <= slot < @links_of(object).size)
  claim if @has(object) { succeeds or fails :no_such_link } else { fails :stale_ref }
  claim if succeeds { result == @links_of(object)[slot] and @is_target(result) }
  claim never allocates
  claim never panics

  at = @block.find_link(@address_of(object), slot) else fail :no_such_link
  @block.target(at).map(address => @ref_to(address))
}

// Points one of an object's links to a new target, or empties it. If the link is too narrow to
// reach that far, it goes through a relay cell until it's set again or the heap is collected.
pub fn TinyHeap.set_link(edit self, object: Ref, slot: Int, target: Ref?) fails Refusal {
  spec before = old self
  spec old_links = before.links_of(object)
  spec is_valid = before.has(object) and 0 <= slot < old_links.size and before.is_target(target)
  spec has_no_room = before.used() + 4 > before.capacity()

  // A valid edit is only refused if it needs a new relay cell, and there's no room for one.
  claim if is_valid {
    if before.needs_new_cell(object, slot, target) and has_no_room { fails :full } else { succeeds }
  } else if before.has(object) and not 0 <= slot < old_links.size {
    fails :no_such_link
  } else {
    fails :stale_ref
  }

  // However full the heap is, a link can be cut, so that a collection can make room.
  claim if is_valid and target is none { succeeds }

  claim if fails { identical(self, before) }
  claim if succeeds { @links_of(object) == old_links.with_item_at(slot, target) }

  // Nothing else changes.
  claim if succeeds { @has(object) and @data_of(object) == before.data_of(object) }
  claim @root() == before.root() and every other: Ref { other == object or @keeps(before, other) }
  claim @keeps_recording(before) and every other: Ref { @keeps_last(before, other) }
  claim never allocates
  claim never panics

  count = @link_count(object)
  if not 0 <= slot < count { fail :no_such_link }
  if not @block.set_link(object.address, slot, @address_of_any(target)) { fail :full }
}

// Removes some of an object's links, and inserts links to these targets in their place. Later links
// are renumbered, and keep their targets. It stays the same object.
pub fn TinyHeap.splice_links(
  edit self,
  object: Ref,
  slot: Int,
  remove_count: Int,
  targets: [Ref?] = [],
) fails Refusal {
  spec before = old self
  spec old_links = before.links_of(object)
  spec is_inside = is_range(slot, remove_count, old_links.size)
  spec is_valid = before.has(object)
    and is_inside
    and every target in targets { before.is_target(target) }
  spec new_count = old_links.size - remove_count + targets.size
  spec room = block.usual_room(before.data_of(object).size, new_count)

  claim if is_valid {
    succeeds or (fails :full and before.used() + room > before.capacity())
  } else if before.has(object) and not is_inside {
    fails :no_such_link
  } else {
    fails :stale_ref
  }

  claim if fails { identical(self, before) }
  claim if succeeds {
    @links_of(object) == old_links[..slot] + targets + old_links[slot + remove_count..]
  }

  // It's the same object, and nothing else changes.
  claim if succeeds { @has(object) and @data_of(object) == before.data_of(object) }
  claim @root() == before.root() and every other: Ref { other == object or @keeps(before, other) }

  claim if succeeds { @used() <= before.used() + room }
  claim if succeeds and not targets.is_empty() { @relay_count() <= before.relay_count() + 1 }

  claim if is_valid and remove_count == 0 and targets.is_empty() {
    succeeds and identical(self, before)
  }

  // A removal only needs and takes a relay cell for each link whose target it puts out of reach.
  spec gap = before.block.size_of_links(object.address, slot, remove_count)
  spec cells = before.block.pushed_out(object.address, slot + remove_count, gap)
  claim if is_valid and targets.is_empty() { @needed_at_most(before, 4 * cells, succeeds) }
  claim if succeeds and targets.is_empty() { @relay_count() <= before.relay_count() + cells }

  // However full the heap is, and however large the object, its last links can be removed.
  claim if is_valid and targets.is_empty() and slot + remove_count == old_links.size {
    succeeds and @used() <= before.used()
  }

  claim never allocates
  claim never panics

  parts = @block.parts(@address_of(object))
  count = Int(parts.link_count)
  if not (0 <= slot <= count and 0 <= remove_count <= count - slot) { fail :no_such_link }
  for target in targets { _ = @address_of_any(target) }

  cut = Cut { field: :links, start: slot, removed: remove_count, inserted: targets.size }
  if not @block.splice_links(object.address, parts, cut, targets, address_in) { fail :full }
}

// Deletes an object, and empties the root and every link if they lead to it. The objects that it
// links to stay. References to it are stale from now on.
pub fn TinyHeap.delete(edit self, object: Ref) fails Refusal {
  spec before = old self
  spec room = if before.is_last(object) {
    before.data_of(object).size + before.links_of(object).size
  } else {
    0
  }

  claim if before.has(object) { succeeds } else { fails :stale_ref and identical(self, before) }

  // It's gone, and nothing leads to it.
  claim not @has(object) and @root() != object
  claim every other: Ref {
    if @has(other) { not @links_of(other).has(object) }
  }

  // Every edit keeps its address retired, so the reference is refused from now on.
  claim if succeeds { @block.is_retired(object.address) }

  // Nothing else changes.
  claim @root() == if before.root() == object { none } else { before.root() }
  claim if succeeds {
    every other: Ref {
      other == object or @keeps_all_but_links_to(object, before, other)
    }
  }

  // Each cell that's given back frees four bytes, and the last object's room is free at once.
  claim @relay_count() <= before.relay_count()
  claim @used() <= before.used() - 4 * (before.relay_count() - @relay_count()) - room
  claim every other: Ref { other == object or @keeps_last(before, other) }
  claim every other: Ref {
    if other != object and before.is_recording(other) { @is_recording(other) }
  }

  claim never allocates
  claim never panics
  claim terminates

  address = @address_of(object)
  proof @block.object_is_inside(address)
  @block.delete(address)
}

// Returns a new heap with just the objects that the root reaches, and no relay cells. This one is
// left as it is.
pub fn TinyHeap.collect(self) -> Packed fails NoRoom {
  claim if succeeds {
    result.heap.relay_count() == 0 and result.heap.capacity() == @capacity()
  }

  claim if succeeds { result.bytes_saved == @used() - result.heap.used() }

  // No edit changes the generation, so an old reference is refused from now on.
  claim if succeeds { result.heap.stamps.generation > @stamps.generation }
  claim if succeeds {
    every object: Ref { not (@has(object) and result.heap.has(object)) }
  }

  // Just the objects that the root reaches are kept, and every link reaches the same one as before.
  claim if succeeds { result.heap.root() == result.new_ref(@root()) }
  claim if succeeds {
    every object: Ref {
      if @has(object) { result.has_moved(self, object) }
    }
  }

  // No two objects become one, and the packed heap has no others.
  claim if succeeds {
    every one: Ref, other: Ref {
      if @has(one) and @has(other) and one != other and result.new_ref(one) is not none {
        result.new_ref(one) != result.new_ref(other)
      }
    }
  }

  claim if succeeds {
    every moved: Ref {
      if result.heap.has(moved) {
        any object: Ref { @has(object) and result.new_ref(object) == moved }
      }
    }
  }

  // `moved` calls just those references stale that this heap does. So no other object, such as one
  // that's added later, is mistaken for garbage.
  claim if succeeds {
    every object: Ref { result.knows(object) == @has(object) }
  }

  // No layout in any of the orders is smaller, whatever widths it gives its links, and none in an
  // earlier order is as small. A collection only fails if none of them fits.
  spec traced = Graph.trace(@block)
  claim every order: Order {
    if arrange(traced, order) returns sequence {
      lineup = Lineup { graph: traced, sequence }
      if succeeds {
        lineup.loses_to(result.heap.used(), Int(order) < Int(result.order))
      } else {
        lineup.takes_at_least(@capacity() + 1)
      }
    }
  }

  // The winner is a layout in the order that it names.
  claim if succeeds {
    Lineup { graph: traced, sequence: arrange(traced, result.order) }.can_take(result.heap.used())
  }

  // Counting the collections is all that could panic, after 2^63 of them.
  claim never panics except [Stamps.next]
  claim terminates

  graph = Graph.trace(@block)
  layout = Layout.smallest(graph)
  if layout.size > @capacity() { fail NoRoom { needed: layout.size, capacity: @capacity() } }

  proof layout.is_inside_its_size(graph)
  new_stamps = @stamps.next(@image())
  heap = TinyHeap { block: pack.write(@block, graph, layout), stamps: new_stamps }
  packed = Packed {
    bytes_saved: @used() - heap.used(),
    heap,
    order: layout.order,
    old_starts: @block.starts,
    old_stamps: @stamps,
    new_stamps,
    moves: Moves { ids: graph.ids, addresses: layout.addresses },
  }

  prove every object: Ref {
    if @has(object) { packed.has_moved(self, object) }
  } by {
    object_has_moved(packed, self, object)
  }

  prove every address: Address {
    if packed.moves.of(address) is some(moved) {
      @has(@ref_to(address)) and packed.new_ref(@ref_to(address)) == packed.heap.ref_to(moved)
    }
  }

  packed
}

// Turns a reference from the heap that was collected into one for the packed heap. It fails with
// :dropped if the root didn't reach the object, as with one that was added and not yet linked.
pub fn Packed.moved(self, object: Ref) -> Ref fails Refusal {
  claim if not @knows(object) {
    fails :stale_ref
  } else if @new_ref(object) is some(kept) {
    succeeds and result == kept
  } else {
    fails :dropped
  }

  claim never panics

  if not object.is_in(@old_starts, @old_stamps) { fail :stale_ref }
  id = @moves.ids[object.address]
  if id == no_object { fail :dropped }
  address = Address(@moves.addresses[id])
  Ref { address, stamp: @new_stamps.at(address) }
}

// Moving a reference gives the same object, and is only refused if the root didn't reach one by it.
pub proof fn moving_keeps_the_object(heap: TinyHeap, object: Ref) {
  claim if heap.collect() returns packed {
    if packed.moved(object) returns moved {
      heap.has(object)
        and packed.heap.has(moved)
        and packed.heap.data_of(moved) == heap.data_of(object)
    }
  }

  claim if heap.collect() returns packed {
    if packed.moved(object) fails _ {
      not (heap.has(object) and heap.block.reaches(object.address))
    }
  }
}

fn TinyHeap.ref_to(self, address: Address) -> Ref { Ref { address, stamp: @stamps.at(address) } }

fn TinyHeap.address_of(self, object: Ref) -> Address fails Refusal {
  if not @has(object) { fail :stale_ref }
  object.address
}

fn TinyHeap.address_of_any(self, object: Ref?) -> Address? fails Refusal { @address_of(try object) }

// Gives the block a target's address, once the reference has been checked.
fn address_in(target: Ref?) -> Address? { target?.address }

fn TinyHeap.has(self, object: Ref) -> Bool {
  // Generations only rise, so no later collection can bring an old reference back.
  claim if result { object.stamp.generation == @stamps.generation }

  object.is_in(@block.starts, @stamps)
}

// Whether the heap that has these stamps, and whose objects start here, accepts the reference.
fn Ref.is_in(self, starts: [u64], stamps: Stamps) -> Bool {
  @stamp == stamps.at(@address) and is_marked(starts, @address)
}
