// Makes the same edits and collections in a heap and in a plain list of objects.
import random
import shortlinks { Capacity, NoRoom, Order, Ref, Refusal, TinyHeap }
import ./plain { Object }
import ./stored { Stored, count_out_of_reach, root_links }

pub data Session {
  heap: TinyHeap,
  objects: List<Object> = [],
  root: Int? = none,

  // The heap's reference to each of the objects.
  refs: List<Ref> = [],

  // The objects that have been spliced since the last collection.
  spliced: Set<Int> = Set(),

  // The object that was last added or lengthened, if there's been no other splice since.
  recording: Int? = none,

  // The object that was last added, if there's been no splice or collection since.
  last_added: Int? = none,

  // The references to the objects that have been deleted.
  deleted: List<Ref> = [],
}

pub fn Session.new(capacity: Capacity) -> Session { Session { heap: TinyHeap.new(capacity) } }

pub fn Session.add(edit self, data: [u8], links: [Int?]) {
  @refs.push(@heap.add(data, links.map(target => @ref_to(target))))
  @objects.push(Object { data, links })
  @recording = @objects.size - 1
  @last_added = @objects.size - 1
}

pub fn Session.set_link(edit self, object: Int, slot: Int, target: Int?) {
  @heap.set_link(@refs[object], slot, @ref_to(target))
  @objects[object].links[slot] = target
}

pub fn Session.set_root(edit self, object: Int?) {
  @heap.set_root(@ref_to(object))
  @root = object
}

// What a splice may take, and the most that it may need to be free.
data Room { most: Int, is_exact: Bool = false }

fn usual_room(after: Object) -> Room { Room { most: 9 + after.data.size + 3 * after.links.size } }

// A removal needs a relay cell for each later link that it puts out of reach, within the usual
// room.
fn removal_room(after: Object, later: [Stored], gap: Int) -> Room {
  Room { most: min(4 * count_out_of_reach(later, gap), usual_room(after).most) }
}

// An image only says where its root is, so this makes the object the root of a copy.
fn Session.stored_links(self, object: Int) -> List<Stored> {
  var heap = copy @heap
  heap.set_root(@refs[object])
  root_links(heap.image())
}

// Makes a splice, unless it's refused for lack of room. Returns whether it was made.
fn Session.splice(
  edit self,
  object: Int,
  take after: Object,
  room: Room,
  splice: fn(edit TinyHeap) fails Refusal,
) -> Bool {
  before = @heap
  splice(edit @heap) catch e {
    expect e == :full and before.capacity() - before.used() < room.most and @heap == before
    return false
  }

  taken = @heap.used() - before.used()
  expect if room.is_exact { taken == room.most } else { taken <= room.most }
  @objects[object] = after
  @spliced.add(object)
  @recording = none
  @last_added = none
  true
}

pub fn Session.splice_data(edit self, object: Int, offset: Int, remove_count: Int, bytes: [u8]) {
  before = @objects[object]
  data = before.data[..offset] + bytes + before.data[offset + remove_count..]
  after = Object { data, links: before.links }
  gain = bytes.size - remove_count
  room = if gain == 0 or (gain < 0 and before.links.is_empty()) {
    Room { most: 0 }
  } else if bytes.is_empty() {
    removal_room(after, @stored_links(object), remove_count)
  } else if gain > 0 and before.links.is_empty() and @recording == object {
    Room { most: plain.body(after).size - plain.body(before).size, is_exact: true }
  } else {
    usual_room(after)
  }

  ref = @refs[object]
  is_made = @splice(object, after, room, (edit heap) => {
    heap.splice_data(ref, offset, remove_count, bytes)
  })

  if is_made and gain > 0 { @recording = object }
}

pub fn Session.splice_links(edit self, object: Int, slot: Int, remove_count: Int, targets: [Int?]) {
  Object { data, links } = @objects[object]
  after = Object { data, links: links[..slot] + targets + links[slot + remove_count..] }
  room = if targets.is_empty() {
    old_links = @stored_links(object)
    gap = old_links[slot..slot + remove_count].sum(link => link.width)
    removal_room(after, old_links[slot + remove_count..], gap)
  } else {
    usual_room(after)
  }

  ref = @refs[object]
  refs = targets.map(target => @ref_to(target))
  _ = @splice(object, after, room, (edit heap) => heap.splice_links(ref, slot, remove_count, refs))
}

pub fn Session.empty_every_link(edit self) {
  for object in 0..@objects.size {
    for slot in 0..@objects[object].links.size { @set_link(object, slot, none) }
  }
}

pub fn Session.delete(edit self, object: Int) {
  before = @heap
  link_cells = @count_cells_of_links_touching(object)
  @heap.delete(@refs[object])

  // Only a spliced object can have a cell of its own.
  cells = before.relay_count() - @heap.relay_count()
  expect link_cells <= cells <= link_cells + Int(@spliced.has(object))
  Object { data, links } = @objects.remove(object)
  room = if @last_added == object { data.size + links.size } else { 0 }
  expect @heap.used() <= before.used() - 4 * cells - room

  @deleted.push(@refs.remove(object))
  for edit other in @objects {
    other.links = other.links.map(target => position_without(object, target))
  }

  @root = position_without(object, @root)
  @recording = position_without(object, @recording)
  @last_added = position_without(object, @last_added)
  @spliced = Set.of(@spliced.filter_map(other => position_without(object, other)))
}

// Returns where an object is in the list once one has been removed, or none if it's that one.
fn position_without(removed: Int, object: Int?) -> Int? {
  position = try object
  if position == removed { none } else { position - Int(position > removed) }
}

// Empties an object's links and those that lead to it, one by one in a copy of the heap.
fn Session.count_cells_of_links_touching(self, object: Int) -> Int {
  var heap = copy @heap
  for i, source in @objects {
    for slot, target in source.links {
      if i == object or target == object { heap.set_link(@refs[i], slot, none) }
    }
  }

  @heap.relay_count() - heap.relay_count()
}

fn Session.ref_to(self, object: Int?) -> Ref? { @refs[try object] }

// Which edits a random session draws. Every mix adds objects, and sets data, links and the root.
pub table Mix | has_splices: Bool | has_deletes: Bool {
  basic       | false             | false
  splicing    | true              | false
  deleting    | true              | true
}

// Where the mix has them, a fifth of the edits are deletes, and half of the rest are splices.
pub fn Session.edit_at_random(edit self, edit rng: random.Rng, mix: Mix) {
  if mix.has_deletes and rng.chance(0.2) and @pick_target(edit rng) is some(object) {
    // This favors the last objects, since their room can be used again.
    @delete(if rng.chance(0.3) { @objects.size - 1 } else { object })
  } else if mix.has_splices and not @objects.is_empty() and not rng.chance(0.5) {
    @splice_at_random(edit rng)
  } else {
    // An edit may only be refused for lack of room, and then it has to change nothing.
    before = @heap
    @add_or_set_at_random(edit rng) catch e { expect e == :full and @heap == before }
  }
}

fn Session.add_or_set_at_random(edit self, edit rng: random.Rng) {
  kind = rng.below(10)
  if kind < 4 or @objects.is_empty() {
    data = rng.bytes(rng.below(if rng.chance(0.1) { 200 } else { 8 }))
    link_count = rng.below(if rng.chance(0.1) { 20 } else { 4 })
    @add(data, List.filled_by(link_count, _ => @pick_target(edit rng)))
    if @root is none or rng.chance(0.2) { @set_root(@objects.size - 1) }
    return
  }

  object = rng.below(@objects.size)
  Object { data, links } = @objects[object]
  if kind < 9 and not links.is_empty() {
    @set_link(object, rng.below(links.size), @pick_target(edit rng))
  } else {
    offset = rng.below(data.size + 1)
    bytes = rng.bytes(rng.below(data.size - offset + 1))
    @heap.set_data(@refs[object], offset, bytes)
    @objects[object].data[offset..offset + bytes.size].copy_from(bytes)
  }
}

// This favors the object that's being recorded.
fn Session.splice_at_random(edit self, edit rng: random.Rng) {
  object = if @recording is some(last) and rng.chance(0.5) {
    last
  } else {
    rng.below(@objects.size)
  }

  is_data = rng.chance(0.7)
  size = if is_data { @objects[object].data.size } else { @objects[object].links.size }
  start = rng.below(size + 1)
  removed = rng.below(size - start + 1)
  inserted = rng.below(if rng.chance(0.2) { 40 } else { 3 })
  if is_data {
    @splice_data(object, start, removed, rng.bytes(inserted))
  } else {
    @splice_links(object, start, removed, List.filled_by(inserted, _ => @pick_target(edit rng)))
  }
}

// Half of the targets are recent, as they'd be in a structure that's being built.
fn Session.pick_target(self, edit rng: random.Rng) -> Int? {
  if @objects.is_empty() or rng.chance(0.1) { return none }
  among = if rng.chance(0.5) { min(@objects.size, 4) } else { @objects.size }
  @objects.size - 1 - rng.below(among)
}

// Hangs each new object on an empty link, and points some links at objects that are there already.
pub fn Session.grow_until_full(edit self, edit rng: random.Rng) {
  most_links = rng.between(1, 6)
  most_data = rng.between(2, 40)
  sharing = [0.0, 0.1, 0.5][rng.below(3)]
  @add([], [none])
  @set_root(0)
  var vacant: List<(Int, Int)> = [(0, 0)]
  loop {
    object = @objects.size
    link_count = 1 + rng.below(most_links)
    links = List.filled_by(link_count, slot => {
      if slot > 0 and rng.chance(sharing) { some(rng.below(object)) } else { none }
    })

    @add(rng.bytes(rng.below(most_data)), links) catch :full { return }
    (parent, parent_slot) = vacant.swap_remove(rng.below(vacant.size))
    @set_link(parent, parent_slot, object) catch :full { return }
    for slot, target in links {
      if target is none { vacant.push((object, slot)) }
    }
  }
}

pub fn Session.expect_agreement(self) {
  expect @heap.root() == @ref_to(@root) and @heap.used() <= @heap.capacity()
  expect Set.of(@refs).size == @refs.size
  for ref in @deleted { expect @heap.data(ref) fails :stale_ref }
  for i, object in @objects {
    expect @heap.data(@refs[i]) == object.data and @heap.link_count(@refs[i]) == object.links.size
    for slot, target in object.links { expect @heap.link(@refs[i], slot) == @ref_to(target) }
  }
}

// Loads the heap's image, and walks it from the root beside the plain objects.
pub fn Session.expect_to_load_back(self) {
  loaded = TinyHeap.load(@heap.image(), @heap.capacity())
  expect loaded.image() == @heap.image()
  expect loaded.used() == @heap.used() and loaded.relay_count() == @heap.relay_count()
  var found = Map<Int, Ref>(), pending: List<(Int?, Ref?)> = [(@root, loaded.root())]
  while pending.pop() is some((object, target)) {
    expect (object is none) == (target is none)
    (some(i), some(ref)) = (object, target) else continue
    if found.get(i) is some(known) {
      expect known == ref
      continue
    }

    found[i] = ref
    expect loaded.data(ref) == @objects[i].data and loaded.link_count(ref) == @objects[i].links.size
    for slot, next in @objects[i].links { pending.push((next, loaded.link(ref, slot))) }
  }

  // The order is kept too. This has room for the layouts that a smaller heap would refuse.
  expected = plain.collect(@objects, @root)
  if expected.size <= 65_535 {
    expect TinyHeap.load(@heap.image(), 65_535).collect().heap.image() == expected.image
  }
}

// Collects both sides, and carries on with the packed heap. Returns the order that won, or none if
// no layout fit.
pub fn Session.collect(edit self) -> Order? {
  expected = plain.collect(@objects, @root)
  capacity = @heap.capacity()
  if expected.size > capacity {
    expect @heap.collect() fails NoRoom { needed: expected.size, capacity }
    return none
  }

  packed = @heap.collect()
  expect packed.order == expected.order and packed.heap.image() == expected.image
  expect packed.heap.relay_count() == 0 and packed.heap.capacity() == capacity
  expect packed.bytes_saved == @heap.used() - expected.size

  // Only widening a link that had a relay cell can make a heap grow.
  expect packed.bytes_saved >= 0 or @heap.relay_count() > 0

  kept = expected.sequence
  new_position = Map.of_pairs(List.filled_by(kept.size, n => (kept[n], n)))
  for i, old_ref in @refs {
    if not new_position.has(i) { expect packed.moved(old_ref) fails :dropped }
    expect packed.heap.data(old_ref) fails :stale_ref
  }

  for ref in @deleted { expect packed.moved(ref) fails :stale_ref }

  @heap = packed.heap
  @spliced = Set()
  @recording = none
  @last_added = none
  @refs = kept.map(i => packed.moved(@refs[i]))
  @root = @root.map(root => new_position[root])
  @objects = kept.map(i => Object {
    data: @objects[i].data,
    links: @objects[i].links.map(target => target.map(found => new_position[found])),
  })

  @expect_agreement()
  packed.order
}
