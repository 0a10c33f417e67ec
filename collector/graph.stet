// Finds the objects that the root reaches, and copies their shape into flat tables, so that trying
// a layout decodes nothing. Links are followed through their relay cells, which aren't kept.
import ../memory/block { Address, Block, end_address, link_address }
import ../memory/header { Header }
import ../memory/link

// Objects are numbered breadth first, so the root is 0, and the numbers don't depend on where the
// objects were. Every other object needs a byte and a link, so there are at most 32,768.
pub type Id = u16

pub const no_object: Id = 65_535

pub data Object {
  // Where it is in the heap that was traced.
  address: Address,

  // The size of its header and data, which is all that doesn't depend on the layout.
  body_size: u16,

  // Its links are targets[first_link..first_link + link_count].
  first_link: u16,
  link_count: u16,
}

pub data Graph {
  objects: List<Object>,

  // Each link's target, or no_object if it's empty.
  targets: List<Id>,

  // For each address in the heap, the reachable object that starts there, or no_object.
  ids: List<Id>,
}

pub fn Graph.trace(heap: Block) -> Graph {
  proved require heap.is_sound()
  claim result.is_valid() and result.describes(heap)
  claim never panics
  claim terminates

  var graph = Graph { objects: [], targets: [], ids: List.filled(heap.objects_end, no_object) }
  var queue = List<Address>()
  if heap.root is some(root) { _ = visit(root, edit graph.ids, edit queue) }

  while queue.get(graph.objects.size) is some(next) {
    invariant graph.objects.size <= queue.size and graph.ids.size == heap.objects_end
    invariant is_index(graph.ids, queue) and heap.root == queue.first()
    invariant every queued in queue { heap.has_object(queued) }
    invariant graph.has_unbroken_links() and graph.is_breadth_first()
    invariant queue.size == 0 or queue.size == found_count(graph.targets)
    invariant every id, object in graph.objects {
      object.address == queue[id] and object.has_shape_in(heap)
    }

    invariant every object in graph.objects {
      are_ids_of(object.links_in(graph.targets), heap.links_of(object.address), queue)
    }

    invariant every target in graph.targets { target == no_object or target < queue.size }
    invariant every id in 1..queue.size { graph.has_parent(id) }
    decreases heap.objects_end - graph.objects.size

    address = copy next
    spec (before, old_queue) = (graph, queue)
    proof objects_fit(graph, heap)
    proof heap.object_is_inside(address)
    parts = heap.parts(address)
    data_size = u16(parts.links_start - parts.data_start)
    graph.objects.push(Object {
      address,
      body_size: u16(Header { link_count: parts.link_count, data_size }.size() + data_size),
      first_link: u16(graph.targets.size),
      link_count: parts.link_count,
    })

    var at = parts.links_start
    for slot in 0..parts.link_count {
      spec added = graph.targets[before.targets.size..]

      invariant at == link_address(heap.bytes, address, slot) and graph.ids.size == heap.objects_end
      invariant graph.targets.size == before.targets.size + slot
      invariant before.targets.is_prefix_of(graph.targets) and old_queue.is_prefix_of(queue)
      invariant is_index(graph.ids, queue) and queue.size == found_count(graph.targets)
      invariant every queued in queue { heap.has_object(queued) }
      invariant are_ids_of(added, heap.links_of(address)[..slot], queue)
      invariant every id in old_queue.size..queue.size { added.has(Id(id)) }

      prove heap.is_target(heap.links_of(address)[slot])
        and at < link_address(heap.bytes, address, slot + 1) <= heap.objects_end
      target = heap.target(at).map(found => visit(found, edit graph.ids, edit queue))
      graph.targets.push(target else no_object)
      at += link.width_of(heap.bytes[at])
    }

    prove every object in before.objects {
      object.links_in(graph.targets) == object.links_in(before.targets)
    }

    prove every object in before.objects {
      graph.targets[..object.first_link] == before.targets[..object.first_link]
    }

    prove graph.targets[..before.targets.size] == before.targets
    prove graph.links_of(before.objects.size) == graph.targets[before.targets.size..]
  }

  proof objects_fit(graph, heap)
  graph
}

// Returns an object's id. One that hasn't been seen gets the next, and joins the queue.
fn visit(address: Address, edit ids: [Id], edit queue: List<Address>) -> Id {
  proved require is_index(ids, queue) and address < ids.size
  claim never panics
  claim is_index(ids, queue) and result < queue.size and queue[result] == address
  claim queue == old queue or (queue == old queue + [address] and result == (old queue).size)

  if ids[address] == no_object {
    ids[address] = Id(queue.size)
    queue.push(address)
  }

  ids[address]
}

pub fn Graph.links(self, id: Id) -> [Id] {
  claim result == @links_of(id)

  object = @objects[id]
  @targets[object.first_link..Int(object.first_link) + object.link_count]
}

pub spec fn Graph.links_of(self, id: Int) -> [Id] {
  if @objects.get(id) is some(object) { object.links_in(@targets) } else { [] }
}

spec fn Object.links_in(self, targets: [Id]) -> [Id] {
  end = @first_link + @link_count
  if end <= targets.size { targets[@first_link..end] } else { [] }
}

pub spec fn Graph.addresses(self) -> [Address] { @objects.map(object => object.address) }

// The tables agree with each other, and an earlier object links to each one but the root.
pub spec fn Graph.is_valid(self) -> Bool {
  is_index(@ids, @addresses())
    and @has_unbroken_links()
    and @is_breadth_first()
    and @objects.size < no_object
    and (every object in @objects { object.body_size > 0 })
    and @objects.sum(object => object.narrow_size()) <= link.long_reach
    and (@objects.size == 0 or @objects.size == found_count(@targets))
    and (every target in @targets { target == no_object or target < @objects.size })
    and every id in 1..@objects.size { @has_parent(id) }
}

// The first object is the heap's root, and each has the size and the links that it has there.
pub spec fn Graph.describes(self, heap: Block) -> Bool {
  heap.root == @addresses().first() and @ids.size == heap.objects_end and every object in @objects {
    heap.has_object(object.address)
      and object.has_shape_in(heap)
      and are_ids_of(object.links_in(@targets), heap.links_of(object.address), @addresses())
  }
}

spec fn Object.has_shape_in(self, heap: Block) -> Bool {
  size = heap.data_of(@address).size
  @link_count == heap.links_of(@address).size
    and size <= 65_535
    and @body_size == Header { link_count: @link_count, data_size: u16(size) }.size() + size
}

spec fn are_ids_of(ids: [Id], targets: [Address?], addresses: [Address]) -> Bool {
  ids.size == targets.size and every slot, id in ids {
    if id == no_object {
      targets[slot] is none
    } else {
      id < addresses.size and targets[slot] == addresses[id]
    }
  }
}

// Each table undoes the other.
spec fn is_index(ids: [Id], addresses: [Address]) -> Bool {
  addresses.size <= ids.size <= no_object
    and addresses.size == ids.count(id => id != no_object)
    and (every id, address in addresses { address < ids.size and ids[address] == id })
    and every address, id in ids {
      id == no_object or (id < addresses.size and addresses[id] == address)
    }
}

// Each object's links start where those of the one before it end.
spec fn Graph.has_unbroken_links(self) -> Bool {
  @targets.size == @objects.sum(object => Int(object.link_count))
    and @first_link(0) == 0
    and every id, object in @objects {
      object.first_link + object.link_count == @first_link(id + 1) <= @targets.size
    }
}

pub spec fn Graph.first_link(self, id: Int) -> Int {
  if @objects.get(id) is some(object) { object.first_link } else { @targets.size }
}

// Each object was found by the links of those before it.
spec fn Graph.is_breadth_first(self) -> Bool {
  every id, object in @objects {
    object.first_link <= @targets.size and id < found_count(@targets[..object.first_link])
  }
}

// How many objects have been found, counting the root, once these links have been followed.
pub spec fn found_count(targets: [Id]) -> Int {
  claim 1 <= result <= targets.size + 1

  last = targets.last() else return 1
  before = found_count(targets[..targets.size - 1])
  if last == before and last != no_object { before + 1 } else { before }
}

pub spec fn Graph.has_parent(self, id: Int) -> Bool {
  any parent in 0..id { @links_of(parent).any(target => target == id) }
}

pub proof fn Graph.has_just_the_reached(self, heap: Block, object: Address) {
  require @is_valid(), @describes(heap)
  claim heap.reaches(object) == (@ids.get(object) is some(id) and id != no_object)

  prove every steps: Size {
    if heap.reaches_in(object, steps) { @ids.get(object) is some(id) and id != no_object }
  } by {
    reached_is_traced(self, heap, object, steps)
  }

  if @ids.get(object) is some(id) and id != no_object { traced_is_reached(self, heap, id) }
}

proof fn reached_is_traced(graph: Graph, heap: Block, object: Address, steps: Int) {
  require graph.is_valid(), graph.describes(heap), heap.reaches_in(object, steps)
  decreases steps
  claim graph.ids.get(object) is some(id) and id != no_object

  if steps > 0 {
    prove every parent: Address {
      if heap.reaches_in(parent, steps - 1) and heap.links_of(parent).has(object) {
        graph.ids.get(object) is some(id) and id != no_object
      }
    } by {
      reached_is_traced(graph, heap, parent, steps - 1)

      // The parent was traced, and so was each of its links.
      prove are_ids_of(graph.links_of(graph.ids[parent]), heap.links_of(parent), graph.addresses())
    }
  }
}

proof fn traced_is_reached(graph: Graph, heap: Block, id: Int) {
  spec object = graph.objects[id].address

  require graph.is_valid(), graph.describes(heap), 0 <= id < graph.objects.size
  decreases id

  claim any steps in 0..=id { heap.reaches_in(object, steps) }

  if id == 0 {
    prove heap.reaches_in(object, 0)
  } else {
    prove every parent in 0..id {
      if graph.links_of(parent).any(target => target == id) {
        any steps in 0..=id { heap.reaches_in(object, steps) }
      }
    } by {
      traced_is_reached(graph, heap, parent)
      prove heap.links_of(graph.objects[parent].address).has(object)
      prove every fewer in 0..=parent {
        if heap.reaches_in(graph.objects[parent].address, fewer) {
          heap.reaches_in(object, fewer + 1)
        }
      }
    }
  }
}

// An object's size if each of its links is one byte.
pub spec fn Object.narrow_size(self) -> Int { @body_size + @link_count }

proof fn objects_fit(graph: Graph, heap: Block) {
  require heap.is_sound(), graph.has_unbroken_links()
  require graph.objects.all_distinct(object => object.address)
  require every object in graph.objects {
    heap.has_object(object.address) and object.has_shape_in(heap)
  }

  claim graph.objects.sum(object => object.narrow_size()) <= heap.objects_end
  claim graph.objects.size + graph.targets.size <= heap.objects_end

  objects_fit_below(graph.objects, heap.objects_end)
}

proof fn objects_fit_below(objects: [Object], end: Int) {
  require end >= 0, every object in objects { object.address + object.narrow_size() <= end }
  require every i in 0..objects.size {
    every j in 0..objects.size {
      if i != j and objects[i].address <= objects[j].address {
        objects[i].address + objects[i].narrow_size() <= objects[j].address
      }
    }
  }

  decreases objects.size
  claim objects.sum(object => object.narrow_size()) <= end

  if objects.find_max_by(object => object.address) is some(last) {
    objects_fit_below(objects.without(last), objects[last].address)
  }
}
