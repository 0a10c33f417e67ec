// Finds the objects that the root reaches, and copies their shape into flat tables, so that trying
// a layout decodes nothing. Links are followed through their relay cells, which aren't kept.
part graph_proofs

import ../memory/block { Address, Block, end_address, link_address }
import ../memory/header { Header }
import ../memory/link

// Objects are numbered breadth first, so the root is 0, and the numbers don't depend on where the
// objects were. Every other object needs a byte and a link, so there are at most 32,768.
pub type Id = u16

pub const no_object: Id = 65_535

pub data Object {
  // Where it is in the heap that was traced.
  address: Address,

  // The size of its header and data, which is all that doesn't depend on the layout.
  body_size: u16,

  // Its links are targets[first_link..first_link + link_count].
  first_link: u16,
  link_count: u16,
}

pub data Graph {
  objects: List<Object>,

  // Each link's target, or no_object if it's empty.
  targets: List<Id>,

  // For each address in the heap, the reachable object that starts there, or no_object.
  ids: List<Id>,
}

pub fn Graph.trace(heap: Block) -> Graph {
  proved require heap.is_sound()
  claim result.is_valid() and result.describes(heap)
  claim never panics
  claim terminates

  var graph = Graph { objects: [], targets: [], ids: List.filled(heap.objects_end, no_object) }
  var queue = List<Address>()
  if heap.root is some(root) { _ = visit(root, edit graph.ids, edit queue) }

  while queue.get(graph.objects.size) is some(next) {
    invariant graph.objects.size <= queue.size and graph.ids.size == heap.objects_end
    invariant is_index(graph.ids, queue) and heap.root == queue.first()
    invariant every queued in queue { heap.has_object(queued) }
    invariant graph.has_unbroken_links() and graph.is_breadth_first()
    invariant queue.size == 0 or queue.size == found_count(graph.targets)
    invariant every id, object in graph.objects {
      object.address == queue[id] and object.has_shape_in(heap)
    }

    invariant every object in graph.objects {
      are_ids_of(object.links_in(graph.targets), heap.links_of(object.address), queue)
    }

    invariant every target in graph.targets { target == no_object or target < queue.size }
    invariant every id in 1..queue.size { graph.has_parent(id) }
    decreases heap.objects_end - graph.objects.size

    address = copy next
    spec (before, old_queue) = (graph, queue)
    proof objects_fit(graph, heap)
    proof heap.object_is_inside(address)
    parts = heap.parts(address)
    data_size = u16(parts.links_start - parts.data_start)
    graph.objects.push(Object {
      address,
      body_size: u16(Header { link_count: parts.link_count, data_size }.size() + data_size),
      first_link: u16(graph.targets.size),
      link_count: parts.link_count,
    })

    var at = parts.links_start
    for slot in 0..parts.link_count {
      spec added = graph.targets[before.targets.size..]

      invariant at == link_address(heap.bytes, parts.start, slot)
        and graph.ids.size == heap.objects_end
      invariant graph.targets.size == before.targets.size + slot
      invariant before.targets.is_prefix_of(graph.targets) and old_queue.is_prefix_of(queue)
      invariant is_index(graph.ids, queue) and queue.size == found_count(graph.targets)
      invariant every queued in queue { heap.has_object(queued) }
      invariant are_ids_of(added, heap.links_of(address)[..slot], queue)
      invariant every id in old_queue.size..queue.size { added.has(Id(id)) }

      prove heap.is_target(heap.links_of(address)[slot])
        and at < link_address(heap.bytes, parts.start, slot + 1) <= heap.objects_end
      target = heap.target(at).map(found => visit(found, edit graph.ids, edit queue))
      graph.targets.push(target else no_object)
      at += link.width_of(heap.bytes[at])
    }

    prove every object in before.objects {
      object.links_in(graph.targets) == object.links_in(before.targets)
    }

    prove every object in before.objects {
      graph.targets[..object.first_link] == before.targets[..object.first_link]
    }

    prove graph.targets[..before.targets.size] == before.targets
    prove graph.links_of(before.objects.size) == graph.targets[before.targets.size..]
  }

  proof objects_fit(graph, heap)
  graph
}

// Returns an object's id. One that hasn't been seen gets the next, and joins the queue.
fn visit(address: Address, edit ids: [Id], edit queue: List<Address>) -> Id {
  proved require is_index(ids, queue) and address < ids.size
  claim never panics
  claim is_index(ids, queue) and result < queue.size and queue[result] == address
  claim queue == old queue or (queue == old queue + [address] and result == (old queue).size)

  if ids[address] == no_object {
    ids[address] = Id(queue.size)
    queue.push(address)
  }

  ids[address]
}

pub fn Graph.links(self, id: Id) -> [Id] {
  claim result == @links_of(id)

  object = @objects[id]
  @targets[object.first_link..Int(object.first_link) + object.link_count]
}
