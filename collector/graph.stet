// Finds the objects that the root reaches, and copies their shape into flat tables, so that trying
// a layout decodes nothing. Links are followed through their relay cells, which aren't kept.
import ../memory/block { Address, Block }
import ../memory/header { Header }
import ../memory/link

// Objects are numbered breadth first, so the root is 0, and the numbers don't depend on where the
// objects were. Every other object needs a byte and a link, so there are at most 32,768.
pub type Id = u16

pub const no_object: Id = 65_535

pub data Object {
  // Where it is in the heap that was traced.
  address: Address,

  // The size of its header and data, which is all that doesn't depend on the layout.
  body_size: u16,

  // Its links are targets[first_link..first_link + link_count].
  first_link: u16,
  link_count: u16,
}

pub data Graph {
  objects: List<Object>,

  // Each link's target, or no_object if it's empty.
  targets: List<Id>,

  // For each address in the heap, the reachable object that starts there, or no_object.
  ids: List<Id>,
}

pub fn Graph.trace(heap: Block) -> Graph {
  var graph = Graph { objects: [], targets: [], ids: List.filled(heap.objects_end, no_object) }
  var queue = List<Address>()
  if heap.root is some(root) { _ = visit(root, edit graph.ids, edit queue) }

  while queue.get(graph.objects.size) is some(next) {
    address = copy next
    parts = heap.parts(address)
    data_size = u16(parts.links_start - parts.data_start)
    graph.objects.push(Object {
      address,
      body_size: u16(Header { link_count: parts.link_count, data_size }.size() + data_size),
      first_link: u16(graph.targets.size),
      link_count: parts.link_count,
    })

    var at = parts.links_start
    for _ in 0..parts.link_count {
      target = heap.target(at).map(found => visit(found, edit graph.ids, edit queue))
      graph.targets.push(target else no_object)
      at += link.width_of(heap.bytes[at])
    }
  }

  graph
}

// Returns an object's id. One that hasn't been seen gets the next, and joins the queue.
fn visit(address: Address, edit ids: [Id], edit queue: List<Address>) -> Id {
  if ids[address] == no_object {
    ids[address] = Id(queue.size)
    queue.push(address)
  }

  ids[address]
}

pub fn Graph.links(self, id: Id) -> [Id] {
  object = @objects[id]
  @targets[object.first_link..Int(object.first_link) + object.link_count]
}
