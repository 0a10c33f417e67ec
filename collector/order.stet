// The orders that a collection tries. Each but the first depends only on how the objects are
// linked, so collecting a heap twice changes nothing the second time.
import ./graph { Graph, Id, no_object }

// If two layouts are the same size, the one that's listed first wins.
pub type Order =
  // The order that the objects are in already.
  | current
  // Each object, and then all that's new under each of its links in turn. It suits lists.
  | depth_first
  // The root, then what it links to, then what those link to. It suits meshes.
  | breadth_first
  // Each object in the middle of its children, with the smallest nearest. It suits wide trees.
  | centered

// Returns each of the graph's ids once.
pub fn arrange(graph: Graph, order: Order) -> List<Id> {
  if graph.objects.is_empty() { return [] }

  match order {
    :current => graph.ids.filter(id => id != no_object)
    :depth_first => depth_first(graph)
    :breadth_first => List.filled_by(graph.objects.size, id => Id(id))
    :centered => centered(graph)
  }
}

fn depth_first(graph: Graph) -> List<Id> {
  var sequence = List<Id>(), is_placed = List.filled(graph.objects.size, false)
  var stack: List<Id> = [0]
  while stack.pop() is some(id) {
    if is_placed[id] { continue }
    is_placed[id] = true
    sequence.push(id)
    for target in reverse graph.links(id) {
      if target != no_object { stack.push(target) }
    }
  }

  sequence
}

// An object and its descendants, where an object's children are those that the trace found through
// it. The trace gave those consecutive ids.
data Family {
  first_child: Id,
  children_end: Id,
  members: u16,

  // With each link counted as one byte.
  bytes: u16,

  // Where the family starts in the sequence, and which side of it the head's parent is on.
  start: u16 = 0,
  is_after_parent: Bool = true,
}

// Each family gets an unbroken stretch of the sequence, and fills it from the outside in. Its
// children's families take the two ends by turns, largest first and starting with the end that's
// away from the parent. The head goes in the place that's left.
fn centered(graph: Graph) -> List<Id> {
  var families = find_families(graph), children = List<Id>()
  var sequence = List.filled(families.size, Id(0))
  for id in 0..families.size {
    family = families[id]
    children.clear()
    for child in family.first_child..family.children_end { children.push(Id(child)) }
    children.sort_by_int(child => -Int(families[child].bytes))

    var low = family.start, high = family.start + family.members
    var goes_after = family.is_after_parent
    for child in children {
      edit inner = families[child]
      inner.is_after_parent = goes_after
      if goes_after {
        high -= inner.members
        inner.start = high
      } else {
        inner.start = low
        low += inner.members
      }

      goes_after = not goes_after
    }

    sequence[low] = Id(id)
  }

  sequence
}

fn find_families(graph: Graph) -> List<Family> {
  var families = List<Family>(), next_new = Id(1)
  for id, object in graph.objects {
    first_child = next_new
    for target in graph.links(Id(id)) { next_new += Id(Int(target == next_new)) }
    bytes = object.body_size + object.link_count
    families.push(Family { first_child, children_end: next_new, members: 1, bytes })
  }

  // A child's id is above its parent's, so its own totals are finished first.
  for id in reverse 0..families.size {
    for child in families[id].first_child..families[id].children_end {
      families[id].members += families[child].members
      families[id].bytes += families[child].bytes
    }
  }

  families
}
