// The orders that a collection tries. Each but the first depends only on how the objects are
// linked, so collecting a heap twice changes nothing the second time.
part order_proofs

import ./graph { Graph, Id, found_count, no_object }

// If two layouts are the same size, the one that's listed first wins.
pub type Order =
  // The order that the objects are in already.
  | current
  // Each object, and then all that's new under each of its links in turn. It suits lists.
  | depth_first
  // The root, then what it links to, then what those link to. It suits meshes.
  | breadth_first
  // Each object in the middle of its children, with the smallest nearest. It suits wide trees.
  | centered

// Returns each of the graph's ids once.
pub fn arrange(graph: Graph, order: Order) -> List<Id> {
  proved require graph.is_valid()
  claim has_each_once(result, graph.objects.size)
  claim never panics
  claim terminates

  if graph.objects.is_empty() { return [] }

  match order {
    :current => graph.ids.filter(id => id != no_object)
    :depth_first => depth_first(graph)
    :breadth_first => List.filled_by(graph.objects.size, id => Id(id))
    :centered => centered(graph)
  }
}

fn depth_first(graph: Graph) -> List<Id> {
  proved require graph.is_valid() and graph.objects.size > 0
  claim has_each_once(result, graph.objects.size)

  var sequence = List<Id>(), is_placed = List.filled(graph.objects.size, false)
  var stack: List<Id> = [0]
  while stack.pop() is some(id) {
    invariant is_placed.size == graph.objects.size and lists_the_placed(sequence, is_placed)
    invariant is_placed[0] or stack.has(0)
    invariant stack.size <= 1 + 65_535 * sequence.size
      and every stacked in stack { stacked < is_placed.size }
    invariant every parent in 0..is_placed.size {
      if is_placed[parent] {
        are_placed_or_stacked(graph.links_of(parent), is_placed, stack)
      }
    }

    decreases (is_placed.size - sequence.size, stack.size)

    if is_placed[id] { continue }
    is_placed[id] = true
    sequence.push(id)
    spec before = stack
    for slot, target in reverse graph.links(id) {
      invariant before.is_prefix_of(stack)
        and stack.size + slot <= before.size + graph.links_of(id).size
      invariant every stacked in stack { stacked < is_placed.size }
      invariant are_placed_or_stacked(graph.links_of(id)[slot..], is_placed, stack)

      if target != no_object { stack.push(target) }
    }
  }

  prove every id in 0..is_placed.size { is_placed[id] } by { is_reached(graph, is_placed, id) }
  sequence
}

// An object and its descendants, where an object's children are those that the trace found through
// it. The trace gave those consecutive ids.
data Family {
  first_child: Id,
  children_end: Id,
  members: u16,

  // With each link counted as one byte.
  bytes: u16,

  // Where the family starts in the sequence, and which side of it the head's parent is on.
  start: u16 = 0,
  is_after_parent: Bool = true,
}

// Each family gets an unbroken stretch of the sequence, and fills it from the outside in. Its
// children's families take the two ends by turns, largest first and starting with the end that's
// away from the parent. The head goes in the place that's left.
fn centered(graph: Graph) -> List<Id> {
  proved require graph.is_valid() and graph.objects.size > 0
  claim has_each_once(result, graph.objects.size)

  var families = find_families(graph), children = List<Id>()
  var sequence = List.filled(families.size, Id(0))
  spec found = families
  spec var places: [Int] = []
  for id in 0..families.size {
    // These have a stretch, and their heads haven't been placed in it yet.
    spec waiting_end = if id < found.size { Int(found[id].first_child) } else { found.size }

    invariant places.size == id
      and every done, place in places { 0 <= place < sequence.size and sequence[place] == done }
    invariant are_apart(families, id, waiting_end)
    invariant every waiting in id..waiting_end { families[waiting].end() <= sequence.size }
    invariant every waiting in id..waiting_end {
      every place in places { not families[waiting].covers(place) }
    }

    place = share_out(edit families, id, edit children)
    sequence[place] = Id(id)
    spec places = places + [place]
  }

  proof each_has_a_place(sequence, places)
  sequence
}

// Shares a family's stretch among its children's families, and returns the place that's left.
inline fn share_out(edit families: [Family], id: Size, edit children: List<Id>) -> u16 {
  spec head = (old families)[id]

  proved require id < families.size and counts_its_members(families, id)
  proved require families[id].end() <= families.size <= 65_535
  claim never panics
  claim has_same_members(families, old families) and head.covers(result)
  claim are_apart(families, head.first_child, head.children_end)
  claim every other in 0..families.size {
    if head.has_child(other) {
      families[other].is_inside(head) and not families[other].covers(result)
    } else {
      families[other] == (old families)[other]
    }
  }

  family = families[id]
  children.clear()
  for child in family.first_child..family.children_end {
    invariant children.size == child - family.first_child
    invariant members_of(children, families) == total_members(families, family.first_child, child)

    children.push(Id(child))
  }

  spec unsorted = children
  children.sort_by_int(child => -Int(families[child].bytes))
  proof children_were_sorted(head, unsorted, children, families)

  var low = family.start, high = family.start + family.members
  var goes_after = family.is_after_parent
  for turn, child in children {
    invariant every other in 0..families.size {
      head.has_child(other) or families[other] == (old families)[other]
    }

    invariant head.start <= low and high <= head.end()
    invariant high - low == 1 + members_of(children[turn..], old families)
    invariant every n in 0..turn {
      done = families[children[n]]
      done.is_inside(head) and (done.end() <= low or done.start >= high)
    }

    invariant every n in 0..turn {
      every earlier in 0..n {
        families[children[n]].is_apart_from(families[children[earlier]])
      }
    }

    edit inner = families[child]
    inner.is_after_parent = goes_after
    if goes_after {
      high -= inner.members
      inner.start = high
    } else {
      inner.start = low
      low += inner.members
    }

    goes_after = not goes_after
  }

  low
}

fn find_families(graph: Graph) -> List<Family> {
  proved require graph.is_valid() and graph.objects.size > 0
  claim result.size == graph.objects.size and has_each_child_once(result)
  claim every id in 0..result.size { counts_its_members(result, id) }
  claim result[0].start == 0 and result[0].members == result.size
  claim never panics

  var families = List<Family>(), next_new = Id(1)
  for id, object in graph.objects {
    invariant families.size == id and next_new == found_count(graph.targets[..graph.first_link(id)])
    invariant every done, family in families {
      family.members == 1
        and family.start == 0
        and family.bytes == graph.objects[done].narrow_size()
        and done < family.first_child <= family.children_end <= next_new
        and family.children_end
          == if done + 1 < id { families[done + 1].first_child } else { next_new }
    }

    invariant if id == 0 { next_new == 1 } else { families[0].first_child == 1 }

    first_child = next_new
    for slot, target in graph.links(Id(id)) {
      invariant first_child <= next_new == found_count(graph.targets[..object.first_link + slot])

      proof found_count_rises(graph.targets, object.first_link + slot + 1)
      next_new += Id(Int(target == next_new))
    }

    bytes = object.body_size + object.link_count
    families.push(Family { first_child, children_end: next_new, members: 1, bytes })
  }

  prove total_bytes(families, 0, families.size) == graph.objects.sum(object => object.narrow_size())
  add_descendants(edit families)
  families
}

// A child's id is above its parent's, so its own totals are finished first.
fn add_descendants(edit families: [Family]) {
  spec heads = old families

  proved require has_each_child_once(heads)
    and heads.size <= 65_535
    and total_bytes(heads, 0, heads.size) <= 65_535
  proved require every id, head in heads {
    head.members == 1 and id < head.first_child <= head.children_end <= heads.size
  }

  claim has_same_children(families, heads) and families[0].start == heads[0].start
  claim families[0].members == heads.size
    and every id in 0..heads.size { counts_its_members(families, id) }
  claim never panics

  for id in reverse 0..families.size {
    // The finished families up to here have no finished parent, so they take in all the others.
    spec tops_end = if id < heads.size { Int(heads[id].first_child) } else { heads.size }

    invariant has_same_children(families, heads) and families[0].start == heads[0].start
    invariant every waiting in 0..id { families[waiting] == heads[waiting] }
    invariant every done in id..families.size { counts_its_members(families, done) }
    invariant total_members(families, id, tops_end) == heads.size - id
    invariant total_bytes(families, id, tops_end) == total_bytes(heads, id, heads.size)

    spec before = families
    spec (first, end) = (Int(heads[id].first_child), Int(heads[id].children_end))
    proof totals_split(heads, 0, id, heads.size)
    proof totals_split(heads, id, id + 1, heads.size)
    proof totals_split(before, id + 1, first, end)
    for child in families[id].first_child..families[id].children_end {
      invariant has_same_children(families, heads) and families[id].start == heads[id].start
      invariant every other in 0..families.size { other == id or families[other] == before[other] }
      invariant families[id].members == 1 + total_members(before, first, child)
      invariant families[id].bytes == heads[id].bytes + total_bytes(before, first, child)

      proof totals_split(before, first, child, child + 1)
      proof totals_split(before, first, child + 1, end)
      families[id].members += families[child].members
      families[id].bytes += families[child].bytes
    }

    prove families[id + 1..first] == before[id + 1..first]
    proof totals_split(families, id, id + 1, first)
    prove every done in id..families.size {
      families[heads[done].first_child..heads[done].children_end]
        == before[heads[done].first_child..heads[done].children_end]
    }
  }
}

pub spec fn has_each_once(sequence: [Id], count: Int) -> Bool {
  sequence.size == count
    and (every id in sequence { id < count })
    and (every id in 0..count {
      any listed in sequence { listed == id }
    })
    and has_no_repeats(sequence)
}

spec fn has_no_repeats(ids: [Id]) -> Bool {
  every j in 0..ids.size {
    every i in 0..j { ids[i] != ids[j] }
  }
}
