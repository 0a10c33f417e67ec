// The terms and lemmas for proving that each order has each object once.
part of order

spec fn lists_the_placed(sequence: [Id], is_placed: [Bool]) -> Bool {
  has_no_repeats(sequence)
    and sequence.size == is_placed.count(placed => placed)
    and (every id in sequence { id < is_placed.size and is_placed[id] })
    and every id in 0..is_placed.size {
      if is_placed[id] {
        any listed in sequence { listed == id }
      }
    }
}

spec fn are_placed_or_stacked(targets: [Id], is_placed: [Bool], stack: [Id]) -> Bool {
  every target in targets {
    target == no_object or is_placed.get(target) == true or stack.has(target)
  }
}

// Once the stack is empty, an object has been placed because its parent has.
proof fn is_reached(graph: Graph, is_placed: [Bool], id: Int) {
  require 0 <= id < is_placed.size, every child in 1..is_placed.size { graph.has_parent(child) }
  require is_placed.size < no_object
  require is_placed[0],
    every parent in 0..is_placed.size {
      if is_placed[parent] { are_placed_or_stacked(graph.links_of(parent), is_placed, []) }
    }

  decreases id
  claim is_placed[id]

  prove every parent in 0..id { is_placed[parent] } by { is_reached(graph, is_placed, parent) }
}

spec fn Family.end(self) -> Int { @start + @members }

spec fn Family.covers(self, place: Int) -> Bool { @start <= place < @end() }

spec fn Family.is_inside(self, outer: Family) -> Bool {
  outer.start <= @start and @end() <= outer.end()
}

spec fn Family.is_apart_from(self, other: Family) -> Bool {
  @end() <= other.start or other.end() <= @start
}

spec fn Family.has_child(self, id: Int) -> Bool { @first_child <= id < @children_end }

spec fn are_apart(families: [Family], from: Int, to: Int) -> Bool {
  0 <= from and to <= families.size and every j in from..to {
    every i in from..j { families[i].is_apart_from(families[j]) }
  }
}

spec fn has_same_children(families: [Family], before: [Family]) -> Bool {
  families.size == before.size and every id, family in families {
    family.first_child == before[id].first_child and family.children_end == before[id].children_end
  }
}

spec fn has_same_members(families: [Family], before: [Family]) -> Bool {
  has_same_children(families, before)
    and every id, family in families { family.members == before[id].members }
}

// Each family's children follow those of the family before it, and together they're all but the
// root.
spec fn has_each_child_once(families: [Family]) -> Bool {
  families.size > 0 and families[0].first_child == 1 and every id, family in families {
    family.children_end
      == if id + 1 < families.size { Int(families[id + 1].first_child) } else { families.size }
  }
}

spec fn counts_its_members(families: [Family], id: Int) -> Bool {
  families.get(id) is some(head)
    and id < head.first_child <= head.children_end <= families.size
    and head.members == 1 + total_members(families, head.first_child, head.children_end)
}

spec fn members_of(children: [Id], families: [Family]) -> Int {
  children.sum(child => if child < families.size { Int(families[child].members) } else { 0 })
}

proof fn children_were_sorted(head: Family, unsorted: [Id], children: [Id], families: [Family]) {
  require is_permutation(children, unsorted), unsorted.size == head.children_end - head.first_child
  require every n, child in unsorted { child == head.first_child + n }
  claim members_of(children, families) == members_of(unsorted, families)
  claim has_no_repeats(children) and every child in children { head.has_child(child) }
  claim every id in head.first_child..head.children_end {
    any child in children { child == id }
  }

  prove every id in head.first_child..head.children_end { unsorted[id - head.first_child] == id }
}

proof fn each_has_a_place(sequence: [Id], places: [Int]) {
  require places.size == sequence.size
  require every id, place in places { 0 <= place < sequence.size and sequence[place] == id }
  claim has_each_once(sequence, sequence.size)

  pigeonhole_in_range(places, place => place, 0, places.size)
}

spec fn total_members(families: [Family], from: Int, to: Int) -> Int {
  require 0 <= from <= to <= families.size

  families[from..to].sum(each => Int(each.members))
}

spec fn total_bytes(families: [Family], from: Int, to: Int) -> Int {
  require 0 <= from <= to <= families.size

  families[from..to].sum(each => Int(each.bytes))
}

proof fn totals_split(families: [Family], from: Int, middle: Int, to: Int) {
  spec members = (total_members(families, from, middle), total_members(families, middle, to))
  spec bytes = (total_bytes(families, from, middle), total_bytes(families, middle, to))

  require 0 <= from <= middle <= to <= families.size

  claim members.0 >= 0, members.1 >= 0, members.0 + members.1 == total_members(families, from, to)
  claim bytes.0 >= 0, bytes.1 >= 0, bytes.0 + bytes.1 == total_bytes(families, from, to)
}

proof fn found_count_rises(targets: [Id], count: Int) {
  require 0 <= count <= targets.size
  claim found_count(targets[..count]) <= found_count(targets)
}
