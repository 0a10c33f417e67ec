// What it means for a graph to describe a heap, and the lemmas about that.
part of graph

pub spec fn Graph.links_of(self, id: Int) -> [Id] {
  if @objects.get(id) is some(object) { object.links_in(@targets) } else { [] }
}

spec fn Object.links_in(self, targets: [Id]) -> [Id] {
  end = @first_link + @link_count
  if end <= targets.size { targets[@first_link..end] } else { [] }
}

pub spec fn Graph.addresses(self) -> [Address] { @objects.map(object => object.address) }

// The tables agree with each other, the objects would fit in a heap, and an earlier object links to
// each one but the root.
pub spec fn Graph.is_valid(self) -> Bool {
  is_index(@ids, @addresses())
    and @has_unbroken_links()
    and @is_breadth_first()
    and @objects.size < no_object
    and (every object in @objects { object.body_size > 0 })
    and @objects.sum(object => object.narrow_size()) <= link.long_reach
    and (@objects.size == 0 or @objects.size == found_count(@targets))
    and (every target in @targets { target == no_object or target < @objects.size })
    and every id in 1..@objects.size { @has_parent(id) }
}

// The first object is the heap's root, and each has the size and the links that it has there.
pub spec fn Graph.describes(self, heap: Block) -> Bool {
  heap.root == @addresses().first() and @ids.size == heap.objects_end and every object in @objects {
    heap.has_object(object.address)
      and object.has_shape_in(heap)
      and are_ids_of(object.links_in(@targets), heap.links_of(object.address), @addresses())
  }
}

spec fn Object.has_shape_in(self, heap: Block) -> Bool {
  size = heap.data_of(@address).size
  @link_count == heap.links_of(@address).size
    and size <= 65_535
    and @body_size == Header { link_count: @link_count, data_size: u16(size) }.size() + size
}

spec fn are_ids_of(ids: [Id], targets: [Address?], addresses: [Address]) -> Bool {
  ids.size == targets.size and every slot, id in ids {
    if id == no_object {
      targets[slot] is none
    } else {
      id < addresses.size and targets[slot] == addresses[id]
    }
  }
}

// Each table undoes the other.
spec fn is_index(ids: [Id], addresses: [Address]) -> Bool {
  addresses.size <= ids.size <= no_object
    and addresses.size == ids.count(id => id != no_object)
    and (every id, address in addresses { address < ids.size and ids[address] == id })
    and every address, id in ids {
      id == no_object or (id < addresses.size and addresses[id] == address)
    }
}

// Each object's links start where those of the one before it end.
spec fn Graph.has_unbroken_links(self) -> Bool {
  @targets.size == @objects.sum(object => Int(object.link_count))
    and @first_link(0) == 0
    and every id, object in @objects {
      object.first_link + object.link_count == @first_link(id + 1) <= @targets.size
    }
}

pub spec fn Graph.first_link(self, id: Int) -> Int {
  if @objects.get(id) is some(object) { object.first_link } else { @targets.size }
}

// Each object was found by the links of those before it.
spec fn Graph.is_breadth_first(self) -> Bool {
  every id, object in @objects {
    object.first_link <= @targets.size and id < found_count(@targets[..object.first_link])
  }
}

// How many objects have been found, counting the root, once these links have been followed.
pub spec fn found_count(targets: [Id]) -> Int {
  claim 1 <= result <= targets.size + 1

  last = targets.last() else return 1
  before = found_count(targets[..targets.size - 1])
  if last == before and last != no_object { before + 1 } else { before }
}

pub spec fn Graph.has_parent(self, id: Int) -> Bool {
  any parent in 0..id { @links_of(parent).any(target => target == id) }
}

pub proof fn Graph.has_just_the_reached(self, heap: Block, object: Address) {
  require @is_valid(), @describes(heap)
  claim heap.reaches(object) == (@ids.get(object) is some(id) and id != no_object)

  prove every steps: Size {
    if heap.reaches_in(object, steps) { @ids.get(object) is some(id) and id != no_object }
  } by {
    reached_is_traced(self, heap, object, steps)
  }

  if @ids.get(object) is some(id) and id != no_object { traced_is_reached(self, heap, id) }
}

proof fn reached_is_traced(graph: Graph, heap: Block, object: Address, steps: Int) {
  require graph.is_valid(), graph.describes(heap), heap.reaches_in(object, steps)
  decreases steps
  claim graph.ids.get(object) is some(id) and id != no_object

  if steps > 0 {
    prove every parent: Address {
      if heap.reaches_in(parent, steps - 1) and heap.links_of(parent).has(object) {
        graph.ids.get(object) is some(id) and id != no_object
      }
    } by {
      reached_is_traced(graph, heap, parent, steps - 1)

      // The parent was traced, and so was each of its links.
      prove are_ids_of(graph.links_of(graph.ids[parent]), heap.links_of(parent), graph.addresses())
    }
  }
}

proof fn traced_is_reached(graph: Graph, heap: Block, id: Int) {
  spec object = graph.objects[id].address

  require graph.is_valid(), graph.describes(heap), 0 <= id < graph.objects.size
  decreases id

  claim any steps in 0..=id { heap.reaches_in(object, steps) }

  if id == 0 {
    prove heap.reaches_in(object, 0)
  } else {
    prove every parent in 0..id {
      if graph.links_of(parent).any(target => target == id) {
        any steps in 0..=id { heap.reaches_in(object, steps) }
      }
    } by {
      traced_is_reached(graph, heap, parent)
      prove heap.links_of(graph.objects[parent].address).has(object)
      prove every fewer in 0..=parent {
        if heap.reaches_in(graph.objects[parent].address, fewer) {
          heap.reaches_in(object, fewer + 1)
        }
      }
    }
  }
}

// An object's size if each of its links is one byte.
pub spec fn Object.narrow_size(self) -> Int { @body_size + @link_count }

proof fn objects_fit(graph: Graph, heap: Block) {
  require heap.is_sound(), graph.has_unbroken_links()
  require graph.objects.all_distinct(object => object.address)
  require every object in graph.objects {
    heap.has_object(object.address) and object.has_shape_in(heap)
  }

  claim graph.objects.sum(object => object.narrow_size()) <= heap.objects_end
  claim graph.objects.size + graph.targets.size <= heap.objects_end

  contents =
    graph.objects.map(object => Object { ..object, address: heap.start_of(object.address) })
  prove every id, object in graph.objects {
    contents[id].address + contents[id].narrow_size()
      <= heap.end_of(object.address)
      <= heap.objects_end
  } by {
    heap.object_is_inside(object.address)
  }

  objects_fit_below(contents, heap.objects_end)
  prove contents.map(object => object.narrow_size())
    == graph.objects.map(object => object.narrow_size())
}

proof fn objects_fit_below(objects: [Object], end: Int) {
  require objects.size <= Size.max_items()
  require end >= 0, every object in objects { object.address + object.narrow_size() <= end }
  require every i in 0..objects.size {
    every j in 0..objects.size {
      if i != j and objects[i].address <= objects[j].address {
        objects[i].address + objects[i].narrow_size() <= objects[j].address
      }
    }
  }

  decreases objects.size
  claim objects.sum(object => object.narrow_size()) <= end

  if objects.find_max_by(object => object.address) is some(last) {
    objects_fit_below(objects.without(last), objects[last].address)
  }
}
