// Works out where each object goes in each order, and chooses the smallest layout.
//
// A link's width depends on its distance, and its distance on the widths of the links that it
// passes over. So every link starts at one byte, and each pass widens those that don't reach, until
// a pass widens none. Widening never brings anything closer, so no link ends up wider than it has
// to be, and no layout of the same order is smaller.
import ../memory/link
import ./graph { Graph, Id, no_object }
import ./order { Order, arrange, has_each_once }

pub data Layout {
  order: Order,
  sequence: List<Id>,

  // Each object's address, by id. A layout that's too large to use can go past 65,535.
  addresses: List<i32>,

  size: Size,
}

// A place in the layout while every link is one byte, and how many links come before it.
data Place { address: i32, links_before: u16 }

// A link's distance while every link is one byte, and how many links come before its target.
data Span { distance: i32, links_before_target: u16 }

pub fn Layout.smallest(graph: Graph) -> Layout {
  proved require graph.is_valid()
  claim result.places_each_of(graph)

  narrow_size = graph.objects.sum(object => Int(object.body_size)) + graph.targets.size
  var best = Layout.plan(graph, Order.all[0], Int.max_value()) else panic("it has no size to beat")
  for order in Order.all[1..] {
    // If every link is one byte, nothing can be smaller.
    if best.size == narrow_size { break }
    if Layout.plan(graph, order, best.size) is some(layout) { best = layout }
  }

  best
}

// Returns none as soon as it's clear that the layout won't be smaller than size_to_beat.
fn Layout.plan(graph: Graph, order: Order, size_to_beat: Int) -> Layout? {
  proved require graph.is_valid()
  claim if result is some(layout) { layout.places_each_of(graph) }

  sequence = arrange(graph, order)
  var places = List.filled(graph.objects.size, Place { address: 0, links_before: 0 })
  var narrow_size = 0, link_count = 0
  for id in sequence {
    object = graph.objects[id]
    places[id] = Place { address: i32(narrow_size), links_before: u16(link_count) }
    narrow_size += Int(object.body_size) + object.link_count
    link_count += object.link_count
  }

  growth = try widen(spans(graph, sequence, places), size_to_beat - narrow_size)
  addresses = places.map(place => place.address + growth[place.links_before])
  Layout { order, sequence, addresses, size: narrow_size + growth[link_count] }
}

// Returns a span for each link, in the order that they'll be stored.
fn spans(graph: Graph, sequence: [Id], places: [Place]) -> List<Span> {
  var all = List.filled(graph.targets.size, Span { distance: 0, links_before_target: 0 }), n = 0
  for id in sequence {
    var at = places[id].address + graph.objects[id].body_size
    for target in graph.links(id) {
      // An empty link spans nothing, so it stays at one byte.
      end = if target == no_object {
        Place { address: at, links_before: u16(n) }
      } else {
        places[target]
      }

      all[n] = Span { distance: end.address - at, links_before_target: end.links_before }
      n += 1
      at += 1
    }
  }

  all
}

// Returns a list whose item n is how many bytes the first n links grow by, or none if they all grow
// by total_to_beat or more.
fn widen(links: [Span], total_to_beat: Int) -> List<i32>? {
  // Each link ends up just as wide as its final distance calls for.
  claim if result is some(final) {
    every i in 0..links.size { width(final, i) == needed_width(links, final, i) }
  }

  var growth = List.filled(links.size + 1, i32(0)), next = copy growth
  loop {
    var total = 0
    for i, span in links {
      invariant next.size == links.size + 1 and next[0] == 0 and next[i] == total
      invariant every done in 0..i { width(next, done) == needed_width(links, growth, done) }

      distance = Int(span.distance) + growth[span.links_before_target] - growth[i]
      total += link.width_for(distance) - 1
      next[i + 1] = i32(total)
    }

    if total >= total_to_beat { return none }
    if next == growth { return growth }
    swap(edit growth, edit next)
  }
}

pub spec fn Layout.places_each_of(self, graph: Graph) -> Bool {
  has_each_once(@sequence, graph.objects.size) and @addresses.size == graph.objects.size
}

spec fn width(growth: [i32], i: Int) -> Int { 1 + growth[i + 1] - growth[i] }

spec fn needed_width(links: [Span], growth: [i32], i: Int) -> Int {
  link.width_for(links[i].distance + growth[links[i].links_before_target] - growth[i])
}
