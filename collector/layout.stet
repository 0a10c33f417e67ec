// Works out where each object goes in each order, and chooses the smallest layout.
//
// A link's width depends on its distance, and its distance on the widths of the links that it
// passes over. So every link starts at one byte, and each pass widens those that don't reach, until
// a pass widens none. Widening never brings anything closer, so no link ends up wider than it has
// to be, and no layout of the same order is smaller.
part layout_proofs, lineup

import ../memory/block { Address, planned_address }
import ../memory/link
import ./graph { Graph, Id, no_object }
import ./order { Order, arrange, has_each_once }

pub data Layout {
  order: Order,
  sequence: List<Id>,

  // Each object's address, by id. A layout that's too large to use can go past 65,535.
  addresses: List<i32>,

  size: Size,

  // Item n is how many bytes the first n links take, beyond one each.
  growth: ProofOnly<List<i32>>,
}

// A place in the layout while every link is one byte, and how many links come before it.
data Place { address: i32, links_before: u16 }

// A link's distance while every link is one byte, and how many links come before its target.
data Span { distance: i32, links_before_target: u16 }

pub fn Layout.smallest(graph: Graph) -> Layout {
  proved require graph.is_valid()
  claim never panics
  claim result.is_plan_for(graph) and result.sequence == arrange(graph, result.order)
  claim every order: Order {
    if arrange(graph, order) returns sequence {
      Lineup { graph, sequence }.loses_to(result.size, Int(order) < Int(result.order))
    }
  }

  narrow_size = graph.objects.sum(object => Int(object.body_size)) + graph.targets.size
  prove every sequence: List<Id> {
    if has_each_once(sequence, graph.objects.size) {
      Lineup { graph, sequence }.takes_at_least(narrow_size)
    }
  } by {
    links_take_a_byte(Lineup { graph, sequence })
  }

  var best = Layout.plan(graph, Order.all[0], Int.max_value()) else panic("it has no size to beat")
  for tried, order in Order.all[1..] {
    invariant best.is_plan_for(graph)
      and best.sequence == arrange(graph, best.order)
      and Int(best.order) <= tried
    invariant every earlier: Order {
      if Int(earlier) <= tried and arrange(graph, earlier) returns sequence {
        Lineup { graph, sequence }.loses_to(best.size, Int(earlier) < Int(best.order))
      }
    }

    // If every link is one byte, nothing can be smaller.
    if best.size == narrow_size { break }
    if Layout.plan(graph, order, best.size) is some(layout) { best = layout }
  }

  best
}

// Returns none as soon as it's clear that the layout won't be smaller than size_to_beat.
fn Layout.plan(graph: Graph, order: Order, size_to_beat: Int) -> Layout? {
  proved require graph.is_valid() and size_to_beat >= 0
  claim never panics
  claim if size_to_beat > 3 * link.long_reach { result is not none }
  claim if result is some(layout) {
    layout.is_plan_for(graph)
      and layout.order == order
      and layout.sequence == arrange(graph, order)
      and layout.size < size_to_beat
  }

  claim Lineup { graph, sequence: arrange(graph, order) }.takes_at_least(
    result?.size else size_to_beat
  )

  sequence = arrange(graph, order)
  spec lineup = Lineup { graph, sequence }
  proof totals_ignore_the_order(lineup)
  var places = List.filled(graph.objects.size, Place { address: 0, links_before: 0 })
  var narrow_size = 0, link_count = 0
  for turn, id in sequence {
    invariant places.size == sequence.size and has_places(lineup, places, turn)
    invariant narrow_size == lineup.narrow_address(turn) and link_count == lineup.links_before(turn)

    proof totals_rise(lineup, turn + 1, sequence.size)
    proof totals_rise(lineup, turn, turn + 1)
    object = graph.objects[id]
    places[id] = Place { address: i32(narrow_size), links_before: u16(link_count) }
    narrow_size += Int(object.body_size) + object.link_count
    link_count += object.link_count
  }

  links = spans(graph, sequence, places)
  proof spans_stand_for_links(lineup, links)
  growth = try widen(links, size_to_beat - narrow_size)
  proof widths_are_exact(lineup, links, growth)
  proof places_are_inside(lineup, places)
  addresses = places.map(place => place.address + growth[place.links_before])
  prove every turn, id in sequence { addresses[id] == lineup.address(growth, turn) }
  Layout {
    order,
    sequence,
    addresses,
    size: narrow_size + growth[link_count],
    growth: proof_only(growth),
  }
}

// Returns a span for each link, in the order that they'll be stored.
fn spans(graph: Graph, sequence: [Id], places: [Place]) -> List<Span> {
  spec lineup = Lineup { graph, sequence }

  proved require lineup.is_valid()
    and places.size == sequence.size
    and has_places(lineup, places, sequence.size)
  claim result.size == graph.targets.size and has_spans(lineup, result, sequence.size)
  claim never panics

  proof totals_ignore_the_order(lineup)
  proof places_are_inside(lineup, places)
  var all = List.filled(graph.targets.size, Span { distance: 0, links_before_target: 0 }), n = 0
  for turn, id in sequence {
    invariant all.size == graph.targets.size and n == lineup.links_before(turn)
    invariant has_spans(lineup, all, turn)

    proof totals_rise(lineup, turn + 1, sequence.size)
    proof totals_rise(lineup, turn, turn + 1)
    spec before = all
    var at = places[id].address + graph.objects[id].body_size
    for slot, target in graph.links(id) {
      invariant all.size == before.size
        and n == lineup.links_before(turn) + slot
        and (slot == 0 or n <= all.size)
      invariant at == lineup.narrow_link_address(turn, slot)
      invariant every i in 0..min(lineup.links_before(turn), all.size) { all[i] == before[i] }
      invariant every done in 0..slot { has_span(lineup, all, turn, done) }

      // An empty link spans nothing, so it stays at one byte.
      end = if target == no_object {
        Place { address: at, links_before: u16(n) }
      } else {
        places[target]
      }

      all[n] = Span { distance: end.address - at, links_before_target: end.links_before }
      n += 1
      at += 1
    }

    prove every earlier in 0..turn {
      lineup.links_before(earlier + 1) <= lineup.links_before(turn)
    }
  }

  all
}

// Returns a list whose item n is how many bytes the first n links grow by, or none if they all grow
// by total_to_beat or more.
fn widen(links: [Span], total_to_beat: Int) -> List<i32>? {
  proved require points_the_right_way(links)
  proved require links.size <= link.long_reach
  claim never panics
  claim terminates

  // Each link ends up just as wide as its final distance calls for.
  claim if result is some(final) {
    final.size == links.size + 1 and final[0] == 0 and final[links.size] < total_to_beat
  }

  claim if result is some(final) {
    every i in 0..links.size { width(final, i) == needed_width(links, final, i) }
  }

  claim if total_to_beat > 2 * links.size { result is not none }
  claim if result is some(final) {
    every total in final { 0 <= total <= 2 * links.size }
  }

  // No other widths that let every link reach would take less.
  claim every rival: List<i32> {
    if all_reach(links, rival) {
      rival[links.size]
        >= if result is some(final) { Int(final[links.size]) } else { total_to_beat }
    }
  }

  var growth = List.filled(links.size + 1, i32(0)), next = copy growth
  loop {
    invariant growth.size == links.size + 1
      and next.size == growth.size
      and growth[0] == 0
      and next[0] == 0
    invariant every i in 0..links.size { 1 <= width(growth, i) <= needed_width(links, growth, i) }
    invariant every rival: List<i32> {
      if all_reach(links, rival) { is_no_wider(growth, rival) }
    }

    decreases 2 * links.size - growth[links.size]

    var total = 0
    for i, span in links {
      invariant next.size == links.size + 1
        and next[0] == 0
        and next[i] == total
        and 0 <= total <= 2 * i
      invariant every done in 0..=i { 0 <= next[done] <= 2 * done }

      // A pass gives each link the width that it needs in the layout of the pass before.
      invariant every done in 0..i { width(next, done) == needed_width(links, growth, done) }

      distance = Int(span.distance) + growth[span.links_before_target] - growth[i]
      total += link.width_for(distance) - 1
      next[i + 1] = i32(total)
    }

    proof pass_is_needed(links, growth, next)
    if total >= total_to_beat { return none }
    if next == growth { return growth }
    swap(edit growth, edit next)
  }
}
