// The terms and lemmas for proving that no layout is smaller than the one that's chosen.
part of layout

spec fn needed_width(links: [Span], growth: [i32], i: Int) -> Int {
  require 0 <= i < links.size

  link.width_for(links[i].distance + grown(growth, links[i].links_before_target) - grown(growth, i))
}

spec fn all_reach(links: [Span], growth: [i32]) -> Bool {
  growth.size == links.size + 1
    and growth[0] == 0
    and every i in 0..links.size { width(growth, i) >= needed_width(links, growth, i) }
}

// A span goes forward only past later links, and back only past earlier ones.
spec fn points_the_right_way(links: [Span]) -> Bool {
  every i, span in links {
    span.links_before_target <= links.size
      and if span.links_before_target > i { span.distance >= 0 } else { span.distance <= 0 }
  }
}

spec fn is_no_wider(growth: [i32], other: [i32]) -> Bool {
  growth.size == other.size
    and every i in 0..growth.size - 1 { 1 <= width(growth, i) <= width(other, i) }
}

proof fn stretch_is_no_longer(growth: [i32], other: [i32], from: Int, to: Int) {
  require is_no_wider(growth, other), 0 <= from <= to < growth.size
  decreases to - from
  claim 0 <= growth[to] - growth[from] <= other[to] - other[from]

  if from < to { stretch_is_no_longer(growth, other, from, to - 1) }
}

proof fn widening_brings_nothing_closer(links: [Span], growth: [i32], wider: [i32]) {
  require points_the_right_way(links), growth.size == links.size + 1, is_no_wider(growth, wider)
  claim every i in 0..links.size {
    needed_width(links, growth, i) <= needed_width(links, wider, i)
  }
}

// A pass narrows no link, and widens only those that any workable layout would have to.
proof fn pass_is_needed(links: [Span], growth: [i32], next: [i32]) {
  require points_the_right_way(links), growth.size == links.size + 1, next.size == growth.size
  require growth[0] == 0, next[0] == 0
  require every i in 0..links.size {
    1 <= width(growth, i) <= width(next, i) == needed_width(links, growth, i)
  }

  claim every i in 0..links.size { width(next, i) <= needed_width(links, next, i) }
  claim next == growth or next[links.size] > growth[links.size]
  claim every rival: List<i32> {
    if all_reach(links, rival) and is_no_wider(growth, rival) {
      is_no_wider(next, rival) and next[links.size] <= rival[links.size]
    }
  } by {
    widening_brings_nothing_closer(links, growth, rival)
    stretch_is_no_longer(next, rival, 0, links.size)
  }

  widening_brings_nothing_closer(links, growth, next)
}

spec fn has_places(lineup: Lineup, places: [Place], turns: Int) -> Bool {
  turns <= lineup.sequence.size and every turn in 0..turns {
    places.get(lineup.sequence[turn]) is some(place)
      and place.address == lineup.narrow_address(turn)
      and place.links_before == lineup.links_before(turn)
  }
}

spec fn has_spans(lineup: Lineup, links: [Span], turns: Int) -> Bool {
  every turn in 0..turns {
    every slot in 0..lineup.links(turn).size { has_span(lineup, links, turn, slot) }
  }
}

spec fn has_span(lineup: Lineup, links: [Span], turn: Int, slot: Int) -> Bool {
  n = lineup.links_before(turn) + slot
  span = links.get(n) else return false
  target =
    lineup.target_turn(turn, slot) else return span.distance == 0 and span.links_before_target == n
  span.distance == lineup.narrow_address(target) - lineup.narrow_link_address(turn, slot)
    and span.links_before_target == lineup.links_before(target)
}

proof fn totals_ignore_the_order(lineup: Lineup) {
  spec graph = lineup.graph
  spec count = lineup.sequence.size

  require lineup.is_valid()

  claim lineup.links_before(count) == graph.targets.size
  claim lineup.bodies_before(count) == graph.objects.sum(object => Int(object.body_size))
  claim lineup.narrow_address(count) <= link.long_reach

  ids = lineup.sequence.map(id => Int(id))
  prove every id in 0..count {
    ids.count_of(id) == 1 and range_list(0, count).count_of(id) == 1
  }

  prove is_permutation(ids, range_list(0, count))
  permutation_sum(ids, range_list(0, count), id => graph.links_of(id).size)
  permutation_sum(ids, range_list(0, count), id => body_size(graph, id))
  prove range_list(0, count).map(id => graph.links_of(id).size)
    == graph.objects.map(object => Int(object.link_count))
  prove range_list(0, count).map(id => body_size(graph, id))
    == graph.objects.map(object => Int(object.body_size))
  prove lineup.links_before(count) == ids.sum(id => graph.links_of(id).size)
  prove lineup.bodies_before(count) == ids.sum(id => body_size(graph, id))

  // An importer's search doesn't go far enough to find this by itself.
  prove graph.objects.sum(object => object.narrow_size())
    == graph.objects.sum(object => Int(object.body_size))
      + graph.objects.sum(object => Int(object.link_count))
}

proof fn link_has_an_owner(lineup: Lineup, turns: Int, n: Int) {
  require 0 <= turns <= lineup.sequence.size, 0 <= n < lineup.links_before(turns)
  decreases turns
  claim any turn in 0..turns { 0 <= n - lineup.links_before(turn) < lineup.links(turn).size }

  if n < lineup.links_before(turns - 1) { link_has_an_owner(lineup, turns - 1, n) }
}

proof fn span_stands_for_link(lineup: Lineup, links: [Span], turn: Int, slot: Int) {
  spec n = lineup.links_before(turn) + slot

  require lineup.is_valid(), 0 <= turn < lineup.sequence.size, 0 <= slot < lineup.links(turn).size
  require has_span(lineup, links, turn, slot),
    links.size == lineup.links_before(lineup.sequence.size)

  claim 0 <= n < links.size and links[n].links_before_target <= links.size
  claim if links[n].links_before_target > n {
    links[n].distance >= 0
  } else {
    links[n].distance <= 0
  }

  claim every growth: List<i32> {
    needed_width(links, growth, n) == lineup.needed_width(growth, turn, slot)
  }

  if lineup.target_turn(turn, slot) is some(target) {
    totals_rise(lineup, target, lineup.sequence.size)
    totals_rise(lineup, min(target, turn), turn)
    totals_rise(lineup, turn + 1, max(target, turn + 1))
  }
}

proof fn totals_rise(lineup: Lineup, turn: Int, later: Int) {
  require 0 <= turn <= later <= lineup.sequence.size
  claim 0 <= lineup.links_before(turn) <= lineup.links_before(later)
  claim 0 <= lineup.bodies_before(turn) <= lineup.bodies_before(later)
}

proof fn spans_stand_for_links(lineup: Lineup, links: [Span]) {
  spec count = lineup.sequence.size

  require lineup.is_valid(), has_spans(lineup, links, count)
  require links.size == lineup.graph.targets.size == lineup.links_before(count)

  claim points_the_right_way(links)
  claim every growth: List<i32> {
    if lineup.links_reach(growth) { all_reach(links, growth) }
  }

  prove every n in 0..links.size { is_true_span(lineup, links, n) } by {
    link_has_an_owner(lineup, count, n)
    prove every turn in 0..count {
      if 0 <= n - lineup.links_before(turn) < lineup.links(turn).size {
        is_true_span(lineup, links, n)
      }
    } by {
      span_stands_for_link(lineup, links, turn, n - lineup.links_before(turn))
    }
  }
}

spec fn is_true_span(lineup: Lineup, links: [Span], n: Int) -> Bool {
  span = links.get(n) else return false
  span.links_before_target <= links.size
    and (if span.links_before_target > n { span.distance >= 0 } else { span.distance <= 0 })
    and every growth: List<i32> {
      if lineup.links_reach(growth) { width(growth, n) >= needed_width(links, growth, n) }
    }
}

proof fn widths_are_exact(lineup: Lineup, links: [Span], growth: List<i32>) {
  spec count = lineup.sequence.size

  require lineup.is_valid(), has_spans(lineup, links, count)
  require links.size == lineup.graph.targets.size == lineup.links_before(count)
  require growth.size == links.size + 1, growth[0] == 0
  require every n in 0..links.size { width(growth, n) == needed_width(links, growth, n) }

  claim lineup.is_exact(growth)

  prove every turn in 0..count {
    every slot in 0..lineup.links(turn).size {
      width(growth, lineup.links_before(turn) + slot) == lineup.needed_width(growth, turn, slot)
    }
  } by {
    span_stands_for_link(lineup, links, turn, slot)
  }
}

proof fn links_take_a_byte(lineup: Lineup) {
  spec graph = lineup.graph

  require lineup.is_valid()

  claim lineup.takes_at_least(
    graph.objects.sum(object => Int(object.body_size)) + graph.targets.size
  )

  totals_ignore_the_order(lineup)
  prove every growth: List<i32> {
    if lineup.links_reach(growth) { growth[graph.targets.size] >= 0 }
  } by {
    prove every n in 0..graph.targets.size { width(growth, n) >= 1 } by {
      link_has_an_owner(lineup, lineup.sequence.size, n)
    }
  }
}

proof fn addresses_rise(lineup: Lineup, growth: List<i32>, turn: Int, later: Int) {
  require lineup.is_valid(), lineup.is_exact(growth), 0 <= turn <= later <= lineup.sequence.size
  decreases later - turn
  claim lineup.address(growth, turn) + later - turn <= lineup.address(growth, later)

  if turn < later {
    addresses_rise(lineup, growth, turn, later - 1)
    links_rise(lineup, growth, later - 1, 0, lineup.links(later - 1).size)
  }
}

proof fn links_rise(lineup: Lineup, growth: List<i32>, turn: Int, slot: Int, later: Int) {
  require lineup.is_valid(), lineup.is_exact(growth), 0 <= turn < lineup.sequence.size
  require 0 <= slot <= later <= lineup.links(turn).size
  decreases later - slot
  claim lineup.link_address(growth, turn, slot) + later - slot
    <= lineup.link_address(growth, turn, later)

  if slot < later { links_rise(lineup, growth, turn, slot, later - 1) }
}

pub proof fn Layout.is_inside_its_size(self, graph: Graph) {
  spec lineup = Lineup { graph, sequence: @sequence }

  require @is_plan_for(graph)

  claim every address in @addresses { 0 <= address < @size }

  prove every turn, id in @sequence { 0 <= @addresses[id] < @size } by {
    addresses_rise(lineup, @growth, 0, turn)
    addresses_rise(lineup, @growth, turn, @sequence.size)
  }
}

pub spec fn Layout.new_targets(self, graph: Graph, id: Int) -> [Address?] {
  graph.links_of(id).map(target => if target == no_object {
    none
  } else {
    Address.of(@addresses.get(target) else -1)
  })
}

// Giving each link the fewest bytes as it's written puts it just where the layout does.
pub proof fn Layout.links_go_as_planned(self, graph: Graph, turn: Int) {
  spec lineup = Lineup { graph, sequence: @sequence }
  spec id = @sequence[turn]
  spec targets = @new_targets(graph, id)
  spec first = @addresses[id] + graph.objects[id].body_size

  require @is_plan_for(graph), @size <= link.long_reach, 0 <= turn < @sequence.size

  claim planned_address(first, targets, targets.size) == lineup.address(@growth, turn + 1) <= @size
  claim every slot, target in targets {
    if target is some(to) { to != planned_address(first, targets, slot) }
  } by {
    links_rise(lineup, @growth, turn, slot, targets.size)
    if lineup.target_turn(turn, slot) is some(other) {
      addresses_rise(lineup, @growth, min(other, turn), turn)
      addresses_rise(lineup, @growth, turn + 1, max(other, turn + 1))
    }
  }

  link_goes_as_planned(self, graph, turn, targets.size)
  addresses_rise(lineup, @growth, turn + 1, @sequence.size)
}

proof fn link_goes_as_planned(layout: Layout, graph: Graph, turn: Int, slot: Int) {
  spec lineup = Lineup { graph, sequence: layout.sequence }
  spec id = layout.sequence[turn]
  spec first = layout.addresses[id] + graph.objects[id].body_size

  require layout.is_plan_for(graph),
    layout.size <= link.long_reach,
    0 <= turn < layout.sequence.size
  require 0 <= slot <= lineup.links(turn).size
  decreases slot

  claim planned_address(first, layout.new_targets(graph, id), slot)
    == lineup.link_address(layout.growth, turn, slot)

  if slot > 0 {
    link_goes_as_planned(layout, graph, turn, slot - 1)
    target_is_at_its_turn(layout, graph, turn, slot - 1)
    prove width(layout.growth, lineup.links_before(turn) + slot - 1)
      == lineup.needed_width(layout.growth, turn, slot - 1)
  }
}

proof fn target_is_at_its_turn(layout: Layout, graph: Graph, turn: Int, slot: Int) {
  spec lineup = Lineup { graph, sequence: layout.sequence }
  spec target = layout.new_targets(graph, layout.sequence[turn])[slot]

  require layout.is_plan_for(graph), layout.size <= link.long_reach
  require 0 <= turn < layout.sequence.size, 0 <= slot < lineup.links(turn).size

  claim if lineup.target_turn(turn, slot) is some(other) {
    target is some(address) and address == lineup.address(layout.growth, other)
  } else {
    target is none
  }

  layout.is_inside_its_size(graph)
}

proof fn places_are_inside(lineup: Lineup, places: [Place]) {
  spec count = lineup.sequence.size

  require lineup.is_valid(), places.size == count, has_places(lineup, places, count)

  claim every place in places {
    0 <= place.address <= lineup.narrow_address(count)
      and place.links_before <= lineup.links_before(count)
  }

  prove every turn, id in lineup.sequence {
    0 <= places[id].address <= lineup.narrow_address(count)
      and places[id].links_before <= lineup.links_before(count)
  } by {
    totals_rise(lineup, turn, count)
  }
}
