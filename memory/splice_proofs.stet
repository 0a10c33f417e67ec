// The terms and lemmas for proving what a splice does.
part of block

// Whether each of these targets is empty, or is a usable address below this one.
spec fn lead_below(targets: [Address?], limit: Int) -> Bool {
  every target in targets {
    if target is some(address) { address < limit and address != nowhere }
  }
}

// The links that a cut leaves are two runs, one before it and one after it.
proof fn cut_leaves_two_runs(block: Block, object: Address, cut: Cut) {
  spec links = block.links_of(object)
  spec first = link_address(block.bytes, block.start_of(object), 0)
  spec later = past_links(block.bytes, first, cut.end())

  require cut.start + cut.removed <= links.size

  claim block.run_targets(first, cut.start) == links[..cut.start]
  claim block.run_targets(later, links.size - cut.end()) == links[cut.end()..]
  claim past_links(block.bytes, first, cut.start) <= later
  claim past_links(block.bytes, later, links.size - cut.end()) == block.end_of(object)

  links_are_apart(block.bytes, first, cut.start, cut.end())
  prove every n in 0..=links.size - cut.end() {
    past_links(block.bytes, later, n) == past_links(block.bytes, first, cut.end() + n)
  } by {
    links_add_up(block.bytes, first, cut.end(), n)
  }
}

// Links stay where they are, and lead to the same places, if their bytes and the cells do.
proof fn link_run_is_kept(before: Block, after: Block, first: Int, count: Int) {
  spec end = past_links(before.bytes, first, count)

  require first >= 0, count >= 0, end <= before.bytes.size, after.bytes.size == before.bytes.size
  require after.cells() == before.cells(),
    every i in first..end { after.bytes[i] == before.bytes[i] }
  decreases count

  claim every slot in 0..=count {
    past_links(after.bytes, first, slot) == past_links(before.bytes, first, slot) <= end
  }

  claim every slot in 0..count {
    at = past_links(before.bytes, first, slot)
    after.leads_to(at) == before.leads_to(at) and at + width_at(after.bytes, at) <= end
  }

  if count > 0 { link_run_is_kept(before, after, first, count - 1) }
}

proof fn object_was_written(written: [u8], block: Block, object: Address, targets: [Address?]) {
  spec start = block.start_of(object)
  spec first = link_address(written, start, 0)
  spec end = planned_address(first, targets, targets.size)

  require end <= written.size, block.bytes.size == written.size
  require header_at(written, start).link_count == targets.size
  require has_planned_links(written, first, targets, targets.size)
  require every i in start..end { block.bytes[i] == written[i] }
  require every target in targets { target != nowhere }

  claim block.end_of(object) == end and block.links_of(object) == targets
  claim block.data_of(object) == written[data_address(written, start)..first]

  planned_links_are_kept(written, block.bytes, first, targets, targets.size)
  run_reads_back(block, first, targets)
}
