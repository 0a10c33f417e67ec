// The terms and lemmas for proving that a loaded block is sound.
part of block

spec fn are_apart(bytes: [u8], starts: [u64], objects_end: Int) -> Bool {
  every object: Address {
    if is_marked(starts, object) {
      end_address(bytes, object) <= objects_end and every other: Address {
        if is_marked(starts, other) and object < other { end_address(bytes, object) <= other }
      }
    }
  }
}

// Whether each of these cells that's an object's leads from a stub to something that was scanned,
// and that's no other object's.
spec fn have_own_contents(objects: [u8], cells: [Cell], scanned: [u64], starts: [u64]) -> Bool {
  (every address: Address {
    if is_marked(starts, address) { is_marked(scanned, address) }
  })
    and every n, cell in cells {
      if is_marked(starts, cell.owner) {
        objects.get(cell.owner) == empty_header
          and cell.owner < cell.target
          and is_marked(scanned, cell.target)
          and not is_marked(starts, cell.target)
          and every earlier in 0..n {
            if is_marked(starts, cells[earlier].owner) { cells[earlier].target != cell.target }
          }
      }
    }
}

spec fn has_no_repeats(cells: [Cell]) -> Bool {
  every j in 0..cells.size {
    every i in 0..j { cells[i].owner < cells[j].owner }
  }
}

spec fn holds_link(objects: [u8], at: Size) -> Bool {
  at < objects.size and at + link.width_of(objects[at]) <= objects.size
}

spec fn adds_links(objects: [u8], object: Address, before: [Size], after: [Size]) -> Bool {
  count = header_at(objects, object).link_count
  after.size == before.size + count and after[..before.size] == before and every slot in 0..count {
    after[before.size + slot] == link_address(objects, object, slot)
  }
}

spec fn lists_every_link(objects: [u8], starts: [u64], links: [Size]) -> Bool {
  every object: Address {
    if is_marked(starts, object) {
      every slot in 0..header_at(objects, object).link_count {
        any at in links { at == link_address(objects, object, slot) }
      }
    }
  }
}

spec fn is_checked(objects: [u8], cells: [Cell], starts: [u64], at: Size) -> Bool {
  match link_at(objects, at) {
    :empty => true
    :direct(distance) => -65_536 < distance < 65_536 and is_marked(starts, at + distance)
    :relayed => any cell in cells { cell.owner == at and is_marked(starts, cell.target) }
  }
}

proof fn object_was_scanned(
  objects: [u8],
  object: Address,
  old_starts: [u64],
  starts: [u64],
  old_links: [Size],
  links: [Size],
) {
  spec end = end_address(objects, object)

  require starts.size == old_starts.size <= Size.max_items()
  require end <= objects.size, adds_links(objects, object, old_links, links)
  require every other: Address {
    is_marked(starts, other) == (other == object or is_marked(old_starts, other))
  }

  require are_apart(objects, old_starts, object), lists_every_link(objects, old_starts, old_links)
  require every at in old_links { holds_link(objects, at) }

  claim are_apart(objects, starts, end) and lists_every_link(objects, starts, links)
  claim every at in links { holds_link(objects, at) }

  links_are_inside(objects, object)
}

proof fn checked_block_is_sound(block: Block, objects: [u8], scanned: [u64], links: [Size]) {
  require scanned.size == block.starts.size
  require block.bytes[..block.objects_end] == objects, block.has_sorted_cells()
  require block.bytes.size <= block.starts.size * 64 <= 65_536, block.is_target(block.root)
  require are_apart(objects, scanned, objects.size), lists_every_link(objects, scanned, links)
  require has_no_repeats(block.cells()),
    have_own_contents(objects, block.cells(), scanned, block.starts)
  require every cell in block.cells() { cell.owner < objects.size or block.has_object(cell.owner) }
  require every at in links { is_checked(objects, block.cells(), block.starts, at) }
  claim block.is_sound()

  prove not block.has_object(nowhere)
  prove every cell in block.cells() { relayed_target(block.cells(), cell.owner) == cell.target }
  prove every start: Address {
    if is_marked(scanned, start) {
      has_same_shape(objects, block.bytes, start)
        and every slot in 0..header_at(objects, start).link_count {
          block.is_target(block.leads_to(link_address(objects, start, slot)))
        }
    }
  } by {
    links_are_inside(objects, start)
    prove every slot in 0..header_at(objects, start).link_count {
      at = link_address(objects, start, slot)
      width_at(block.bytes, at) == width_at(objects, at) and block.is_target(block.leads_to(at))
    } by {
      link_value_is_kept(objects, block.bytes, link_address(objects, start, slot))
    }

    shape_is_kept(objects, block.bytes, start)
  }

  prove every object: Address {
    if block.has_object(object) {
      is_marked(scanned, block.start_of(object))
        and block.end_of(object) == end_address(objects, block.start_of(object))
        and block.is_in_place(object)
    }
  }

  prove every object: Address, other: Address {
    if block.has_object(object) and block.has_object(other) and object != other {
      block.start_of(object) != other and block.start_of(object) != block.start_of(other)
    }
  }

  prove block.is_well_formed()

  // An importer's search doesn't go far enough to find this by itself.
  prove every object: Address {
    if block.has_object(object) {
      every target in block.links_of(object) { block.is_target(target) }
    }
  } by {
    prove every slot in 0..block.links_of(object).size {
      block.links_of(object)[slot]
        == block.leads_to(link_address(objects, block.start_of(object), slot))
    }
  }
}
