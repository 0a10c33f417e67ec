// The terms and lemmas for proving what the table of relay cells holds.
part of block

spec data Cell { owner: Address, target: Address }

spec fn Block.cells(self) -> [Cell] { cells_in(@bytes[@cells_start..]) }

// This spells out the format again, so that a slip in the code's readers isn't shared.
spec fn cells_in(bytes: [u8]) -> [Cell] {
  opaque

  claim result.size == bytes.size / cell_size
  claim every n in 0..result.size {
    result[n].owner == bytes.load_be16(n * cell_size)
      and result[n].target == bytes.load_be16(n * cell_size + 2)
  }

  range_list(0, bytes.size / cell_size).map(n => Cell {
    owner: bytes.load_be16(n * cell_size),
    target: bytes.load_be16(n * cell_size + 2),
  })
}

spec fn is_in_order(cells: [Cell]) -> Bool {
  every j in 0..cells.size {
    every i in 0..j { cells[i].owner <= cells[j].owner }
  }
}

spec fn Block.has_sorted_cells(self) -> Bool {
  (@bytes.size - @cells_start) % cell_size == 0 and is_in_order(@cells())
}

spec fn relayed_target(cells: [Cell], at: Int) -> Address? {
  if cells.find_where(cell => cell.owner == at) is some(n) { cells[n].target } else { none }
}

// Where the cell whose owner is at this address is, or would go.
spec fn position(cells: [Cell], at: Int) -> Int {
  cells.find_where(cell => cell.owner >= at) else cells.size
}

spec fn agree_except(cells: [Cell], others: [Cell], at: Int) -> Bool {
  every other: Address {
    other == at or relayed_target(cells, other) == relayed_target(others, other)
  }
}

spec fn Block.keeps_other_cells(self, before: Block, at: Int) -> Bool {
  agree_except(@cells(), before.cells(), at)
}

proof fn cell_was_set(before: [Cell], after: [Cell], n: Int) {
  require is_in_order(before), 0 <= n < before.size, after.size == before.size
  require n == position(before, before[n].owner), after[n].owner == before[n].owner
  require every i in 0..before.size { i == n or after[i] == before[i] }
  claim is_in_order(after) and agree_except(after, before, after[n].owner)
  claim relayed_target(after, after[n].owner) == after[n].target
}

// Whether the cells for the gap's bytes are gone, and the later ones up to the end have moved back.
spec fn has_moved_cells(cells: [Cell], before: [Cell], from: Int, gap: Int, end: Int) -> Bool {
  every at: Address {
    relayed_target(cells, at)
      == if from <= at < end - gap {
        relayed_target(before, at + gap)
      } else if from <= at < end {
        none
      } else {
        relayed_target(before, at)
      }
  }
}

proof fn cells_were_moved(before: [Cell], after: [Cell], from: Int, gap: Int, end: Int) {
  require is_in_order(before), after.size == before.size, gap >= 0, from + gap <= end
  require every i, cell in before {
    not from <= cell.owner < from + gap
      and after[i].target == cell.target
      and after[i].owner == cell.owner - if from <= cell.owner < end { gap } else { 0 }
  }

  claim is_in_order(after) and has_moved_cells(after, before, from, gap, end)
}
