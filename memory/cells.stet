// The table of relay cells, which grows down from the top of the block.
//
// A cell stands in for a distance that its owner has no room for. The owner is a link that's too
// narrow for its target, or a stub, whose target is its object's moved contents. A cell holds the
// address of its owner and then that of the target, in two bytes each, big-endian. The cells are
// sorted by their owners' addresses.
part of block

const cell_size = 4
const target_offset = 2

// These read the cell that starts at this offset, in a block's bytes or an image's.
inline fn cell_owner(bytes: [u8], cell: Size) -> Address { bytes.load_be16(cell) }

inline fn cell_target(bytes: [u8], cell: Size) -> Address { bytes.load_be16(cell + target_offset) }

pub fn Block.cell_count(self) -> Size { (@bytes.size - @cells_start) / cell_size }

// Returns the address of the first cell whose owner is at or after this address, or else the end
// of the memory.
fn Block.find_cell(self, at: Size) -> Size {
  proved require is_in_order(@cells())
  claim result == @cells_start + cell_size * position(@cells(), at)

  var low = 0, high = @cell_count()
  while low < high {
    invariant 0 <= low <= position(@cells(), at) <= high <= @cell_count()

    middle = (low + high) / 2
    if cell_owner(@bytes, @cells_start + middle * cell_size) < at {
      low = middle + 1
    } else {
      high = middle
    }
  }

  @cells_start + low * cell_size
}

fn Block.set_cell(edit self, owner: Address, target: Address) {
  proved require @has_sorted_cells() and @cells().any(cell => cell.owner == owner)
  claim @has_sorted_cells() and @bytes[..@objects_end] == (old @bytes)[..@objects_end]
  claim relayed_target(@cells(), owner) == target
  claim @keeps_other_cells(old self, owner)

  spec n = position(@cells(), owner)
  spec before = @cells()
  @bytes.store_be16(@find_cell(owner) + target_offset, target)
  proof cell_was_set(before, @cells(), n)
}

// Makes a cell for an owner that has none. Its target still has to be set.
fn Block.insert_cell(edit self, owner: Address) {
  proved require @has_sorted_cells() and @free() >= cell_size
  claim @has_sorted_cells() and @bytes[..@objects_end] == (old @bytes)[..@objects_end]
  claim @cells().any(cell => cell.owner == owner) and @cells_start == old @cells_start - cell_size
  claim @keeps_other_cells(old self, owner)

  spec n = position(@cells(), owner)
  spec before = @cells()
  next = @find_cell(owner)
  @bytes.copy_items(@cells_start, @cells_start - cell_size, next - @cells_start)
  @bytes.store_be16(next - cell_size, owner)
  @cells_start -= cell_size
  prove @cells().size == before.size + 1 and @cells()[n].owner == owner
  prove every i in 0..n { @cells()[i] == before[i] }
  prove every i in n..before.size { @cells()[i + 1] == before[i] }
}

// Gives back the cells of the links and stubs in a range of addresses.
fn Block.remove_cells(edit self, from: Size, to: Size) {
  proved require @has_sorted_cells() and from <= to
  claim @has_sorted_cells() and @bytes[..@objects_end] == (old @bytes)[..@objects_end]
  claim @cells_start >= old @cells_start
  claim every at: Address {
    relayed_target(@cells(), at)
      == if from <= at < to { none } else { relayed_target((old self).cells(), at) }
  }

  spec before = @cells()
  spec (low, high) = (position(before, from), position(before, to))
  first = @find_cell(from)

  // There's usually at most one, so stepping is quicker than another search.
  var end = first
  while end + cell_size <= @bytes.size and cell_owner(@bytes, end) < to {
    invariant first <= end <= @cells_start + cell_size * high and (end - first) % cell_size == 0

    end += cell_size
  }

  prove end == @cells_start + cell_size * high
  size = end - first
  @bytes.copy_items(@cells_start, @cells_start + size, first - @cells_start)

  // Free memory is kept at zero, so that heaps with the same contents are equal.
  @bytes[@cells_start..@cells_start + size].fill(0)
  @cells_start += size
  prove every i in 0..low { @cells()[i] == before[i] }
  prove every i in low..@cells().size { @cells()[i] == before[i + high - low] }
}

// Updates the cells whose owners move back by the gap, as far as this end. No cell's owner is in
// the gap, so they stay in order.
fn Block.move_cells(edit self, from: Size, gap: Size, end: Size) {
  spec before = (old self).cells()
  spec low = position(before, from)

  proved require @has_sorted_cells() and from + gap <= end <= @objects_end
  proved require every at: Address {
    if from <= at < from + gap { relayed_target(@cells(), at) is none }
  }

  claim @has_sorted_cells() and @bytes[..@objects_end] == (old @bytes)[..@objects_end]
  claim has_moved_cells(@cells(), before, from, gap, end)
  claim never panics

  prove every cell in before { not from <= cell.owner < from + gap } by {
    prove relayed_target(before, cell.owner) is not none
  }

  first = @find_cell(from)
  for n in 0..(@find_cell(end) - first) / cell_size {
    invariant every i in 0..before.size {
      @cells()[i].target == before[i].target
        and @cells()[i].owner == before[i].owner - if low <= i < low + n { gap } else { 0 }
    }

    cell = first + n * cell_size
    prove cell_owner(@bytes, cell) == @cells()[low + n].owner == before[low + n].owner
    @bytes.store_be16(cell, Address(cell_owner(@bytes, cell) - gap))
  }

  proof cells_were_moved(before, @cells(), from, gap, end)
}
