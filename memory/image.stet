// A heap as bytes that can be saved, with its free space left out. Numbers are big-endian.
//
//   2 bytes    the root's address, or 65,535 if there's none
//   2 bytes    the size of the objects
//   2 bytes    the number of relay cells
//   the rest   the objects and then the cells, as they are in memory
//
// A gap that a splice or a delete left is all zeros, so it loads as empty objects that nothing
// reaches.
//
// There's no checksum, so a flipped bit can give a sound heap with other contents.
part of block

const prefix_size = 6
const no_root = 65_535

// A number in a case is the address in the heap at which the problem was found.
pub type BadImage =
  | wrong_size
  | too_large
  | bad_root
  | bad_object(Size)
  | bad_link(Size)
  | spare_relay_cell

pub BadImage is Shown {
  fn text(self) -> Text {
    match self {
      :wrong_size => "the image isn't the size that it says it is"
      :too_large => "the image doesn't fit the heap's capacity"
      :bad_root => "the root isn't an object"
      :bad_object(address) => "the object at address {address} runs past the end"
      :bad_link(address) => "the link at address {address} doesn't lead to an object"
      :spare_relay_cell => "a relay cell belongs to no link"
    }
  }
}

pub fn Block.image(self) -> List<u8> {
  var image = List<u8>()
  image.put_be16(@root else no_root)
  image.put_be16(u16(@objects_end))
  image.put_be16(u16(@cell_count()))
  image.extend(@bytes[..@objects_end])
  image.extend(@bytes[@cells_start..])
  image
}

// Everything else relies on a block being sound, so this checks every object, link and cell.
pub fn Block.load(image: [u8], capacity: Capacity) -> Block fails BadImage {
  claim never panics
  claim if succeeds { result.is_sound() and result.bytes.size == capacity }
  claim if succeeds { result.image() == image }

  if image.size < prefix_size { fail :wrong_size }
  root = image.load_be16(0)
  objects_size = Int(image.load_be16(2))
  cells_size = Int(image.load_be16(4)) * cell_size
  if image.size != prefix_size + objects_size + cells_size { fail :wrong_size }
  if objects_size + cells_size > capacity { fail :too_large }

  objects = image[prefix_size..prefix_size + objects_size]
  cells = image[prefix_size + objects_size..]
  var starts = List.filled(capacity.ceil_div(64), u64(0)), links = List<Size>(), at = 0
  while at < objects.size {
    // The objects so far don't overlap, and all their links are listed to be checked.
    invariant are_apart(objects, starts, at) and lists_every_link(objects, starts, links)

    spec (start, old_starts, old_links) = (at, starts, links)
    mark(edit starts, at)
    at = scan_object(objects, Address(at), edit links) else fail :bad_object(at)
    proof object_was_scanned(objects, Address(start), old_starts, starts, old_links, links)
  }

  spec scanned = starts
  unmark_moved_contents(objects, cells, edit starts)
  if root != no_root and not is_marked(starts, root) { fail :bad_root }
  check_links(objects, links, cells, starts)
  if not are_rising(cells) { fail :spare_relay_cell }

  var bytes = List.filled(capacity, u8(0))
  bytes[..objects_size].copy_from(objects)
  bytes[capacity - cells_size..].copy_from(cells)
  loaded = Block {
    bytes,
    starts,
    objects_end: objects_size,
    cells_start: capacity - cells_size,
    root: if root == no_root { none } else { root },
  }

  proof checked_block_is_sound(loaded, objects, scanned, links)
  loaded
}

// Adds the addresses of an object's links to the list, and returns where the object ends. Returns
// none if it's cut short.
fn scan_object(objects: [u8], start: Address, edit links: List<Size>) -> Size? {
  claim if result is some(end) {
    end == end_address(objects, start)
      and end <= objects.size
      and adds_links(objects, start, old links, links)
  }

  data_start = Int(start) + header.size_of(try objects.get(start))
  if data_start > objects.size { return none }

  counts = header.load(objects, start)
  var at = data_start + counts.data_size
  for slot in 0..counts.link_count {
    invariant at == link_address(objects, start, slot)

    width = link.width_of(try objects.get(at))
    if at + width > objects.size { return none }
    links.push(at)
    at += width
  }

  if at <= objects.size { at } else { none }
}

// Moved contents were scanned as an object, but only their stub's cell may lead to them.
fn unmark_moved_contents(objects: [u8], cells: [u8], edit starts: [u64]) fails BadImage {
  proved require every object: Address {
    if is_marked(starts, object) { object < objects.size }
  }

  claim if succeeds {
    have_own_contents(objects, cells_in(cells), old starts, starts)
  }

  for n in 0..cells.size / cell_size {
    invariant have_own_contents(objects, cells_in(cells)[..n], old starts, starts)

    object = cell_owner(cells, n * cell_size)
    start = cell_target(cells, n * cell_size)
    if not is_marked(starts, object) { continue }
    if objects[object] != empty_header or start <= object or not is_marked(starts, start) {
      fail :spare_relay_cell
    }

    unmark(edit starts, start)
  }
}

// The links and the cells are both in order of address, so each relayed link owns the next cell
// that isn't a stub's.
fn check_links(objects: [u8], links: [Size], cells: [u8], starts: [u64]) fails BadImage {
  proved require every at in links { holds_link(objects, at) }
  proved require cells.size % cell_size == 0
  claim if succeeds {
    every each in cells_in(cells) { each.owner < objects.size or is_marked(starts, each.owner) }
  }

  claim if succeeds {
    every at in links { is_checked(objects, cells_in(cells), starts, at) }
  }

  var cell = 0
  for at in links {
    spec owned = cells_in(cells)[..cell / cell_size]

    invariant 0 <= cell <= cells.size and cell % cell_size == 0
    invariant every each in owned { each.owner < objects.size or is_marked(starts, each.owner) }

    match link.load(objects, at) {
      :empty => {}
      :direct(distance) => if not is_marked(starts, at + distance) { fail :bad_link(at) }
      :relayed => {
        cell = skip_stubs(cells, cell, starts)
        if cell + cell_size > cells.size or cell_owner(cells, cell) != at { fail :bad_link(at) }
        if not is_marked(starts, cell_target(cells, cell)) { fail :bad_link(at) }
        cell += cell_size
      }
    }
  }

  if skip_stubs(cells, cell, starts) < cells.size { fail :spare_relay_cell }
}

// Returns the offset of the first cell from this one on that isn't a stub's.
fn skip_stubs(cells: [u8], from: Size, starts: [u64]) -> Size {
  proved require from <= cells.size and from % cell_size == 0 and cells.size % cell_size == 0
  claim from <= result <= cells.size and result % cell_size == 0
  claim every n in from / cell_size..result / cell_size {
    is_marked(starts, cells_in(cells)[n].owner)
  }

  var cell = from
  while cell + cell_size <= cells.size and is_marked(starts, cell_owner(cells, cell)) {
    cell += cell_size
  }

  cell
}

// Whether the cells are in order, and no two have the same owner.
fn are_rising(cells: [u8]) -> Bool {
  claim if result { has_no_repeats(cells_in(cells)) }

  for n in 1..cells.size / cell_size {
    if cell_owner(cells, (n - 1) * cell_size) >= cell_owner(cells, n * cell_size) { return false }
  }

  true
}
