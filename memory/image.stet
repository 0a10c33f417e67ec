// A heap as bytes that can be saved, with its free space left out. Numbers are big-endian.
//
//   2 bytes    the root's address, or 65,535 if there's none
//   2 bytes    the size of the objects
//   2 bytes    the number of relay cells
//   the rest   the objects and then the cells, as they are in memory
//
// There's no checksum, so a flipped bit can give a sound heap with other contents.
part of block

const prefix_size = 6
const no_root = 65_535

// A number in a case is the address in the heap at which the problem was found.
pub type BadImage =
  | wrong_size
  | too_large
  | bad_root
  | bad_object(Size)
  | bad_link(Size)
  | spare_relay_cell

pub BadImage is Shown {
  fn text(self) -> Text {
    match self {
      :wrong_size => "the image isn't the size that it says it is"
      :too_large => "the image doesn't fit the heap's capacity"
      :bad_root => "the root isn't an object"
      :bad_object(address) => "the object at address {address} runs past the end"
      :bad_link(address) => "the link at address {address} doesn't lead to an object"
      :spare_relay_cell => "a relay cell belongs to no link"
    }
  }
}

pub fn Block.image(self) -> List<u8> {
  var image = List<u8>()
  image.put_be16(@root else no_root)
  image.put_be16(u16(@objects_end))
  image.put_be16(u16(@cell_count()))
  image.extend(@bytes[..@objects_end])
  image.extend(@bytes[@cells_start..])
  image
}

// Everything else relies on a block being sound, so this checks every object, link and cell.
pub fn Block.load(image: [u8], capacity: Capacity) -> Block fails BadImage {
  claim never panics

  if image.size < prefix_size { fail :wrong_size }
  root = image.load_be16(0)
  objects_size = Int(image.load_be16(2))
  cells_size = Int(image.load_be16(4)) * cell_size
  if image.size != prefix_size + objects_size + cells_size { fail :wrong_size }
  if objects_size + cells_size > capacity { fail :too_large }

  objects = image[prefix_size..prefix_size + objects_size]
  cells = image[prefix_size + objects_size..]
  var starts = List.filled(capacity.ceil_div(64), u64(0)), links = List<Size>(), at = 0
  while at < objects.size {
    mark(edit starts, at)
    at = scan_object(objects, at, edit links) else fail :bad_object(at)
  }

  if root != no_root and not is_marked(starts, root) { fail :bad_root }
  check_links(objects, links, cells, starts)

  var bytes = List.filled(capacity, u8(0))
  bytes[..objects_size].copy_from(objects)
  bytes[capacity - cells_size..].copy_from(cells)
  Block {
    bytes,
    starts,
    objects_end: objects_size,
    cells_start: capacity - cells_size,
    root: if root == no_root { none } else { root },
  }
}

// Adds the addresses of an object's links to the list, and returns where the object ends. Returns
// none if it's cut short.
fn scan_object(objects: [u8], start: Size, edit links: List<Size>) -> Size? {
  claim if result is not none and (every at in old links { holds_link(objects, at) }) {
    every at in links { holds_link(objects, at) }
  }

  data_start = start + header.size_of(try objects.get(start))
  if data_start > objects.size { return none }

  counts = header.load(objects, start)
  var at = data_start + counts.data_size
  for _ in 0..counts.link_count {
    width = link.width_of(try objects.get(at))
    if at + width > objects.size { return none }
    links.push(at)
    at += width
  }

  if at <= objects.size { at } else { none }
}

// The links and the cells are both in order of address, so each relayed link owns the next cell.
fn check_links(objects: [u8], links: [Size], cells: [u8], starts: [u64]) fails BadImage {
  proved require every at in links { holds_link(objects, at) }

  var cell = 0
  for at in links {
    match link.load(objects, at) {
      :empty => {}
      :direct(distance) => if not is_marked(starts, at + distance) { fail :bad_link(at) }
      :relayed => {
        if cell + cell_size > cells.size or cells.load_be16(cell) != at { fail :bad_link(at) }
        if not is_marked(starts, cells.load_be16(cell + 2)) { fail :bad_link(at) }
        cell += cell_size
      }
    }
  }

  if cell < cells.size { fail :spare_relay_cell }
}

spec fn holds_link(objects: [u8], at: Size) -> Bool {
  at < objects.size and at + link.width_of(objects[at]) <= objects.size
}
