// A slow, obvious collector over a plain list of objects. It calls none of the package's code.
import shortlinks { Order }

// A link is the position of its target in the list.
pub data Object { data: List<u8>, links: List<Int?> }

// The image is the one that the packed heap should have, if it fits.
pub data Layout { order: Order, sequence: List<Int>, size: Int, image: List<u8> }

// For each width of link, its reach and the code for a distance of 0.
pub const codes: [(Int, Int); 3] = [(118, 119), (2047, 0xf600), (65_535, 0xff_0000)]

// The objects are listed in order of address.
pub fn collect(objects: [Object], root: Int?) -> Layout {
  first = root
    else return Layout { order: :current, sequence: [], size: 0, image: [255, 255, 0, 0, 0, 0] }

  var by_level: List<Int> = [first], seen = Set.of([first]), children = Map<Int, List<Int>>()
  while children.size < by_level.size {
    parent = by_level[children.size]
    children[parent] = []
    for target in objects[parent].links.filter_map(target => target) {
      if not seen.has(target) {
        seen.add(target)
        by_level.push(target)
        children[parent].push(target)
      }
    }
  }

  var by_depth = Set<Int>()
  descend(objects, first, edit by_depth)
  layouts = [
    lay_out(objects, first, :current, by_level.sorted()),
    lay_out(objects, first, :depth_first, by_depth.keys()),
    lay_out(objects, first, :breadth_first, by_level),
    lay_out(objects, first, :centered, center(objects, children, first)),
  ]

  smallest = layouts.first_where(layout => layouts.all(other => layout.size <= other.size))
  smallest else panic("one is smallest")
}

// A Set keeps the order that its items were added in.
fn descend(objects: [Object], object: Int, edit sequence: Set<Int>) {
  if sequence.has(object) { return }
  sequence.add(object)
  for target in objects[object].links.filter_map(target => target) {
    descend(objects, target, edit sequence)
  }
}

// Arranges a family as if its head's parent were on the left. One on the other side is its mirror.
fn center(objects: [Object], children: Map<Int, List<Int>>, head: Int) -> List<Int> {
  var families = children[head].map(child => center(objects, children, child))
  families.sort_by(family => -family.sum(i => body(objects[i]).size + objects[i].links.size))

  var left = List<Int>(), right = List<Int>()
  for turn, family in families {
    if turn % 2 == 0 { right = family + right } else { left = left + family.reversed() }
  }

  left + [head] + right
}

// Widens a link by one byte at a time, until none that can be widened is out of reach.
fn lay_out(objects: [Object], root: Int, order: Order, sequence: [Int]) -> Layout {
  targets = sequence.flat_map(i => copy objects[i].links)
  var widths = List.filled(targets.size, 1)
  loop {
    var bytes = List<u8>(), addresses = List.filled(objects.size, 0), link_addresses = List<Int>()
    for i in sequence {
      addresses[i] = bytes.size
      bytes.append(body(objects[i]))
      for _ in objects[i].links {
        link_addresses.push(bytes.size)
        bytes.grow_by(widths[link_addresses.size - 1], 0)
      }
    }

    var all_fit = true
    for n, target in targets {
      at = link_addresses[n]
      distance = target.map(i => addresses[i] - at) else 0
      (reach, zero_code) = codes[widths[n] - 1]
      if distance.abs() <= reach {
        bytes[at..at + widths[n]].copy_from(u32(zero_code + distance).be_bytes()[4 - widths[n]..])
      } else if widths[n] < 3 {
        widths[n] += 1
        all_fit = false
      }
    }

    if all_fit {
      if bytes.size > 65_535 {
        return Layout { order, sequence, size: bytes.size, image: [] }
      }

      image = concat([u16(addresses[root]).be_bytes(), u16(bytes.size).be_bytes(), [0, 0], bytes])
      return Layout { order, sequence, size: bytes.size, image }
    }
  }
}

// Returns an object's header and data.
pub fn body(object: Object) -> List<u8> {
  (links, size) = (object.links.size, object.data.size)
  if links <= 7 and size <= 31 and (links, size) != (7, 31) {
    concat([[u8(links * 32 + size)], object.data])
  } else {
    concat([[255], u16(links).be_bytes(), u16(size).be_bytes(), object.data])
  }
}
