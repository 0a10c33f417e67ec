// Reads links from an image as they're stored, with their widths. It calls none of the package's
// code.
import ./plain { codes }

// A link as it's stored. One that has a relay cell has no distance.
pub data Stored { width: Int, distance: Int? }

// Reads the links of an image's root.
pub fn root_links(image: [u8]) -> List<Stored> {
  root = Int(image.load_be16(0))
  (objects, cells) = (image[6..6 + image.load_be16(2)], image[6 + image.load_be16(2)..])
  stub_cell = cells.chunks(4).first_where(cell => cell.load_be16(0) == root)
  start = stub_cell.map(cell => Int(cell.load_be16(2))) else root

  var count = Int(objects[start]) / 32, at = start + 1 + objects[start] % 32
  if objects[start] == 255 {
    count = objects.load_be16(start + 1)
    at = start + 5 + objects.load_be16(start + 3)
  }

  var links = List<Stored>()
  for _ in 0..count {
    width = if objects[at] < 238 { 1 } else if objects[at] < 254 { 2 } else { 3 }
    var code = 0
    for byte in objects[at..at + width] { code = code * 256 + byte }
    (reach, zero_code) = codes[width - 1]
    links.push(Stored {
      width,
      distance: if code < zero_code - reach { none } else { code - zero_code },
    })

    at += width
  }

  links
}

// Returns how many of these links would no longer reach if they moved back by this many bytes.
pub fn count_out_of_reach(links: [Stored], gap: Int) -> Int {
  links.count(link => {
    link.distance is some(distance) and distance > 0 and distance + gap > codes[link.width - 1].0
  })
}
