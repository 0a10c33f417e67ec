// How a link is stored. It holds the distance from its own first byte to its target's, in one, two
// or three bytes. The first byte says which:
//
//   0 to 237     one byte, which reaches 118 bytes either way
//   238 to 253   two bytes, which reach 2,047
//   254 and 255  three bytes, which reach 65,535
//
// Read as a big-endian number, each width has a run of codes. The lowest marks a link whose target
// is in a relay cell, and the rest are the distances in rising order. No object starts inside a
// link, so a distance of 0 is free to mean that there's no target.

must not panic

pub type Width = Int where 1 <= it <= 3
pub type Link = empty | direct(Int) | relayed

pub const short_reach = 118
pub const medium_reach = 2047
pub const long_reach = 65_535

const first_medium_byte = 238
const first_long_byte = 254

pub fn reach(width: Width) -> Int {
  if width == 1 { short_reach } else if width == 2 { medium_reach } else { long_reach }
}

// Returns what a link at this address has to hold to reach its target with no relay cell.
pub fn between(at: Size, target: u16?) -> Link {
  if target is some(address) { :direct(Int(address) - at) } else { :empty }
}

// Whether a link of this width can hold the value. Every width can be empty or relayed.
pub fn Link.fits(self, width: Width) -> Bool {
  match self {
    :direct(distance) => distance != 0 and -reach(width) <= distance <= reach(width)
    :empty | :relayed => true
  }
}

// Returns the fewest bytes that reach this far, or 3 if none do.
pub fn width_for(distance: Int) -> Width {
  claim if distance.abs() <= long_reach { distance.abs() <= reach(result) }
  claim every narrower: Width {
    if narrower < result { distance.abs() > reach(narrower) }
  }

  is_past_short = (distance < -short_reach) | (distance > short_reach)
  is_past_medium = (distance < -medium_reach) | (distance > medium_reach)
  1 + Int(is_past_short) + Int(is_past_medium)
}

// The same, for claims.
pub spec fn fewest_bytes(distance: Int) -> Int {
  if distance.abs() <= short_reach { 1 } else if distance.abs() <= medium_reach { 2 } else { 3 }
}

pub fn Link.narrowest_width(self) -> Width {
  if self is :direct(distance) { width_for(distance) } else { 1 }
}

// Returns the width of the link that starts with this byte.
pub fn width_of(first_byte: u8) -> Width {
  1 + Int(first_byte >= first_medium_byte) + Int(first_byte >= first_long_byte)
}

fn lowest_code(width: Width) -> Int {
  if width == 1 { 0 } else if width == 2 { first_medium_byte << 8 } else { first_long_byte << 16 }
}

pub fn load(bytes: [u8], at: Size) -> Link {
  require at < bytes.size, at + width_of(bytes[at]) <= bytes.size

  width = width_of(bytes[at])
  var code = Int(bytes[at])
  if width >= 2 { code = code * 256 + bytes[at + 1] }
  if width == 3 { code = code * 256 + bytes[at + 2] }
  if code == lowest_code(width) { return :relayed }

  distance = code - (lowest_code(width) + 1 + reach(width))
  if distance == 0 { :empty } else { :direct(distance) }
}

pub fn store(edit bytes: [u8], at: Size, width: Width, link: Link) {
  require at + width <= bytes.size, link.fits(width)

  // The link reads back as it was written, and no byte outside it changes.
  claim width_of(bytes[at]) == width and load(bytes, at) == link
  claim every i in 0..bytes.size { at <= i < at + width or bytes[i] == (old bytes)[i] }

  code = lowest_code(width) + match link {
    :relayed => 0
    :empty => 1 + reach(width)
    :direct(distance) => 1 + reach(width) + distance
  }

  if width == 1 {
    bytes[at] = u8(code)
  } else if width == 2 {
    bytes[at] = u8(code / 256)
    bytes[at + 1] = u8(code % 256)
  } else {
    bytes[at] = u8(code / 65_536)
    bytes[at + 1] = u8(code / 256 % 256)
    bytes[at + 2] = u8(code % 256)
  }
}
