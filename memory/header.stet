// How an object starts. An object is a header, then its data, and then its links.
//
// Most headers are one byte, with the number of links in its top three bits and the size of the
// data in the other five. An object that needs more has the byte 255, and then each of those
// numbers in two bytes, big-endian.

must not panic

const long_marker = 255
pub const long_size = 5

pub data Header { link_count: u16, data_size: u16 }

// Returns how many bytes store writes for this header.
pub fn Header.size(self) -> Int {
  is_short = @data_size < 32 and Int(@link_count) * 32 + @data_size < long_marker
  if is_short { 1 } else { long_size }
}

pub spec fn size_for(link_count: Int, data_size: Int) -> Int {
  if data_size < 32 and link_count * 32 + data_size < long_marker { 1 } else { long_size }
}

// Returns the size of the header that starts with this byte.
pub fn size_of(first_byte: u8) -> Int {
  if first_byte == long_marker { long_size } else { 1 }
}

pub fn load(bytes: [u8], at: Size) -> Header {
  require at < bytes.size, at + size_of(bytes[at]) <= bytes.size

  if bytes[at] == long_marker {
    Header { link_count: bytes.load_be16(at + 1), data_size: bytes.load_be16(at + 3) }
  } else {
    Header { link_count: bytes[at] / 32, data_size: bytes[at] % 32 }
  }
}

pub fn store(edit bytes: [u8], at: Size, header: Header) {
  require at + header.size() <= bytes.size

  // The header reads back as it was written, and no byte outside it changes.
  claim size_of(bytes[at]) == header.size() and load(bytes, at) == header
  claim every i in 0..bytes.size { at <= i < at + header.size() or bytes[i] == (old bytes)[i] }

  if header.size() == 1 {
    bytes[at] = u8(header.link_count * 32 + header.data_size)
  } else {
    store_long(edit bytes, at, header)
  }
}

// Replaces a header with one of the same size, even if a shorter one would do.
pub fn overwrite(edit bytes: [u8], at: Size, header: Header) {
  require at < bytes.size, header.size() <= size_of(bytes[at]) <= bytes.size - at

  claim size_of(bytes[at]) == size_of((old bytes)[at]) and load(bytes, at) == header
  claim every i in 0..bytes.size {
    at <= i < at + size_of(bytes[at]) or bytes[i] == (old bytes)[i]
  }

  if bytes[at] == long_marker {
    store_long(edit bytes, at, header)
  } else {
    store(edit bytes, at, header)
  }
}

fn store_long(edit bytes: [u8], at: Size, header: Header) {
  require at + long_size <= bytes.size

  bytes[at] = long_marker
  bytes.store_be16(at + 1, header.link_count)
  bytes.store_be16(at + 3, header.data_size)
}
