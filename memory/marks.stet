// A set of addresses, with one bit for each.

pub fn is_marked(bits: [u64], address: Int) -> Bool {
  0 <= address < bits.size * 64 and (bits[address / 64] >> (address % 64)) & 1 == 1
}

pub fn mark(edit bits: [u64], address: Size) {
  proved require address < bits.size * 64
  claim never panics
  claim every other: u16 {
    is_marked(bits, other) == (other == address or is_marked(old bits, other))
  }

  bits[address / 64] |= u64(1) << (address % 64)
}

pub fn unmark(edit bits: [u64], address: Size) {
  proved require address < bits.size * 64
  claim never panics
  claim every other: u16 {
    is_marked(bits, other) == (other != address and is_marked(old bits, other))
  }

  bits[address / 64] &= ~(u64(1) << (address % 64))
}
