// Tells a heap's references from those of another heap that has an object at the same address.
//
// Counting collections isn't enough, since heaps branch: an image can be loaded twice, and a heap
// can be edited and collected again. So a reference also has a 64-bit hash of where its heap came
// from. If its object was added since, that takes in the first object that was added too. Branches
// that only differ after that aren't told apart, which is the limit that README.md gives.
//
// A CRC won't do as the hash, since it's blind to data that ends in its own CRC.
import xxh
import ./block { Address }

pub data Stamp { generation: Int, hash: u64 }

pub type Stamps {
  // Each collection adds one.
  pub readonly generation: Int,

  // The objects below this address were there when the heap was loaded or packed. It's only known
  // once an object is added, since a splice can move the end of the objects either way.
  first_added: Address?,
  inherited_hash: u64,
  added_hash: u64,
}

pub Stamps is Equal

// Returns the stamps of a heap that starts from this image.
pub fn Stamps.new(image: [u8]) -> Stamps {
  hash = xxh.xxh64(image)
  Stamps { generation: 0, first_added: none, inherited_hash: hash, added_hash: hash }
}

// Returns the stamps of the heap that's packed from this one, given this one's image.
pub fn Stamps.next(self, image: [u8]) -> Stamps {
  hash = xxh.xxh64(image, seed: @added_hash)
  Stamps { generation: @generation + 1, first_added: none, inherited_hash: hash, added_hash: hash }
}

pub fn Stamps.at(self, address: Size) -> Stamp {
  is_added = @first_added is some(first) and address >= first
  Stamp { generation: @generation, hash: if is_added { @added_hash } else { @inherited_hash } }
}

pub fn Stamps.note_added(edit self, address: Address, object: [u8]) {
  // The references to earlier objects stay valid.
  claim every earlier in 0..address { @at(earlier) == (old self).at(earlier) }

  if @first_added is not none { return }
  @first_added = address

  // Links are distances, so the same bytes at another address can be a different object.
  @added_hash = xxh.xxh64(object, seed: xxh.xxh64(address.be_bytes(), seed: @inherited_hash))
}
