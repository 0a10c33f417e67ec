// What the tests with worked cases share.
import codec
import shortlinks { Ref, TinyHeap }

pub fn zeros(size: Size) -> List<u8> { List.filled(size, u8(0)) }

pub fn root_of(heap: TinyHeap) -> Ref { heap.root() else panic("the heap has a root") }

pub fn links_of(heap: TinyHeap, object: Ref) -> List<Ref?> {
  List.filled_by(heap.link_count(object), slot => heap.link(object, slot))
}

pub fn image_hex(heap: TinyHeap) -> Text { codec.hex(heap.image()) }

pub fn packed_hex(heap: TinyHeap) -> Text { image_hex(heap.collect().heap) }

pub fn append(edit heap: TinyHeap, object: Ref, data: [u8]) {
  heap.splice_data(object, heap.data(object).size, 0, data)
}

// Expects every call that takes a reference to refuse the stale one, and to change nothing. The
// source is an object of the heap's own that has a link.
pub fn expect_stale(original: TinyHeap, stale: Ref, source: Ref) {
  var heap = copy original
  expect heap.data(stale) fails :stale_ref
  expect heap.link_count(stale) fails :stale_ref

  // It's refused as stale even if the offset or the slot is wrong too.
  for at in [0, -1] {
    expect heap.set_data(stale, at, []) fails :stale_ref
    expect heap.set_data(stale, at, "x") fails :stale_ref
    expect heap.splice_data(stale, at, 0, "!") fails :stale_ref
    expect heap.link(stale, at) fails :stale_ref
    expect heap.set_link(stale, at, none) fails :stale_ref
    expect heap.set_link(stale, at, source) fails :stale_ref
    expect heap.splice_links(stale, at, 0, [none]) fails :stale_ref
  }

  expect heap.set_link(source, 0, stale) fails :stale_ref
  expect heap.splice_links(source, 0, 0, [stale]) fails :stale_ref
  expect heap.add([], [stale]) fails :stale_ref
  expect heap.add([], [source, stale]) fails :stale_ref
  expect heap.set_root(stale) fails :stale_ref
  expect heap.delete(stale) fails :stale_ref
  expect heap.collect().moved(stale) fails :stale_ref
  expect heap == original
}
