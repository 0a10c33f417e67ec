fn encoded(link_count: u16, data_size: u16) -> List<u8> {
  header = Header { link_count, data_size }
  var bytes = List.filled(header.size(), u8(0))
  store(edit bytes, 0, header)
  bytes
}

test encoded {
  0, 0     => [0]
  2, 5     => [0b010_00101]
  7, 30    => [254]
  7, 31    => [255, 0, 7, 0, 31]
  8, 0     => [255, 0, 8, 0, 0]
  0, 32    => [255, 0, 0, 0, 32]
  258, 772 => [255, 1, 2, 3, 4]
}
