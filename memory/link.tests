fn encoded(width: Width, link: Link) -> List<u8> {
  var bytes = List.filled(width, u8(0))
  store(edit bytes, 0, width, link)
  bytes
}

test encoded {
  1, :relayed         => [0]
  1, :direct(-118)    => [1]
  1, :empty           => [119]
  1, :direct(118)     => [237]
  2, :relayed         => [238, 0]
  2, :direct(-2047)   => [238, 1]
  2, :empty           => [246, 0]
  2, :direct(2047)    => [253, 255]
  3, :relayed         => [254, 0, 0]
  3, :direct(-65_535) => [254, 0, 1]
  3, :empty           => [255, 0, 0]
  3, :direct(65_535)  => [255, 255, 255]
}

test width_for {
  0     => 1
  118   => 1
  -118  => 1
  119   => 2
  -119  => 2
  2047  => 2
  -2047 => 2
  2048  => 3
  -2048 => 3
}

test "any three bytes start with a link, which has no other code of that width" (bytes: [u8; 3]) {
  width = width_of(bytes[0])
  expect encoded(width, load(bytes, 0)) == bytes[..width]
}
