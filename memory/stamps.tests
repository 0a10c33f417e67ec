fn after_adding(address: Address, object: Str) -> Stamps {
  var stamps = Stamps.new("an image")
  stamps.note_added(address, object)
  stamps
}

test "the first object that's added tells branches apart, wherever it goes" {
  address = Address(each(0, 1, 300))
  stamps = after_adding(address, "XXXX")
  expect stamps.at(400) == after_adding(address, "XXXX").at(400)
  expect stamps.at(400) != after_adding(address, "YYYY").at(400)
  expect stamps.at(400) != after_adding(address + 1, "XXXX").at(400)
  expect stamps.at(address) != Stamps.new("an image").at(address)
}
