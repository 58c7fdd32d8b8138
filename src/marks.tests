test "marked words are gathered, found and zeroed" (addresses: List<u8>) {
  var marks = empty(256), memory = List.filled_by(256, at => 1000 + at)
  for at, address in addresses {
    expect add(edit marks, address) == not addresses[..at].has(address)
  }

  (words, finder) = (gather(marks, memory), WordFinder.of(marks))
  zero(marks, edit memory)
  expect words.size == Set.of(addresses).size
  for at in 0..256 {
    found = finder.find(at).map(place => words[place])
    expect (found, memory[at])
      == if addresses.has(u8(at)) { (1000 + at, 0) } else { (none, 1000 + at) }
  }
}
