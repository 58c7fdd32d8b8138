type Call = go(count: u8) | skip(count: u8) | start_at(i8) | relink(at: u8, to: i8)

test "a walk finds what following each link does, whatever it has kept" (
  calls: List<Call>,
  size: u8,
) {
  var links = List.filled_by(Int(size % 100) + 1, at => (7 * at + 3) % (Int(size % 100) + 1))
  var walk = Walk.new(), place = 0
  for call in calls + calls {
    match call {
      :start_at(start) => place = start
      :relink(at, to) => links[Int(at) % links.size] = to
      :skip(count) => for _ in 0..count % 12 { place = links.get(place) else 0 }
      :go(count) => {
        var found = List.filled(count % 20, -1), expected = List<Int>()
        found.truncate(walk.follow(links, place, edit found))
        while expected.size < count % 20
            and links.get(place) is some(next)
            and 0 <= next < links.size {
          place = next
          expected.push(next)
        }

        expect found == expected
      }
    }
  }
}

test "going round a ring again adds nothing to the record" {
  links = List.filled_by(1000, at => (at + 1) % 1000)
  var walk = Walk.new(), found = [0; 30], place = 0
  for round in 0..500 {
    expect walk.follow(links, place, edit found) == 30
    place = (found[29] + round % 3) % 1000
  }

  expect 1000 < walk.places.size < 1100
}

test "a walk of a few links at a time doesn't grow without end" {
  var walk = Walk.new(), found = [0; 8]
  for _ in 0..200_000 { expect walk.follow([0], 0, edit found) == 8 }
  expect walk.places.size < 1_200_000
}
