// Follows a chain of links through memory, where each word that's loaded gives the next address.
//
// Those loads have to wait for each other, unless the addresses can be guessed. A program often
// walks the same list again, so the last walk is kept as a guess, and each of its links is checked.

// A longer walk starts a new record.
const max_kept = 1 << 20

// A few links may be followed by other code between two calls, so this many more are recorded.
const slack = 8

pub type Walk {
  places: List<u32> = [],
  last_start: Size = 0,
  next_start: Size = 0,  // Where in `places` the next call will probably begin.
}
  claim @places.size <= 2 * max_kept

pub fn Walk.new() -> Walk { Walk {} }

// Fills `to` with the places that come after `start`. It stops before a link that leads outside
// `links`, and returns how many it found.
pub fn Walk.follow(edit self, links: [Int], start: Int, edit to: [Int]) -> Size {
  require to.size + slack < max_kept

  // Whatever it guessed, each place is what the one before it links to.
  claim result <= to.size
  claim every k in 0..result {
    links.get(if k == 0 { start } else { to[k - 1] }) == to[k]
  }

  if not (0 <= start < links.size) { return 0 }
  first = if @find(u32(start), to.size) is some(at) and at < max_kept {
    at
  } else {
    @restart(u32(start))
  }

  wanted = first + to.size + slack
  known = first + checked(links, @places[first..].first_items(to.size + slack + 1))
  if known < wanted {
    @places.truncate(known + 1)
    var place: Int = @places[known]
    for last in known..wanted {
      invariant @places.size == last + 1 and place == @places[last] and @places[first] == start
      invariant every at in first..last { links.get(@places[at]) == Int(@places[at + 1]) }

      place = links[place]
      if not (0 <= place < links.size) { break }
      @places.push(u32(place))
    }
  }

  found = @places[first + 1..].first_items(to.size)
  for k, place in found { to[k] = place }

  (@last_start, @next_start) = (first, first + found.size)
  found.size
}

// Looks for a place where the last call ended, where the record begins, and near the last call.
fn Walk.find(self, place: u32, count: Size) -> Size? {
  claim if result is some(at) { @places.get(at) == place }

  if @next_start + count < @places.size and @places[@next_start] == place { return @next_start }

  near = @next_start - @last_start + count + slack
  if @places.first_items(near).find(place) is some(at) { return at }
  @last_start + try @places[@last_start..].first_items(near).find(place)
}

fn Walk.restart(edit self, place: u32) -> Size {
  @places.clear()
  @places.push(place)
  0
}

// Returns how many of the guessed links are right, from the first.
fn checked(links: [Int], guess: [u32]) -> Size {
  claim result < guess.size
  claim every k in 0..result { links.get(guess[k]) == Int(guess[k + 1]) }

  for k in 1..guess.size {
    if links.get(guess[k - 1]) != Int(guess[k]) { return k - 1 }
  }

  guess.size - 1
}
