import random

type Event = begin | finish | branch(Branch) | pattern(pc: u8, outcomes: u16, length: u8)

// Gives each warm-up a predictor of its own, and compares that with the log's answer.
fn expect_fresh_predictors(events: [Event]) -> BranchLog {
  var log = BranchLog.new(), plain = Deque<Predictor>()
  for event in events {
    var branches = List<Branch>()
    match event {
      :begin => {
        log.begin()
        plain.push_back(Predictor {})
      }
      :finish => if plain.pop_front() is some(expected) {
        expect log.finish().predictor() == expected
      }
      :branch(branch) => branches.push(branch)
      :pattern(pc, outcomes, length) => for at in 0..length {
        branches.push(:conditional(pc % 4, (outcomes >> (at % 16)) & 1 == 1))
      }
    }

    for branch in branches {
      log.add(branch)
      for at in 0..plain.size { _ = plain[at].learn(branch) }
    }
  }

  log
}

test "each warm-up gives what a fresh predictor learns from it" (events: List<Event>) {
  _ = expect_fresh_predictors([:begin] + events + events + List.filled(events.size, :finish))
}

test "warm-ups learn as fresh predictors do, though many overlap and use every counter" (
  seed: u64,
) {
  var rng = random.new(seed), events = List<Event>()
  for round in 0..30 {
    events.push(:begin)
    for _ in 0..rng.below(600) { events.push(:branch(:conditional(0, rng.below(2) == 0))) }
    events.push(:branch(:indirect(u32(4095 + rng.below(3)), u32(round))))
    if round >= seed % 20 { events.push(:finish) }
  }

  _ = expect_fresh_predictors(events)
}

test "warm-ups learn as fresh predictors do, though a counter never forgets where it began" {
  // The last branch of each round always has the same history, and goes each way in turn.
  var events = List<Event>()
  for round in 0..60 {
    events.extend([:begin, :pattern(1, 0xffff, 30), :branch(:conditional(9, round % 2 == 0))])
    if round >= 25 { events.push(:finish) }
  }

  _ = expect_fresh_predictors(events)
}

test "the log doesn't grow with the number of branches in the warm-ups" {
  var rng = random.new(1), log = BranchLog.new()
  for _ in 0..200 {
    log.begin()
    for _ in 0..5000 { log.add(:conditional(0, rng.below(2) == 0)) }
    expect log.settled.size + log.recent.size < 16 * predictor_size
  }
}
