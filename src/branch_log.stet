// Works out what a fresh predictor would learn from each of many warm-ups, which may overlap. Each
// branch is looked at once, however many warm-ups it's in, and only its effect is kept.
//
// A fresh predictor has no history, so it uses other counters for its first few conditional
// branches, which are called the warm-up's head. From then on every warm-up uses the same counter
// for a branch, and they differ only in that counter's value.
import ./timing {
  Branch, Counter, Learned, Predictor, PredictorIndex, history_size, predictor_size,
}

// What some branches do to a counter. It has two bits for each value that the counter may have had,
// which are its value afterward.
type Effect = u8
const no_effect: Effect = 0b11_10_01_00

type Effects = [Effect; predictor_size]
const no_effects: Effects = [no_effect; predictor_size]

fn applied(effect: Effect, counter: Counter) -> Counter { (effect >> (2 * counter)) & 3 }

fn followed(effect: Effect, next: fn(Counter) -> Counter) -> Effect {
  var both: Effect = 0
  for counter in 0..4 {
    both |= next(applied(effect, Counter(counter))) << (2 * counter)
  }

  both
}

fn joined(first: Effect, second: Effect) -> Effect {
  followed(first, counter => applied(second, counter))
}

fn with_branch(effect: Effect, is_taken: Bool) -> Effect {
  followed(effect, counter => timing.counted(counter, is_taken))
}

// For each effect, what it becomes with one more branch that isn't taken, and then that is.
const stepped: List<[Effect; 2]> = List.filled_by(256, effect => {
  [with_branch(Effect(effect), false), with_branch(Effect(effect), true)]
})

// What a stretch of the run did to one counter. It's part of the warm-ups numbered below
// `past_head`. Once it's settled, `later` is what the stretches after it did, up to then.
type Change { past_head: Size, index: PredictorIndex, effect: Effect, later: Effect = no_effect }

// Where an indirect jump last went, and how many warm-ups had begun by then.
type Jump { begun: Size = 0, target: u32 = 0 }

// Warm-ups are numbered from 0, and finish in the order that they began. What the oldest did to a
// counter after its head is `earlier`, then `since` and then `open`.
pub type BranchLog {
  finished: Size = 0,
  heads: Deque<List<Branch>> = Deque(),  // Of the warm-ups that are under way.
  past_head: Size = 0,                   // The warm-ups numbered below this are past their heads.
  history: PredictorIndex = 0,
  jumps: [Jump; predictor_size] = [Jump {}; predictor_size],
  settled: List<Change> = [],  // The newest first. Together they are `earlier`.
  earlier: Effects = no_effects,
  recent: List<Change> = [],  // The oldest first. Together they are `since`.
  since: Effects = no_effects,
  open: Effects = no_effects,
}

pub fn BranchLog.new() -> BranchLog { BranchLog {} }

fn BranchLog.begun(self) -> Size { @finished + @heads.size }

pub fn BranchLog.begin(edit self) { @heads.push_back([]) }

// Branches may be left out while no warm-up is under way.
pub inline fn BranchLog.add(edit self, branch: Branch) {
  match branch {
    :conditional(pc, is_taken) => {
      edit effect = @open[timing.index_of(pc, @history)]
      effect = stepped[effect][Int(is_taken)]
      @history = timing.extended(@history, is_taken)
      if @past_head < @begun() { @add_to_heads(branch) }
    }
    :indirect(pc, target) => @jumps[timing.index_of(pc, 0)] = Jump { begun: @begun(), target }
  }
}

fn BranchLog.add_to_heads(edit self, branch: Branch) {
  for at in @past_head - @finished..@heads.size {
    @heads[at].push(branch)
    if @heads[at].size == history_size {
      @close()
      @past_head += 1
    }
  }
}

// Ends the open stretch.
fn BranchLog.close(edit self) {
  if @open == no_effects { return }
  for index, edit effect in @open {
    if effect == no_effect { continue }
    @recent.push(Change { past_head: @past_head, index: PredictorIndex(index), effect })
    @since[index] = joined(@since[index], replace(edit effect, no_effect))
  }

  if @recent.size > @settled.size + predictor_size { @settle() }
}

// This drops each change that later ones have made irrelevant. Few are left, since most counters
// soon come to the same value whatever they began with.
fn BranchLog.settle(edit self) {
  var changes = @recent.take()
  changes.reverse()
  changes.append(@settled.take())
  (@earlier, @since) = (no_effects, no_effects)
  for change in changes {
    later = @earlier[change.index]
    @earlier[change.index] = joined(change.effect, later)
    if @earlier[change.index] != later { @settled.push(Change { ..change, later }) }
  }
}

// Ends the oldest warm-up.
pub fn BranchLog.finish(edit self) -> Learned {
  @close()
  head = @heads.pop_front() else panic("no warm-up is under way")
  @finished += 1
  @past_head = max(@past_head, @finished)

  if @recent.first() is some(oldest) and oldest.past_head < @finished { @settle() }
  while @settled.last() is some(oldest) and oldest.past_head < @finished {
    @earlier[oldest.index] = oldest.later
    @settled.pop()
  }

  var predictor = Predictor {}
  for branch in head { _ = predictor.learn(branch) }
  if head.size == history_size { predictor.history = @history }
  for index, edit counter in predictor.counters {
    counter = applied(@since[index], applied(@earlier[index], counter))
  }

  for index, jump in @jumps {
    if jump.begun >= @finished { predictor.targets[index] = jump.target }
  }

  predictor.learned()
}
