// The command line.
import cli
import ./slicing { SliceCount }
import ./timing { CacheKib, Design, Latency }

// Finds the phases of a long simulated run, and picks a few slices that can stand in for it.
pub type Command =
  | pick(program: cli.File, Pick)  // find the phases, save their slices and estimate the run
  | estimate(folder: cli.File, CoreOptions)  // estimate the run again, from saved slices alone
  | replay(snapshot: cli.File)  // list the instructions that a snapshot replays
  | measure(program: cli.File, Measure)  // time the whole run in detail, to judge an estimate

pub Command is cli.Cli

pub data Pick {
  out: cli.File,  // the folder to save the snapshots and the timeline in
  replace: Bool,  // let --out be a folder that pick saved before, if it holds no other files
  interval: Count = Count { value: 1_000_000 },  // instructions in an interval
  max_phases: PhaseCount = 10,  // the most phases to find
  tolerance: Percent = 10,  // how much a phase's intervals may differ
  slices: SliceCount = 1,  // the most slices for each phase; more than 1 gives a margin of error
  warmup: Count = Count { value: 5_000_000 },  // instructions before a slice that warm the core
  limit: Count?,  // end the run after about N instructions
  check: Bool,  // check every interval against a plain run, which is several times slower
} where interval.value > 0, "--interval can't be 0", limit?.value != 0, "--limit can't be 0"

pub Pick is cli.Cli {
  out as "-o --out FOLDER"
  interval as "--interval N"
  max_phases as "-k --max-phases N"
  slices as "--slices N"
  warmup as "--warmup N"
  limit as "--limit N"
}

type PhaseCount = Int where it > 0
type Percent = Int where 0 <= it <= 100

// Both `estimate` and `measure` take these, to choose the core that they time.
pub data CoreOptions {
  l1: CacheKib = Design {}.l1_kib,                   // the size of the first-level cache
  l2: CacheKib = Design {}.l2_kib,                   // the size of the second-level cache
  memory_cycles: Latency = Design {}.memory_cycles,  // how long a load from memory takes
}

pub CoreOptions is cli.Cli { l1 as "--l1 KIB", l2 as "--l2 KIB" }

pub fn CoreOptions.design(self) -> Design {
  Design { l1_kib: @l1, l2_kib: @l2, memory_cycles: @memory_cycles }
}

pub data Measure {
  limit: Count?,  // end the run after about N instructions
  core: CoreOptions,
} where limit?.value != 0, "--limit can't be 0"

pub Measure is cli.Cli { limit as "--limit N" }

// A number of instructions, such as 2500, 100k, 5M or 2G.
pub data Count { value: Size }

pub Count is Shown {
  fn text(self) -> Text { "{@value}" }
}

pub Count is FromText {
  misfit = "must be a number of instructions, such as 2500, 100k, 5M or 2G"

  fn read(text: Str) -> Count? {
    for (suffix, scale) in [("", 1), ("k", 1000), ("M", 1_000_000), ("G", 1_000_000_000)] {
      if text.strip_suffix(suffix)?.parse_digits(10) is some(number) {
        return Count { value: try Size.of(try number.checked_mul(scale)) }
      }
    }

    none
  }
}

expect Count.read("25") == Count { value: 25 }
  and Count.read("2G") == Count { value: 2_000_000_000 }

expect ["", "k", "-1", "1.5M", "1kk", "9999999999G"].all(text => Count.read(text) is none)
