// The command line.
import cli
import ./timing { CacheKib, Design, Latency }

// Finds the phases of a long simulated run, and picks a few slices that can stand in for it.
pub type Command =
  | measure(program: cli.File, Measure)  // time the whole run in detail, to judge an estimate

pub Command is cli.Cli

pub data Measure {
  limit: Count?,                 // end the run after about N instructions
  l1: CacheKib = 32,             // the size of the first-level cache
  l2: CacheKib = 512,            // the size of the second-level cache
  memory_cycles: Latency = 120,  // how long a load from memory takes
}

pub Measure is cli.Cli { l1 as "--l1 KIB", l2 as "--l2 KIB", limit as "--limit N" }

pub fn Measure.design(self) -> Design {
  Design { l1_kib: @l1, l2_kib: @l2, memory_cycles: @memory_cycles }
}

// A number of instructions, such as 2500, 100k, 5M or 2G.
pub data Count { value: Size }

pub Count is Shown {
  fn text(self) -> Text { "{@value}" }
}

pub Count is FromText {
  misfit = "must be a number of instructions, such as 2500, 100k, 5M or 2G"

  fn read(text: Str) -> Count? {
    for (suffix, scale) in [("", 1), ("k", 1000), ("M", 1_000_000), ("G", 1_000_000_000)] {
      if text.strip_suffix(suffix)?.parse_digits(10) is some(number) {
        return Count { value: try Size.of(try number.checked_mul(scale)) }
      }
    }

    none
  }
}

expect Count.read("25") == Count { value: 25 }
  and Count.read("2G") == Count { value: 2_000_000_000 }

expect ["", "k", "-1", "1.5M", "1kk", "9999999999G"].all(text => Count.read(text) is none)
