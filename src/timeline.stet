// Shows when each phase ran, as a chart for a person and as CSV for a program.
import ./phases { Phases }
import ./profile { Profile }

const max_columns = 60

pub const csv_header = "interval,start,instructions,phase\n"

// Returns a strip for each phase, in which a column is darker the more of it that phase ran.
pub fn strips(recorded: Profile, found: Phases) -> List<Text> {
  columns = min(max_columns, recorded.instructions)
  edges = List.filled_by(columns + 1, column => column * recorded.instructions / columns)
  var ran = List.filled(found.typical.size, List.filled(columns, 0)), column = 0
  for i, interval in recorded.intervals {
    var from = interval.start
    end = interval.start + interval.instructions
    while from < end {
      to = min(end, edges[column + 1])
      ran[found.of_interval[i]][column] += to - from
      if to == edges[column + 1] { column += 1 }
      from = to
    }
  }

  ran.map(row => {
    List.filled_by(columns, at => shade((4 * row[at]).ceil_div(edges[at + 1] - edges[at]))).join("")
  })
}

table shade(quarters: Int) -> Str {
  0    => "·"
  1    => "░"
  2    => "▒"
  3    => "▓"
  else => "█"
}

// A person counts intervals and phases from 1.
pub fn write_csv<E>(recorded: Profile, found: Phases, add: fn([u8]) fails E) fails E {
  var text: Text = csv_header
  for i, interval in recorded.intervals {
    text.add("{i + 1},{interval.start},{interval.instructions},{found.of_interval[i] + 1}\n")
    if text.size > 1 << 16 {
      add(text)
      text.clear()
    }
  }

  add(text)
}
