// The files in a folder of slices, and how to tell them from the user's own.
import ./snapshot { Row }
import ./timeline

pub const timeline_name = "timeline.csv"

pub fn snapshot_name(row: Row) -> Text {
  group = if row.group == 0 { "" } else { "-{row.group + 1}" }
  "phase-{row.phase + 1}{group}.snapshot"
}

// Returns the line that every version of `pick` has begun a file of this name with, if it's theirs.
pub fn first_line(name: Str) -> Str {
  if name == timeline_name { timeline.csv_header } else { snapshot.magic }
}

// Returns the name that `pick` gave a snapshot, or none if it's too damaged to tell.
pub fn given_name(file: [u8]) -> Text? {
  saved = snapshot.decode(file) catch _ { return none }
  snapshot_name(saved.label.row())
}
