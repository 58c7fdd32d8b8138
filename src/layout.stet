// The files in a folder of slices, and how to tell them from the user's own.
import ./snapshot { Place }
import ./timeline

pub const timeline_name = "timeline.csv"

pub fn snapshot_name(place: Place) -> Text {
  group = if place.group == 0 { "" } else { "-{place.group + 1}" }
  "phase-{place.phase + 1}{group}.snapshot"
}

// Returns the line that every version of `pick` has begun this file with, or none if it saves no
// file of this name.
pub fn first_line(name: Str) -> Str? {
  if name == timeline_name { return timeline.csv_header }
  if place_named(name) is none { none } else { snapshot.magic }
}

fn place_named(name: Str) -> Place? {
  (phase, group) = (try name.strip_prefix("phase-")?.strip_suffix(".snapshot")).cut('-')
  place = Place { phase: try parse_index(phase), group: try parse_index(group else "1") }

  // Another spelling, such as phase-01 or phase-1-1, may be a copy that the user made.
  if snapshot_name(place) == name { place } else { none }
}

fn parse_index(digits: Str) -> Size? { Size.of((try digits.parse_digits(10)) - 1) }
