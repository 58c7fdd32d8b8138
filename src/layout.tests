test "every snapshot's name is recognized" (place: Place) {
  expect place_named(snapshot_name(place)) == place
  expect first_line(snapshot_name(place)) == "slicepick snapshot\n"
}

expect first_line("timeline.csv") == "interval,start,instructions,phase\n"

test "a name that only looks like one of pick's isn't recognized" {
  name = each(
    "",
    "Timeline.csv",
    "timeline.csv~",
    "best.snapshot",
    "phase-1",
    "phase-1.snapshot.bak",
    "my-phase-1.snapshot",
  )

  expect first_line(name) is none
}

test "a snapshot's numbers have only one spelling" {
  numbers = each("", "0", "01", "+1", "-1", "1-", "1-0", "1-1", "1-02", "1-2-3", "1-old", "1 copy")
  expect first_line("phase-{numbers}.snapshot") is none
}

expect first_line("phase-99999999999999999999.snapshot") is none
