// A snapshot in each of the formats that snapshot.stet lists, as a build of that time saved it.
import codec
import server/scenarios { CommandResult, run_command, write_file }
import ../main { all_files, not_one_run, pick_look, saved_bytes, with_tool }
import ../snapshot

// The third and fourth passes of a loop that stores r1 at r1 + 600.
const format_1 = """
  c2xpY2VwaWNrIHNuYXBzaG90Cj6WRDiajEoOhU9b9GEojbHJauGCjE7FlRkGBKcG1zqecyV/wJAourTsAcBNKQAAAAUBwMl7
  AAEAGVgCAsDuvwABABlZAgPATSkCAwAAAcBb5QABAAEAwJTPAAEBAADARAwAAwAAhSobLz6MTi+Yo9IBY0BYXgAAAAAAAAAA
  AAAAAAAAAAAAAAAAAAAAAAAAAAAAAAAAAAAAAAAAAAAAAAAAAAAAAAAAAAAAAAAAAAAAAAAAAAAAAAAAAAAAAAAAAAAAAAAA
  AAAAAAAAAAAAAAAABAVAGQYEC1AAAwUFAAAAAAAAAAAAAAAAggYH2MdiwqY2BQHCpjYFAUFLH6bqb9L5XUoThaVLB2QayRnO
  eOgBg21E2F0ayQEf80tRllhefvMYGwoYGwA=
  """

// phase-1.snapshot, from pick_look with `--warmup 30`, which now warns.
pub const format_2 = """
  c2xpY2VwaWNrIHNuYXBzaG90CkPeStf1TfbmhU9b9GEojbHJauGCjE7FlRkAAacG1zqecyV/wJAourTsAsBNKQACAAgCwOv6
  AAIAGP8DwO6/AAIAAATATSkDBAAAAcBNKQABAAEAwMk/AAEAGMgAwEQMAAEAAIcAAMcaKhuMTi+Yo9I99gLrBAAAAAAAAQEB
  AQEBAQEBAQEBAQEBAQEBAQEAAAAAAAAAABkAARlYAlAAZCAAAAAAAAAAAAAAAAAAVAAAAAAAAAAAAAAAAAAAAAAAAAAAggYH
  2MdlwqY2BQHCpjYFAcKmNgUBwqY2BQHCpjYFAUUAAQIDBB9OhUxuipSHvIWlSwdkGskZznjoBYNtRNhdGskBH1rGJaNOxjqM
  GbEEGHgZsQQA
  """

const pick_short_warmups = "{pick_look} --warmup 30 --slices 2"

// phase-1-2.snapshot, from pick_short_warmups.
const format_3 = """
  c2xpY2VwaWNrIHNuYXBzaG90Cnr+TLBQkzz1hU9b9GEojbHJauGCjE7FlRkAAacG1zqecyV/wJAourTsAsBNKQACAAgCwOv6
  AAIAGP8DwO6/AAIAAATATSkDBAAAAcBNKQABAAEAwMk/AAEAGMgAwEQMAAEAAIcAAMcaKhuMTi+Yo9I99gLrBAEBAQEBAQEB
  AQEBAQEAAAAAAAAAAAAAAAABAQEBAQEBABkAARnQAlAAeMAAAAAAAAAAAAAAAAAAVAAAAAAAAAAAAAAAAAAAAAAAAAAAggYH
  2MdlwqY2BQHCpjYFAcKmNgUBwqY2BQHCpjYFAUUUFRYXGB9OhUxuipSHvIY1QaVLB2QayRnOeOgBBoRtRNhdS8IayQEfcKuv
  flNGzbGDeAa1E8svAkELGB4ZsQQYeBlZAgA=
  """

// The same slice again.
const format_4 = """
  c2xpY2VwaWNrIHNuYXBzaG90Cli3Aw4e7FGkhU9b9GEojbHJauGCjE7FlRkAAacG1zqecyV/wJAourTsAsBNKQACAAgCwOv6
  AAIAGP8DwO6/AAIAAATATSkDBAAAAcBNKQABAAEAwMk/AAEAGMgAwEQMAAEAAIcAAMcaKhuMTi+Yo9I99gLrBAEBAQEBAQEB
  AQEBAQEAAAAAAAAAAAAAAAABAQEBAQEBABkAARnQAlAAeMAAAAAAAAAAAAAAAAAAVAAAAAAAAAAAAAAAAAAAAAAAAAAAgwAA
  2MfRyAJFFBUWFxiD0QOuyxf8ZWICAmIEAmIFAmIGAmIKAhgfYB9OhUxuipSHvIY1QaVLB2QayRnOeOgBBoRtRNhdS8IayQEf
  jHbgwK2/DliDeAa1E8svAkELGB4ZsQQYeBlZAgA=
  """

pub fn file_of(base64: Str) -> List<u8> {
  codec.from_base64(base64.replace("\n", "")) else panic("it's mistyped")
}

test "a snapshot in format 1, with the whole memory, still replays" {
  saved = snapshot.decode(file_of(format_1))
  var used = List<(Size, Int)>()
  saved.replay(step => {
    if step.address is some(address) { used.push((address, step.old_word)) }
  })

  expect used == [(603, 0), (604, 4), (602, 0), (603, 3)]
}

test "a folder in format 2 gives the estimate that it did, and no warning" with scenarios {
  with_tool(() => {
    write_file("earlier/phase-1.snapshot", file_of(format_2))
    expect run_command("estimate earlier") == CommandResult {
      stdout: """
        Phase  Interval  Start  Instructions  Cycles     CPI  Weight    Share
            1         6    600           120   2,596  21.633   1,201  100.00%

        The slices are 9.99% of the run.
        Estimated: 25,982 cycles for 1,201 instructions (21.634 per instruction)

        """,
    }
  })
}

test "a snapshot in format 3 isn't mixed with a new set, but can be replaced by one"
    with scenarios {
  with_tool(() => {
    (fresh, files) = (run_command(pick_short_warmups), all_files())
    write_file("o/phase-1-2.snapshot", file_of(format_3))
    expect run_command("estimate o") == not_one_run()
    expect run_command("{pick_short_warmups} --replace") == fresh and all_files() == files
  })
}

test "pick saves format 4, byte for byte" with scenarios {
  with_tool(() => {
    expect run_command(pick_short_warmups).exit_code == 0
    expect saved_bytes("o/phase-1-2.snapshot") == file_of(format_4)
  })
}
