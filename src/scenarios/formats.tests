// Snapshots that earlier versions saved.
import codec
import server/scenarios { CommandResult, run_command, write_file }
import ../main { all_files, not_one_run, pick_look, with_tool }

// The last version before --slices saved this, for one_table with `--warmup 30`, which now warns.
const earlier_snapshot = """
  c2xpY2VwaWNrIHNuYXBzaG90CkPeStf1TfbmhU9b9GEojbHJauGCjE7FlRkAAacG1zqecyV/wJAourTsAsBNKQACAAgCwOv6
  AAIAGP8DwO6/AAIAAATATSkDBAAAAcBNKQABAAEAwMk/AAEAGMgAwEQMAAEAAIcAAMcaKhuMTi+Yo9I99gLrBAAAAAAAAQEB
  AQEBAQEBAQEBAQEBAQEBAQEAAAAAAAAAABkAARlYAlAAZCAAAAAAAAAAAAAAAAAAVAAAAAAAAAAAAAAAAAAAAAAAAAAAggYH
  2MdlwqY2BQHCpjYFAcKmNgUBwqY2BQHCpjYFAUUAAQIDBB9OhUxuipSHvIWlSwdkGskZznjoBYNtRNhdGskBH1rGJaNOxjqM
  GbEEGHgZsQQA
  """

pub fn earlier_snapshot_bytes() -> List<u8> {
  codec.from_base64(earlier_snapshot.replace("\n", "")) else panic("it's mistyped")
}

// The last version that listed branches saved this, as phase-1-2.snapshot of the pick below.
const listed_branches = """
  c2xpY2VwaWNrIHNuYXBzaG90Cnr+TLBQkzz1hU9b9GEojbHJauGCjE7FlRkAAacG1zqecyV/wJAourTsAsBNKQACAAgCwOv6
  AAIAGP8DwO6/AAIAAATATSkDBAAAAcBNKQABAAEAwMk/AAEAGMgAwEQMAAEAAIcAAMcaKhuMTi+Yo9I99gLrBAEBAQEBAQEB
  AQEBAQEAAAAAAAAAAAAAAAABAQEBAQEBABkAARnQAlAAeMAAAAAAAAAAAAAAAAAAVAAAAAAAAAAAAAAAAAAAAAAAAAAAggYH
  2MdlwqY2BQHCpjYFAcKmNgUBwqY2BQHCpjYFAUUUFRYXGB9OhUxuipSHvIY1QaVLB2QayRnOeOgBBoRtRNhdS8IayQEfcKuv
  flNGzbGDeAa1E8svAkELGB4ZsQQYeBlZAgA=
  """

test "a folder from before --slices gives the same output, and no warning" with scenarios {
  with_tool(() => {
    write_file("earlier/phase-1.snapshot", earlier_snapshot_bytes())
    expect run_command("estimate earlier") == CommandResult {
      stdout: """
        Phase  Interval  Start  Instructions  Cycles     CPI  Weight    Share
            1         6    600           120   2,596  21.633   1,201  100.00%

        The slices are 9.99% of the run.
        Estimated: 25,982 cycles for 1,201 instructions (21.634 per instruction)

        """,
    }
  })
}

test "a set isn't mixed with one that counted fewer branches, but can replace it" with scenarios {
  with_tool(() => {
    command = "{pick_look} --warmup 30 --slices 2"
    (fresh, files) = (run_command(command), all_files())
    earlier = codec.from_base64(listed_branches.replace("\n", "")) else panic("it's mistyped")
    write_file("o/phase-1-2.snapshot", earlier)
    expect run_command("estimate o") == not_one_run()
    expect run_command("{command} --replace") == fresh and all_files() == files
  })
}
