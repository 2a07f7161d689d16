// What --save writes, and what it leaves when the disk fails or the name is taken.

import server/scenarios { CommandResult, read_file, run_command, write_file }
import ./helpers { file_error, small, with_maps }

test "a saved map carries the work on to the next day, whatever the view" with scenarios {
  first_day = """
    Maps
      front.txt: as drawn
      rear.txt: flipped, then turned 120 degrees clockwise

    Honeycomb, flipped, then turned 60 degrees clockwise: 30 clean (.), 6 dirty (*), 0 not seen (?)

          .B  .   .   .
        .   .   .   .   .
      *   *   .   .   *   .A
    .   *   .       .   .   .
      .   .   .   .   *   .
        .   *   .   .   .
          .   .C  .   .

    Cleaned since the maps were made: 3 segments
      (2,0) (1,1) (-4,5)

    Cleaning batches

          .B  .   .   .
        .   .   .   .   .
      2   3   .   .   2   .A
    .   1   .       .   .   .
      .   .   .   .   3   .
        .   1   .   .   .
          .   .C  .   .

    Batch 1: 2 segments
      (-3,5) (-1,5)
    Batch 2: 2 segments
      (0,1) (0,5)
    Batch 3: 2 segments
      (-2,2) (0,4)

    """
  saved = """
    face: front
    segments: 36
          .   .A  .   .
        .   .   *   .   .
      .   *   .   .   .   .
    .   .   .       .   .   .B
      .   .   .   .   *   .
        .C  *   .   *   *
          .   .   .   .

    """
  next_day = """
    Maps
      next.txt: as drawn

    Honeycomb, as drawn: 30 clean (.), 6 dirty (*), 0 not seen (?)

          .   .A  .   .
        .   .   *   .   .
      .   *   .   .   .   .
    .   .   .       .   .   .B
      .   .   .   .   *   .
        .C  *   .   *   *
          .   .   .   .

    Cleaning batches

          .   .A  .   .
        .   .   2   .   .
      .   3   .   .   .   .
    .   .   .       .   .   .B
      .   .   .   .   3   .
        .C  1   .   1   2
          .   .   .   .

    Batch 1: 2 segments
      (-3,5) (-1,5)
    Batch 2: 2 segments
      (0,1) (0,5)
    Batch 3: 2 segments
      (-2,2) (0,4)

    """
  with_maps(() => {
    write_file("log.txt", "# Monday\n  (1,1) (-4,5)\n\n# Tuesday\n(2,0)\t(1,1)\r\n")
    options = "--spares 2 --cleaned log.txt --save next.txt --flip --turn 1"
    expect run_command("{options} front.txt rear.txt") == CommandResult { stdout: first_day }
    expect read_file("next.txt") == saved
    expect run_command("--save next.txt front.txt") == file_error("next.txt: it already exists")
    expect run_command("--spares 2 next.txt") == CommandResult { stdout: next_day }
  })
}

test "the saved face is the first map's, even if only a later map states one" with scenarios {
  mirrored = "  *B  .A\n?   .C  *\n"
  (first, later, saved) = each(
    ("", mirrored, ""),
    ("face: rear\n", mirrored, "face: rear\n"),
    ("", "face: rear\n{small}", "face: rear\n"),
    ("", "face: rear\n{mirrored}", "face: front\n"),
    ("", "face: front\n{mirrored}", "face: rear\n"),
  )
  with_maps(() => {
    write_file("first", first + small)
    write_file("later", later)
    expect run_command("--save next.txt first small.txt later").exit_code == 0
    expect read_file("next.txt") == "{saved}segments: 7\n{small}"
  })
}

test "saving replaces neither a map nor an empty log" with scenarios {
  with_maps(() => {
    write_file("log.txt", "")
    for name in ["small.txt", "log.txt"] {
      expect run_command("--save {name} --cleaned log.txt small.txt")
        == file_error("{name}: it already exists")
    }

    expect read_file("small.txt") == small and read_file("log.txt") == ""
  })
}

test "a full disk gives no report and no file" with scenarios {
  with_maps(() => {
    scenarios.main_host().edit_disk(disk => { disk.free_bytes = 20 })
    result = run_command("--save next.txt front.txt")
    expect result.exit_code == 2 and result.stdout == "" and result.stderr.contains("next.txt")
    expect read_file("next.txt") is none
  })
}

test "a kill, a power cut or a failing disk never leaves part of a map" with scenarios {
  with_maps(() => scenarios.check_all_or_nothing("--save next.txt front.txt"))
}

test "of two runs that save to one name at once, only one does" with scenarios {
  with_maps(
    () => scenarios.check_concurrent("--save next.txt front.txt", "--save next.txt small.txt")
  )
}
