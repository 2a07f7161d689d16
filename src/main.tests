import server/scenarios { CommandResult, run_command, write_file }

const front = """
    .A  *
  .   ?   .B
    *C  .
  """

// Runs a test's commands on a machine that has the map above.
fn with_tool(scene: fn()) {
  files: [(Str, [u8])] = [("front", front)]
  scenarios.run(main, autostart: false, files: files, scene)
}

fn refusal(message: Str) -> CommandResult {
  CommandResult { exit_code: 1, stderr: "honeycomb: {message}\n" }
}

test "--flip and --turn draw the honeycomb from another side" with scenarios {
  with_tool(() => {
    expect run_command("front").stdout.contains("  .A  *\n.   ?   .B\n  *C  .\n")
    expect run_command("front --flip").stdout.contains("  *   .A\n.B  ?   .\n  .   *C\n")
    expect run_command("front --turn 1").stdout.contains("  .   .A\n*C  ?   *\n  .   .B\n")
    expect run_command("front --flip --turn 3").stdout.contains("  *C  .\n.   ?   .B\n  .A  *\n")
  })
}

test "a map that's misdrawn is refused" with scenarios {
  with_tool(() => {
    write_file("bad", ".A  *A\n")
    expect run_command("bad")
      == refusal("bad: line 1, column 6: this mark is already on another segment")
    write_file("empty", "")
    expect run_command("empty") == refusal("empty: the map has no segments")
  })
}

test "a missing file or a wrong command line exits with 2" with scenarios {
  with_tool(() => {
    expect run_command("none")
      == CommandResult { exit_code: 2, stderr: "honeycomb: none: no such file or folder\n" }
    expect run_command("").exit_code == 2
    expect run_command("front --turn 6").exit_code == 2
    expect run_command("--help").stdout.contains("usage")
  })
}
