// Which command lines are right, and what a repeated option means.

import server/scenarios { read_file, run_command }
import ./helpers { file_error, with_maps }

test "a missing file or a wrong command line exits with 2" with scenarios {
  with_maps(() => {
    expect run_command("none") == file_error("none: no such file or folder")
    expect run_command("").exit_code == 2
    expect run_command("top.txt --turn 6").exit_code == 2
    expect run_command("--help").stdout.contains("usage")
  })
}

test "--spares takes nothing but a whole number, 1 or more" with scenarios {
  with_maps(() => {
    for wrong in ["0", "00", "-1", "1.5", "1e3", "four", "+", "", "-{"9".repeat(30)}"] {
      result = run_command("small.txt --spares={wrong}")
      expect result.exit_code == 2 and result.stdout == "" and result.stderr.contains("--spares")
    }
  })
}

test "--spares may be as large as one likes" with scenarios {
  with_maps(() => {
    for large in ["2", "+002", "9223372036854775807", "9".repeat(30)] {
      expect run_command("small.txt --spares {large}").stdout
        .ends_with("Batch 1: 2 segments\n  (1,0) (-1,1)\n")
    }
  })
}

test "for an option that names no file, the last one counts" with scenarios {
  with_maps(() => {
    expect run_command("oily.txt --flip --turn 1 --spares 1 --flip --turn 2 --spares 2")
      == run_command("oily.txt --flip --turn 2 --spares 2")
  })
}

test "a second --save is a wrong command line, and nothing is saved" with scenarios {
  with_maps(() => {
    second = each("--save b", "--save=b", "--save a")
    result = run_command("{each("oily.txt", "missing.txt")} --save a {second}")
    expect result.exit_code == 2 and result.stdout == "" and result.stderr.contains("--save")
    expect read_file("a") is none and read_file("b") is none
  })
}

test "a file that's named --save isn't a second --save" with scenarios {
  with_maps(() => {
    expect run_command("oily.txt --save=--save").exit_code == 0
    expect run_command("--save next.txt -- --save").exit_code == 0
  })
}
