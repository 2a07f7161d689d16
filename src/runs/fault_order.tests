// Which fault is named when a run has several. The maps come first, then the logs, then the urgent
// lists, and then the save.

import server/scenarios { CommandResult, read_file, run_command, write_file }
import ./helpers { file_error, refusal, with_maps }

test "each slip in a header is explained, ahead of an earlier map's misfit" with scenarios {
  rows = "  .A  .B\n.   .C  .\n  .   .\n"
  with_maps(() => {
    write_file("misfit", "*A\n")
    for (text, message) in [
      (
        "face: front\nsegments: 7\nface: front\n{rows}",
        "line 3, column 1: a map may have only one line of this kind",
      ),
      ("{rows}face: front\n", "line 4, column 1: this line has to come above the first row"),
      ("face: back\n{rows}", "line 1, column 1: expected face: front or face: rear"),
      ("segments: +7\n{rows}", "line 1, column 1: expected only digits, as in segments: 36"),
      ("segments: 1\n{rows}", "the map says 1 segment, but has 7"),
    ] {
      write_file("bad", text)
      expect run_command("bad") == refusal("bad: {message}")
      expect run_command("top.txt misfit bad") == refusal("bad: {message}")
    }
  })
}

test "every map is read before any is lined up" with scenarios {
  message = "a blank line, a comment or a ruled line can't come between rows"
  with_maps(() => {
    write_file("first.txt", "  .A  .B\n.   .C  *\n  .   .\n")
    write_file("misfit.txt", ".A  .B  .C\n")
    write_file("blank.txt", "  .A  .B\n\n.   .C  .\n")
    expect run_command("first.txt misfit.txt blank.txt")
      == refusal("blank.txt: line 2, column 1: {message}")
  })
}

test "a fault in the maps comes before any in the log" with scenarios {
  with_maps(() => {
    write_file("log.txt", "x")
    write_file("bad", each("x", "*A"))
    for log in ["log.txt", "none"] {
      expect run_command("--cleaned {log} small.txt bad") == run_command("small.txt bad")
    }
  })
}

test "a fault in the maps or the log comes before any in the list" with scenarios {
  with_maps(() => {
    write_file("oil.txt", "(9,9)")
    write_file("day.log", "(1,0)\n")
    write_file("ambiguous.txt", "*A")
    for (option, file, exit_code) in [
      ("", "ambiguous.txt", u8(1)),
      ("--cleaned", "day.log", 1),
      ("--cleaned", "missing.log", 2),
    ] {
      fault = run_command("oily.txt {option} {file}")
      expect fault.exit_code == exit_code and fault.stdout == ""
      expect fault.stderr.contains(file)
      for list in ["oil.txt", "missing.txt"] {
        expect run_command("oily.txt --urgent {list} {option} {file}") == fault
      }
    }
  })
}

test "a refused log is named ahead of a later log or a list that can't be read" with scenarios {
  with_maps(() => {
    write_file("mon.log", "(0,0)\n")
    write_file("tue.log", "(0,0)\n(1,0)\n")
    logs = "--cleaned mon.log --cleaned tue.log --cleaned gone.log"
    expect run_command("oily.txt --urgent missing.txt {logs}")
      == refusal("tue.log: line 2: (1,0) is not due for cleaning")
  })
}

type Contents = good | misspelled | off_mirror | missing
type GivenFile { is_log: Bool, contents: Contents }

test "the first fault is named, among the logs as given and then the lists" (files: [GivenFile; 4])
    with scenarios {
  with_maps(() => {
    var options = "", log_faults = List<CommandResult>(), list_faults = List<CommandResult>()
    for i, file in files {
      name = "file{i}"
      options.add(if file.is_log { " --cleaned {name}" } else { " --urgent {name}" })
      edit faults = if file.is_log { log_faults } else { list_faults }
      match file.contents {
        :good => write_file(name, "(0,0)")
        :misspelled => {
          write_file(name, "(0, 0)")
          advice = "expected entries as the report prints them, such as (-1,2)"
          faults.push(refusal("{name}: line 1: {advice}"))
        }
        :off_mirror => {
          write_file(name, "(0,0)\n(9,9)")
          faults.push(refusal("{name}: line 2: the mirror has no segment at (9,9)"))
        }
        :missing => faults.push(file_error("{name}: no such file or folder"))
      }
    }

    result = run_command("oily.txt --save next.txt{options}")
    if (log_faults + list_faults).first() is some(fault) {
      expect result == fault and read_file("next.txt") is none
    } else {
      expect result.exit_code == 0
    }
  })
}

test "a refused map or log comes first, and saves nothing" with scenarios {
  with_maps(() => {
    write_file("bad", "*A")
    for inputs in ["small.txt bad", "small.txt --cleaned bad"] {
      for name in ["next.txt", "front.txt", "none/next.txt"] {
        expect run_command("--save {name} {inputs}") == run_command(inputs)
      }
    }

    expect read_file("next.txt") is none
  })
}

test "a list that can't be used or read gives no report, and saves nothing" with scenarios {
  with_maps(() => {
    write_file("oil.txt", "(1,2)\n(9,9)\n")
    write_file("bad.txt", "# Oil\n(1, 2)\n")
    for (list, expected) in [
      ("oil.txt", refusal("oil.txt: line 2: the mirror has no segment at (9,9)")),
      (
        "bad.txt",
        refusal("bad.txt: line 2: expected entries as the report prints them, such as (-1,2)"),
      ),
      ("missing.txt", file_error("missing.txt: no such file or folder")),
    ] {
      for save in ["", "--save next.txt", "--save oily.txt"] {
        expect run_command("oily.txt --urgent {list} {save}") == expected
      }
    }

    expect read_file("next.txt") is none
  })
}

test "an urgent list's bad comment is named ahead of a map that can't be saved" with scenarios {
  with_maps(() => {
    write_file("first.txt", "  .A  .B\n.   .C  *\n  .   .\n")
    write_file("oil.txt", "# Oil\n(1,1) # from the crane\n")
    expect run_command("first.txt --urgent oil.txt --save first.txt")
      == refusal("oil.txt: line 2, column 7: # starts a comment, which needs a line of its own")
  })
}
