// The maps and helpers that the whole-run tests share.

import server/scenarios { CommandResult }
import ../main

// These two are the maps of README.md's example.
const front = """
  # From the platform, on the north side.
  face: front
  segments: 36

        .   .A  .   *
      .   .   *   *   .
    .   *   .   .   .   .
  .   .   .   -   .   .   .B
    .   .   .   .   ?   ?
      *C  *   .   ?   ?
        .   .   ?   ?

  """

const rear = """
  # From underneath, by the east stairs. The far rows were out of sight.
  face: rear
  segments: 32

        .   *   .   .B
      .   *   *   .   .
    .   .   .   .   .   .
  .   *   .   -   .   *   .
    *C  .   .   .   *   .
      ?   ?   ?   .   .A

  """

const top = """
    .A  *
  .   ?   .B
    *C  .
  """

// The same mirror as `top`, from underneath and from another side.
pub const underside = """
    .A  .
  .   *   *C
    .B  ?
  """

pub const small = """
    .A  *B
  *   .C  ?
    .   .

  """

pub const oily = """
    *A  .   *
  .   *   .   *B
    *C  ?   *

  """

// Runs a test's commands on a machine that has the program, and only these files.
pub fn with_files(files: [(Str, [u8])], scene: fn()) {
  scenarios.run(main.main, autostart: false, files: files, scene)
}

// Runs them on a machine that has each of the maps above, in a file of its own name.
pub fn with_maps(scene: fn()) {
  files: [(Str, [u8])] = [
    ("front.txt", front),
    ("rear.txt", rear),
    ("top.txt", top),
    ("underside.txt", underside),
    ("small.txt", small),
    ("oily.txt", oily),
  ]

  with_files(files, scene)
}

// How a run ends when it refuses a map, a log or an urgent list.
pub fn refusal(message: Str) -> CommandResult {
  CommandResult { exit_code: 1, stderr: "honeycomb: {message}\n" }
}

// How a run ends when a file can't be read or saved.
pub fn file_error(message: Str) -> CommandResult {
  CommandResult { ..refusal(message), exit_code: 2 }
}
