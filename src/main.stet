import cli
import io
import system
import ./drawing { Drawing }
import ./hex { Orientation, Turns }

// Prints a map of a mirror's segments.
data Options {
  map: cli.File,
  flip: Bool,       // draw the honeycomb with left and right swapped, as from the other face
  turn: Turns = 0,  // then turn it clockwise by N sixths of a circle, from 0 to 5
}

Options is cli.Cli { map as "MAP", turn as "--turn N" }

type Failure = refused(LogLine) | io_failed(LogLine)

fn read_map(file: cli.File) -> Drawing {
  text = io.read(file.path()) catch e { fail Failure.io_failed("{file}: {e.reason}") }
  drawing.parse(text) catch e {
    fail Failure.refused("{file}: {system.unquoted_line("{e}")}")
  }
}

fn run(options: Options) {
  view = Orientation { is_flipped: options.flip, turns: options.turn }
  text = drawing.draw(read_map(options.map).map.oriented(view))
  io.with_stdout(add => add(text)) catch e {
    fail Failure.io_failed("the output is incomplete: {e}")
  }
}

fn main() -> u8 {
  options = cli.read<Options>("honeycomb") catch e { return cli.report(e) }
  run(options) catch failure {
    return match failure {
      :refused(message) => io.report(1, "honeycomb: {message}")
      :io_failed(message) => io.report(2, "honeycomb: {message}")
    }
  }

  0
}
