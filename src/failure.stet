// Why a run stops early, and what the user is then told.

import cli
import io
import system
import unix { SignalKind }

pub type Failure =
  | refused(cli.File, reason: Text)
  | file_error(cli.File, io.Error)
  | output_lost(io.Error)
  | interrupted(SignalKind)

// Prints the reason and returns the exit code, or ends the run by the signal that interrupted it.
pub fn Failure.report(self) -> u8 {
  match self {
    :refused(file, reason) => io.report(1, "honeycomb: {file}: {system.unquoted_line(reason)}")
    :file_error(file, e) => io.report(2, "honeycomb: {file}: {e.reason}")
    :output_lost(e) => io.report(2, "honeycomb: the output is incomplete: {e}")
    :interrupted(signal) => {
      Signals.exit_with_signal(signal)
      signal.exit_code()
    }
  }
}
