// Saves a map to a new file, whole or not at all.

import cli
import io
import sockets
import ./drawing
import ./failure { Failure }
import ./honeycomb { Honeycomb }

// A signal cancels the save, which then removes its hidden file. That has no time limit, or a slow
// disk would keep the file. Signals are caught only here, so elsewhere they end the run at once.
pub fn save_map(file: cli.File, map: Honeycomb) {
  text = drawing.write(map)
  var problem: io.Error? = none
  (_, received) = sockets.until_signal([:int, :term, :hup], forever, () => {
    io.save_new(file.path(), text) catch e { problem = e }
  })

  if received is some(signal) { fail Failure.interrupted(signal) }
  if problem is some(e) { fail Failure.file_error(file, e) }
}
