// Reads the maps, logs and urgent lists that the command line names.

import cli
import io
import printf
import ./entries { EntryFile }
import ./failure { Failure }
import ./map_reader
import ./mirror { Mirror }
import ./survey { NamedMap, Survey }

fn read_bytes(file: cli.File) -> List<u8> {
  io.read(file.path()) catch e { fail Failure.file_error(file, e) }
}

fn name_of(file: cli.File) -> Text { printf.replace_control_chars(file.text()) }

pub fn read_map(file: cli.File) -> NamedMap {
  text = read_bytes(file)
  parsed = map_reader.parse(text) catch e { fail Failure.refused(file, "{e}") }
  NamedMap { name: name_of(file), parsed }
}

// Every map is read before any is lined up, so a misdrawn one is named ahead of a misfit.
pub fn read_survey(files: [cli.File]) -> Survey {
  named = files.map(file => read_map(file))
  Survey.merge(named) catch e { fail Failure.refused(files[e.index], e.reason) }
}

pub fn read_entry_file(file: cli.File, merged: Mirror, kind: entries.Kind) -> EntryFile {
  text = read_bytes(file)
  places = entries.parse(text, merged.conditions, kind) catch e {
    fail Failure.refused(file, "{e}")
  }

  EntryFile { name: name_of(file), places }
}

pub fn read_entry_files(files: [cli.File], merged: Mirror, kind: entries.Kind) -> List<EntryFile> {
  claim if succeeds {
    result.size == files.size and every i, file in files {
      any read_entry_file(named, _, used) returned accepted {
        named == file and used == kind and identical(accepted, result[i])
      }
    }
  }

  claim if succeeds {
    every read_entry_file(_, _, used) returned accepted {
      used == kind and any each in result { identical(each, accepted) }
    }
  }

  files.map(file => read_entry_file(file, merged, kind))
}
