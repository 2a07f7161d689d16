import cli
import io
import printf
import sockets
import ./batches { Spares }
import ./entries { EntryFile }
import ./cleaning
import ./drawing
import ./failure { Failure }
import ./hex { Hex, Orientation, Turns }
import ./honeycomb { Honeycomb }
import ./map_reader
import ./mirror { Mirror }
import ./report { Report }
import ./survey { NamedMap, Survey }

// Merges maps of a mirror's segments, and groups the dirty ones into cleaning batches.
// The first map shows every segment and every reference mark.
data Options {
  maps: Files,
  flip: Bool,  // draw the honeycomb with left and right swapped, as from the other face
  turn: Turns = 0,  // then turn it clockwise by N sixths of a circle
  spares: SparesOption?,  // put at most N segments in a batch
  cleaned: List<cli.File>,  // a file of segments cleaned since the maps were made
  urgent: List<cli.File>,  // a file of segments to take out first
  save: cli.File?,  // also write the updated honeycomb to a new file, as a map
}

Options is cli.Cli {
  maps as "MAP",
  turn as "--turn N",
  spares as "--spares N",
  cleaned as "--cleaned LOG",
  urgent as "--urgent LIST",
  save as "--save FILE"
}

fn Options.view(self) -> Orientation { Orientation { is_flipped: @flip, turns: @turn } }

type Files = List<cli.File> where it.size > 0

type SparesOption { count: Spares }

SparesOption is Shown, FromText {
  misfit = "must be a whole number, 1 or more"

  fn text(self) -> Text { "{@count}" }

  fn read(text: Str) -> SparesOption? {
    digits = text.trim_prefix("+")
    if digits.is_empty() or not digits.bytes.all(digit => digit.is_digit()) { return none }

    // No batch can reach the largest Int, so any larger number gives the same plan.
    SparesOption { count: try Spares.of(digits.parse_digits(10) else Int.max_value()) }
  }
}

// `cli.read` keeps only the last --save, and if that were a list, the help would say that it can be
// repeated. It never takes such a word as another option's value, so the words can be counted.
fn is_save_repeated() -> Bool {
  words = Env.args()
  options_end = words.find_where(word => word == "--") else words.size
  words[..options_end].count(word => word == "--save" or word.starts_with("--save=")) > 1
}

fn read_bytes(file: cli.File) -> List<u8> {
  io.read(file.path()) catch e { fail Failure.file_error(file, e) }
}

fn name_of(file: cli.File) -> Text { printf.replace_control_chars(file.text()) }

fn read_map(file: cli.File) -> NamedMap {
  text = read_bytes(file)
  parsed = map_reader.parse(text) catch e { fail Failure.refused(file, "{e}") }
  NamedMap { name: name_of(file), parsed }
}

// Every map is read before any is lined up, so a misdrawn one is named ahead of a misfit.
fn read_survey(files: [cli.File]) -> Survey {
  named = files.map(file => read_map(file))
  Survey.merge(named) catch e { fail Failure.refused(files[e.index], e.reason) }
}

fn read_entry_file(file: cli.File, merged: Mirror, kind: entries.Kind) -> EntryFile {
  text = read_bytes(file)
  places = entries.parse(text, merged.conditions, kind) catch e {
    fail Failure.refused(file, "{e}")
  }

  EntryFile { name: name_of(file), places }
}

fn read_entry_files(files: [cli.File], merged: Mirror, kind: entries.Kind) -> List<EntryFile> {
  claim if succeeds {
    result.size == files.size and every i, file in files {
      any read_entry_file(named, _, used) returned accepted {
        named == file and used == kind and identical(accepted, result[i])
      }
    }
  }

  claim if succeeds {
    every read_entry_file(_, _, used) returned accepted {
      used == kind and any each in result { identical(each, accepted) }
    }
  }

  files.map(file => read_entry_file(file, merged, kind))
}

// A signal cancels the save, which then removes its hidden file. That has no time limit, or a slow
// disk would keep the file. Signals are caught only here, so elsewhere they end the run at once.
fn save_map(file: cli.File, map: Honeycomb) {
  text = drawing.write(map)
  var problem: io.Error? = none
  (_, received) = sockets.until_signal([:int, :term, :hup], forever, () => {
    io.save_new(file.path(), text) catch e { problem = e }
  })

  if received is some(signal) { fail Failure.interrupted(signal) }
  if problem is some(e) { fail Failure.file_error(file, e) }
}

spec fn has_read_every_entry_file(options: Options) -> Bool {
  (every file in options.cleaned { read_entry_file(file, kind: :log) returned _ })
    and every file in options.urgent { read_entry_file(file, kind: :urgent_list) returned _ }
}

spec fn has_read_entry_for(at: Hex, wanted: entries.Kind) -> Bool {
  any read_entry_file(_, _, kind) returned accepted { kind == wanted and accepted.places.has(at) }
}

fn run(options: Options) {
  // A crew never gets a plan that leaves out a map which was refused or couldn't be read.
  claim before io.with_stdout(_) {
    read_map never failed and mirror.reconcile never failed and mirror.reconcile returned _
  }

  claim before mirror.reconcile(all) { all.size == options.maps.size }

  // Nor one that leaves out any of its logs or urgent lists.
  claim before io.with_stdout(_) { has_read_every_entry_file(options) }

  // The same goes for a saved map.
  claim before io.save_new(_, _, _) {
    read_map never failed and mirror.reconcile returned _ and has_read_every_entry_file(options)
  }

  // A segment counts as cleaned or as urgent exactly if some file of that kind lists it.
  claim before cleaning.mark_clean(_, places) {
    every at: Hex { places.has(at) == has_read_entry_for(at, :log) }
  }

  claim before cleaning.choose_batches(_, _, places) {
    every at: Hex { places.has(at) == has_read_entry_for(at, :urgent_list) }
  }

  // A report shows that the map was saved, if that was asked for.
  claim before io.with_stdout(_) { options.save is none or io.save_new returned _ }

  // Nothing reaches standard output by another way.
  claim never uses Stdout except [io.with_stdout]

  var survey = read_survey(options.maps)

  // No segment is marked clean until all the logs are read, since a later one may list it again.
  logs = read_entry_files(options.cleaned, survey.mirror, :log)
  cleaned = entries.combine(logs)
  cleaning.mark_clean(edit survey.mirror, cleaned)

  urgent_lists = read_entry_files(options.urgent, survey.mirror, :urgent_list)
  if options.save is some(file) { save_map(file, survey.as_one_map()) }

  plan = cleaning.plan(survey.mirror, options.spares?.count, entries.combine(urgent_lists))
  text = Report { survey, cleaned, urgent_lists, plan }.write(options.view())
  io.with_stdout(add => add(text)) catch e { fail Failure.output_lost(e) }
}

fn main() -> u8 {
  // Besides what `run` prints, standard output only gets the help.
  claim never uses Stdout except [run, cli.read, cli.report]

  // No file is ever replaced or removed.
  claim never uses files except [io.read, io.save_new]

  options = cli.read<Options>("honeycomb") catch e { return cli.report(e) }
  if is_save_repeated() {
    return cli.report(cli.invalid("honeycomb", "--save may be given only once"))
  }

  run(options) catch e { return e.report() }
  0
}
