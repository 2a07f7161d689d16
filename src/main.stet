// The steps of a run, in order.

import cli
import io
import ./cleaning
import ./command_line { Options }
import ./entries
import ./failure { Failure }
import ./hex { Hex }
import ./inputs { read_entry_file, read_entry_files, read_map, read_survey }
import ./mirror
import ./report { Report }
import ./saving { save_map }

spec fn has_read_every_entry_file(options: Options) -> Bool {
  (every file in options.cleaned { read_entry_file(file, kind: :log) returned _ })
    and every file in options.urgent { read_entry_file(file, kind: :urgent_list) returned _ }
}

spec fn has_read_entry_for(at: Hex, wanted: entries.Kind) -> Bool {
  any read_entry_file(_, _, kind) returned accepted { kind == wanted and accepted.places.has(at) }
}

fn run(options: Options) {
  // A crew never gets a plan that leaves out a map which was refused or couldn't be read.
  claim before io.with_stdout(_) {
    read_map never failed and mirror.reconcile never failed and mirror.reconcile returned _
  }

  claim before mirror.reconcile(all) { all.size == options.maps.size }

  // Nor one that leaves out any of its logs or urgent lists.
  claim before io.with_stdout(_) { has_read_every_entry_file(options) }

  // The same goes for a saved map.
  claim before io.save_new(_, _, _) {
    read_map never failed and mirror.reconcile returned _ and has_read_every_entry_file(options)
  }

  // A segment counts as cleaned or as urgent exactly if some file of that kind lists it.
  claim before cleaning.mark_clean(_, places) {
    every at: Hex { places.has(at) == has_read_entry_for(at, :log) }
  }

  claim before cleaning.choose_batches(_, _, places) {
    every at: Hex { places.has(at) == has_read_entry_for(at, :urgent_list) }
  }

  // A report shows that the map was saved, if that was asked for.
  claim before io.with_stdout(_) { options.save is none or io.save_new returned _ }

  // Nothing reaches standard output by another way.
  claim never uses Stdout except [io.with_stdout]

  var survey = read_survey(options.maps)

  // No segment is marked clean until all the logs are read, since a later one may list it again.
  logs = read_entry_files(options.cleaned, survey.mirror, :log)
  cleaned = entries.combine(logs)
  cleaning.mark_clean(edit survey.mirror, cleaned)

  urgent_lists = read_entry_files(options.urgent, survey.mirror, :urgent_list)
  urgent = entries.combine(urgent_lists)
  empty_urgent_lists = urgent_lists.filter(list => list.places.is_empty())

  if options.save is some(file) { save_map(file, survey.as_one_map()) }

  plan = cleaning.plan(survey.mirror, options.spares?.count, urgent)
  text = Report { survey, cleaned, empty_urgent_lists, plan }.write(options.view())
  io.with_stdout(add => add(text)) catch e { fail Failure.output_lost(e) }
}

fn main() -> u8 {
  // Besides what `run` prints, standard output only gets the help.
  claim never uses Stdout except [run, cli.read, cli.report]

  // No file is ever replaced or removed.
  claim never uses files except [io.read, io.save_new]

  options = command_line.read_options() catch e { return cli.report(e) }
  run(options) catch e { return e.report() }
  0
}
