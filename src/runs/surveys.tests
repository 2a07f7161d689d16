// Whole runs on drawn mirrors, with every byte of the output compared with the model's.

import random { Rng }
import server/scenarios { CommandResult, read_file, run_command, write_file }
import ./helpers { refusal, with_files }
import ./model { Cell, Sheet, Side, Spot, Survey }

fn one_of<T: Copy>(edit rng: Rng, choices: [T]) -> T { choices[rng.below(choices.size)] }

fn any_side(edit rng: Rng) -> Side { Side { is_flipped: rng.chance(0.5), turns: rng.below(6) } }

// A hexagon of up to 91 places, which may have holes and lack a row, with three to six marks.
fn any_mirror(edit rng: Rng) -> List<Cell> {
  radius = rng.between(2, 5)
  holes = one_of(edit rng, [0.0, 0.1, 0.4])
  missing_row = rng.between(-radius, 3 * radius)
  var cells = List<Cell>()
  for y in -radius..=radius {
    width = 2 * radius - y.abs()
    for x in -width..=width by 2 {
      if (x, y) != (0, 0) and (y == missing_row or rng.chance(holes)) { continue }
      cells.push(Cell { at: Spot { x, y }, symbol: '?' })
    }
  }

  rng.shuffle(edit cells)
  count = min(rng.between(3, 6), cells.size)
  for i, letter in rng.sample("ABCDEFGHIJKLMNOPQRSTUVWXY".char_list(), count) {
    cells[i].mark = letter
  }

  cells
}

// A later crew may leave out segments and marks.
fn any_part(edit rng: Rng, mirror: [Cell]) -> List<Cell> {
  shown = one_of(edit rng, [0.2, 0.7, 1.0])
  var cells = copy mirror[..1]
  for cell in mirror[1..] {
    if cell.mark is none {
      if rng.chance(shown) { cells.push(cell) }
    } else {
      cells.push(Cell { ..cell, mark: if rng.chance(0.85) { cell.mark } else { none } })
    }
  }

  cells
}

// A crew may add a segment, put a mark on the wrong one, or make a mark up.
fn slip(edit rng: Rng, edit cells: List<Cell>) {
  i = rng.below(cells.size)
  match rng.below(3) {
    0 => {
      at = Spot { x: cells[i].at.x + 2, y: cells[i].at.y }
      if not cells.any(cell => cell.at == at) { cells.push(Cell { at, symbol: '?' }) }
    }
    1 => (cells[0].mark, cells[i].mark) = (cells[i].mark, cells[0].mark)
    else => cells[i].mark = 'Z'
  }
}

fn any_sheets(edit rng: Rng) -> List<Sheet> {
  mirror = any_mirror(edit rng)
  dirt = one_of(edit rng, [0.0, 0.05, 0.15, 0.3, 0.6])
  var sheets = List<Sheet>()
  for i in 0..rng.between(1, 4) {
    var cells = if i == 0 { copy mirror } else { any_part(edit rng, mirror) }
    if i > 0 and rng.chance(0.2) { slip(edit rng, edit cells) }

    hidden = one_of(edit rng, [0.0, 0.3, 0.8])
    for edit cell in cells {
      cell.symbol = if rng.chance(hidden) { '?' } else if rng.chance(dirt) { '*' } else { '.' }
    }

    // Most crews state their face and their count, and a few get them wrong.
    side = any_side(edit rng)
    says_rear = if rng.chance(0.7) { side.is_flipped != rng.chance(0.1) } else { none }
    miscount = if rng.chance(0.05) { rng.between(-1, 3) } else { 0 }
    count = if rng.chance(0.7) { cells.size + miscount } else { none }
    sheets.push(Sheet { name: "map{i}", cells: model.seen_from(cells, side), says_rear, count })
  }

  sheets
}

fn view_options(view: Side) -> Text {
  "{if view.is_flipped { "--flip" } else { "" }} --turn {view.turns}"
}

fn run_on(sheets: [Sheet], view: Side, options: Str = "") -> CommandResult {
  for sheet in sheets {
    write_file(sheet.name, sheet.headers() + model.picture(sheet.cells))
  }

  run_command("{sheets.map(sheet => sheet.name).join(" ")} {view_options(view)} {options}")
}

// Returns what the program printed.
fn expect_as_modeled(seed: u64) -> Text {
  var rng = random.new(seed)
  sheets = any_sheets(edit rng)
  view = any_side(edit rng)
  result = run_on(sheets, view)
  survey = model.survey(sheets) catch refused {
    expect result == refusal(refused.message)
    return result.stderr
  }

  plan = survey.plan(none, result.stdout)
  expect result == CommandResult { stdout: survey.report(plan, view) }

  // The faces and counts made no difference to the report.
  expect run_on(sheets.map(sheet => Sheet { name: sheet.name, cells: sheet.cells }), view) == result

  // Neither the view nor the later crews' sides and order move a segment to another batch.
  var others = copy sheets
  rng.shuffle(edit others[1..])
  for edit sheet in others[1..] {
    side = any_side(edit rng)
    sheet.cells = model.seen_from(sheet.cells, side)
    sheet.says_rear = sheet.says_rear.map(is_rear => is_rear != side.is_flipped)
  }

  other_view = any_side(edit rng)
  expect run_on(others, other_view)
    == CommandResult { stdout: model.survey(others).report(plan, other_view) }

  result.stdout
}

test "a drawn survey gets the model's report, or its refusal" (seed: u64) with scenarios {
  set_time_limit(120s)
  with_files([], () => { _ = expect_as_modeled(seed) })
}

// Whether a list with this heading runs to a second line.
fn has_long_list(report: Str, heading: Str) -> Bool {
  lines = report.lines()
  any i in 2..lines.size {
    lines[i - 2].starts_with(heading) and lines[i].starts_with("  (")
  }
}

test "the drawn surveys reach each kind of report and refusal" with scenarios {
  set_time_limit(120s)
  with_files([], () => {
    printed = List.filled_by(100, seed => expect_as_modeled(u64(seed)))
    for heading in ["Batch 1", "Batch 2", "Batch 3", "Clean in", "Not seen in"] {
      expect printed.any(text => has_long_list(text, heading) and text.contains("Honeycomb, flip"))
    }

    for count in 1..=3 { expect printed.any(text => text.count("\nBatch ") == count) }
    expect printed.any(text => text.count("Clean in") > 1)
    for words in [
      "No segment is due", "\n-\n", "ambiguous", "no turn", "mark Z", "no segment there",
      "the same face", "different faces",
    ] {
      expect printed.any(text => text.contains(words))
    }
  })
}

// Sheets that the model accepts, what it makes of them, and the view and spares to run them with.
type Trial { sheets: List<Sheet>, survey: Survey, view: Side, spares: Int? }

// Mostly a few spares, and sometimes more than a batch could use.
const spare_counts: List<Int> = [1, 2, 3, 4, 5, 6, 7, 8, 15, 100]

// Runs a scene on a random trial, unless the model refuses its sheets.
fn with_trial(seed: u64, chance_of_spares: F64, scene: fn(edit Rng, Trial)) {
  var rng = random.new(seed)
  sheets = any_sheets(edit rng)
  view = any_side(edit rng)
  spares = if rng.chance(chance_of_spares) { one_of(edit rng, spare_counts) } else { none }
  survey = model.survey(sheets) catch _ { return }
  with_files([], () => scene(edit rng, Trial { sheets, survey, view, spares }))
}

fn Trial.spares_option(self) -> Text { @spares.map(count => "--spares {count}") else "" }

fn Trial.run(self, options: Str = "") -> CommandResult {
  run_on(@sheets, @view, "{@spares_option()} {options}")
}

// Runs a saved map alone, with the same view and spares.
fn Trial.run_saved(self, name: Str, options: Str = "") -> CommandResult {
  run_command("{name} {view_options(@view)} {@spares_option()} {options}")
}

test "with spares, a drawn survey gets the model's batches" (seed: u64) with scenarios {
  set_time_limit(120s)
  with_trial(seed, chance_of_spares: 1.0, (edit _rng, trial) => {
    result = trial.run()
    plan = trial.survey.plan(trial.spares, result.stdout)
    expect result == CommandResult { stdout: trial.survey.report(plan, trial.view) }
  })
}

// Writes a log or an urgent list in any order, with some entries twice.
fn write_entries(edit rng: Rng, name: Str, spots: [Spot]) {
  var entries = spots.flat_map(at => List.filled(rng.between(1, 2), at.name()))
  rng.shuffle(edit entries)
  spaces = [" ", "\t", "\n", "\r\n", "\n\n# (0,0)\n  "]
  write_file(name, entries.map(entry => entry + spaces[rng.below(spaces.size)]).join(""))
}

test "after a log, a drawn survey gets the model's report and saved map" (seed: u64)
    with scenarios {
  set_time_limit(120s)
  with_trial(seed, chance_of_spares: 0.5, (edit rng, trial) => {
    cleaned = trial.survey.due().filter(_ => rng.chance(0.3))
    survey = trial.survey.after_cleaning(cleaned)
    write_entries(edit rng, "log", cleaned)
    result = trial.run("--cleaned log --save next")
    plan = survey.plan(trial.spares, result.stdout)
    expect result == CommandResult { stdout: survey.report(plan, trial.view) }
    expect read_file("next") == survey.saved(trial.sheets)

    // Read alone, it gives the same honeycomb, coordinates and batches.
    again = trial.run_saved("next").stdout
    expect again.split_text("\n\n").list()[1..3] == result.stdout.split_text("\n\n").list()[1..3]
    for heading in ["Not seen in any map", "Cleaning batches"] {
      expect again.cut_text(heading).1 == result.stdout.cut_text(heading).1
    }
  })
}

// Returns the headings of the batches and the "Urgent" lists that have this segment.
fn headings_over(report: Str, at: Spot) -> List<Text> {
  var found = List<Text>(), heading = ""
  for line in report.lines() {
    if not line.starts_with(" ") { heading = line.cut(':').0 }
    for word in line.words() {
      if word == at.name() { found.push(heading) }
    }
  }

  found.filter(each => each.starts_with("Batch") or each.starts_with("Urgent"))
}

// Whether a crew that cleans batch 1 has either cleaned this urgent segment, or been told why not.
fn is_accounted_for(report: Str, at: Spot) -> Bool {
  match headings_over(report, at) {
    ["Batch 1"] | ["Urgent, but not due"] => true
    [notice, batch] =>
      batch != "Batch 1" and notice == "Urgent, but waits for {batch.lower_ascii()}"
    else => false
  }
}

test "with an urgent list, a drawn survey gets the model's report and the same saved map" (
  seed: u64,
) with scenarios {
  set_time_limit(120s)
  with_trial(seed, chance_of_spares: 0.5, (edit rng, trial) => {
    cleaned = trial.survey.due().filter(_ => rng.chance(0.2))
    oil = one_of(edit rng, [0.02, 0.1, 0.5, 1.0])
    urgent = trial.survey.spots().filter(_ => rng.chance(oil))
    survey = trial.survey.after_cleaning(cleaned).with_urgent("oil", urgent)
    write_entries(edit rng, "log", cleaned)
    write_entries(edit rng, "oil", urgent)
    usual = trial.run("--cleaned log --save usual")
    result = trial.run("--cleaned log --save next --urgent oil")
    for at in urgent { expect is_accounted_for(result.stdout, at) }

    // Where the program has a choice of plans, it has to choose as it does without the list.
    plan = survey.plan(trial.spares, usual.stdout)
    expect result == CommandResult { stdout: survey.report(plan, trial.view) }
    expect read_file("next") == read_file("usual")

    again = trial.run_saved("next", "--urgent oil").stdout
    expect again.cut_text("Cleaning batches").1 == result.stdout.cut_text("Cleaning batches").1
  })
}

// Spreads a log or an urgent list over files that may overlap or be empty. Returns their options.
fn write_split(edit rng: Rng, option: Str, spots: [Spot]) -> List<Text> {
  var parts = List.filled(rng.between(2, 4), List<Spot>())
  for at in spots {
    for _ in 0..rng.between(1, 2) { parts[rng.below(parts.size)].push(at) }
  }

  for i, part in parts { write_entries(edit rng, "{option}{i}", part) }
  List.filled_by(parts.size, i => "--{option} {option}{i}")
}

test "splitting a log or an urgent list changes neither the batches nor the saved map" (seed: u64)
    with scenarios {
  set_time_limit(120s)
  with_trial(seed, chance_of_spares: 0.5, (edit rng, trial) => {
    cleaned = trial.survey.due().filter(_ => rng.chance(0.3))
    urgent = trial.survey.spots().filter(_ => rng.chance(0.3))
    write_entries(edit rng, "log", cleaned)
    write_entries(edit rng, "oil", urgent)
    whole = trial.run("--cleaned log --urgent oil --save whole")

    var options = write_split(edit rng, "cleaned", cleaned)
    options += write_split(edit rng, "urgent", urgent)
    rng.shuffle(edit options)
    split = trial.run("{options.join(" ")} --save split")

    expect whole.exit_code == 0 and split.exit_code == 0
    expect split.stdout.cut_text("Cleaning batches").1
      == whole.stdout.cut_text("Cleaning batches").1
    expect read_file("split") == read_file("whole")
  })
}

test "with lists that may be empty or given twice, a drawn survey gets the model's report" (
  seed: u64,
) with scenarios {
  set_time_limit(120s)
  with_trial(seed, chance_of_spares: 1.0, (edit rng, trial) => {
    lists = List.filled_by(3, _ => {
      oil = one_of(edit rng, [0.0, 0.0, 0.1, 1.0])
      trial.survey.spots().filter(_ => rng.chance(oil))
    })

    var survey = copy trial.survey, options = "--cleaned log"
    for _ in 0..rng.between(1, 5) {
      i = rng.below(lists.size)
      options.add(" --urgent oil{i}")
      survey = survey.with_urgent("oil{i}", lists[i])
    }

    write_file("log", "")
    for i, list in lists { write_entries(edit rng, "oil{i}", list) }
    result = trial.run(options)
    plan = survey.plan(trial.spares, result.stdout)
    expect result == CommandResult { stdout: survey.report(plan, trial.view) }
  })
}
