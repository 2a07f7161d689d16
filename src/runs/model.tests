// A slow model of the whole program, written from README.md and NOTES.md. It shares no code with
// the program, and keeps places as they lie on the page and not as (q,r).

// x counts half segments to the right, and y counts rows down.
pub data Spot { x: Int, y: Int }

pub data Cell { at: Spot, symbol: Char, mark: Char? = none, batch: Int? = none }

pub data Side { is_flipped: Bool, turns: Int }

// A crew's map, and the file that it's in.
pub data Sheet { name: Text, cells: List<Cell>, says_rear: Bool? = none, count: Int? = none }

// Returns the lines above the picture.
pub fn Sheet.headers(self) -> Text {
  var text = ""
  if @says_rear is some(is_rear) {
    text.add(if is_rear { "face: rear\n" } else { "face: front\n" })
  }

  if @count is some(count) { text.add("segments: {count}\n") }
  text
}

// Turns about a segment at (0, 0), so x + y is even.
fn Spot.seen_from(self, side: Side) -> Spot {
  var at = Spot { x: if side.is_flipped { -@x } else { @x }, y: @y }
  for _ in 0..side.turns { at = Spot { x: (at.x - 3 * at.y) / 2, y: (at.x + at.y) / 2 } }
  at
}

fn Spot.minus(self, other: Spot) -> Spot { Spot { x: @x - other.x, y: @y - other.y } }

fn Spot.touches(self, other: Spot) -> Bool {
  ((@x - other.x).abs(), (@y - other.y).abs()) is (2, 0) | (1, 1)
}

pub fn Spot.name(self) -> Text { "({(@x - @y) / 2},{@y})" }

fn Side.words(self) -> Text {
  var steps = List<Text>()
  if @is_flipped { steps.push("flipped") }
  if @turns > 0 { steps.push("turned {@turns * 60} degrees clockwise") }
  if steps.is_empty() { "as drawn" } else { steps.join(", then ") }
}

fn turned(cells: [Cell], side: Side) -> List<Cell> {
  cells.map(cell => Cell { ..cell, at: cell.at.minus(cells[0].at).seen_from(side) })
}

// Returns the cells in the order that they're read, from a top left corner at (0, 0).
pub fn seen_from(cells: [Cell], side: Side) -> List<Cell> {
  moved = turned(cells, side)
  corner = Spot {
    x: moved.map(cell => cell.at.x).min() else 0,
    y: moved.map(cell => cell.at.y).min() else 0,
  }

  moved
    .map(cell => Cell { ..cell, at: cell.at.minus(corner) })
    .sorted_by(cell => (cell.at.y, cell.at.x))
}

// Takes cells as `seen_from` returns them.
pub fn picture(cells: [Cell]) -> Text {
  var rows: List<Text> = List.filled(cells[cells.size - 1].at.y + 1, "")
  for cell in cells {
    edit row = rows[cell.at.y]
    number = cell.batch.map(batch => if batch >= 100 { "+" } else { "{batch}" })
    row = row.pad_end(cell.at.x * 2) + (number else "{cell.symbol}")
    if cell.mark is some(letter) { row.push_char(letter) }
  }

  rows.map(row => if row.is_empty() { "-\n" } else { "{row}\n" }).join("")
}

// A sheet's cells where they lie on the mirror, and how it was held to get them there.
data Fit { side: Side, cells: List<Cell> }

// Tries each way to hold the sheet, with one of its marks laid on the mirror's.
fn fits(sheet: Sheet, mirror: [Cell]) -> List<Fit> {
  var found = List<Fit>()
  for i in 0..12 {
    side = Side { is_flipped: i >= 6, turns: i % 6 }
    var cells = turned(sheet.cells, side)
    if cells.last_where(cell => cell.mark is not none) is some(marked)
        and mirror.first_where(cell => cell.mark == marked.mark) is some(actual) {
      slide = marked.at.minus(actual.at)
      cells = cells.map(cell => Cell { ..cell, at: cell.at.minus(slide) })
    }

    marks = cells.filter(cell => cell.mark is not none)
    if marks.all(cell => mirror.any(actual => (actual.at, actual.mark) == (cell.at, cell.mark))) {
      found.push(Fit { side, cells })
    }
  }

  found
}

pub data Refused { message: Text }

fn only_fit(sheet: Sheet, mirror: [Cell]) -> Fit {
  for cell in sheet.cells {
    if cell.mark is some(letter) and not mirror.any(actual => actual.mark == letter) {
      fail Refused { message: "mark {letter} isn't on the first map" }
    }
  }

  found = fits(sheet, mirror)
  if found.is_empty() {
    fail Refused { message: "no turn or flip lines its marks up with the first map's" }
  }

  if found.size > 1 {
    fail Refused {
      message: "its marks leave the orientation ambiguous; show three that aren't in a line",
    }
  }

  outline = Set.of(mirror.map(cell => cell.at))
  if found[0].cells.find_where(cell => not outline.has(cell.at)) is some(i) {
    at = sheet.cells[i].at
    line = sheet.headers().count("\n") + at.y + 1
    fail Refused {
      message: "line {line}, column {at.x * 2 + 1}: the first map has no segment there",
    }
  }

  found[0]
}

fn check_face(sheet: Sheet, earliest: Sheet, mirror: [Cell]) {
  are_mirrored =
    only_fit(sheet, mirror).side.is_flipped != only_fit(earliest, mirror).side.is_flipped
  complaint = match (sheet.says_rear == earliest.says_rear, are_mirrored) {
    (true, true) => "the same face, but their marks are"
    (false, false) => "different faces, but their marks aren't"
    else => return
  }

  fail Refused { message: "it and {earliest.name} state {complaint} mirror images" }
}

fn checked_fit(sheet: Sheet, sheets: [Sheet], mirror: [Cell]) -> Fit {
  fit = only_fit(sheet, mirror)
  if sheet.says_rear is not none {
    check_face(sheet, sheets.filter(other => other.says_rear is not none)[0], mirror)
  }

  fit
}

// The merged cells, from the mark that's first in the alphabet, and what each sheet gave.
pub type Survey {
  names: List<Text>,
  fits: List<Fit>,
  cells: List<Cell>,
  cleaned: List<Spot> = [],
  urgent: List<Spot> = [],
  empty_lists: List<Text> = [],
}

pub fn survey(sheets: [Sheet]) -> Survey {
  for sheet in sheets {
    if sheet.count is some(count) and count != sheet.cells.size {
      said = count.with_noun("segment", "segments")
      fail Refused { message: "{sheet.name}: the map says {said}, but has {sheet.cells.size}" }
    }
  }

  marks = sheets[0].cells.filter(cell => cell.mark is not none)
  origin = marks.min_by(cell => cell.mark else 'Z')?.at else Spot { x: 0, y: 0 }
  mirror = sheets[0].cells.map(cell => Cell { ..cell, at: cell.at.minus(origin) })
  found = sheets.map(sheet => checked_fit(sheet, sheets, mirror) catch e {
    fail Refused { message: "{sheet.name}: {e.message}" }
  })

  readings = Set.of(found.flat_map(fit => fit.cells.map(cell => (cell.at, cell.symbol))))
  cells = mirror.map(cell => Cell {
    ..cell,
    symbol: "*.?".char_list().first_where(symbol => readings.has((cell.at, symbol))) else '?',
  })

  Survey { names: sheets.map(sheet => sheet.name), fits: found, cells }
}

fn spots_with(cells: [Cell], symbol: Char) -> List<Spot> {
  cells.filter(cell => cell.symbol == symbol).map(cell => cell.at)
}

pub fn Survey.spots(self) -> List<Spot> { @cells.map(cell => cell.at) }

pub fn Survey.due(self) -> List<Spot> { spots_with(@cells, '*') }

pub fn Survey.after_cleaning(self, log: [Spot]) -> Survey {
  Survey {
    ..self,
    cells: @cells.map(cell => if log.has(cell.at) { Cell { ..cell, symbol: '.' } } else { cell }),
    cleaned: @due().filter(at => log.has(at)),
  }
}

pub fn Survey.with_urgent(self, name: Str, list: [Spot]) -> Survey {
  var next = Survey { ..self, urgent: @urgent + list }
  if list.is_empty() { next.empty_lists.push(name) }
  next
}

// Two batches are enough unless some ring has an odd length, and then two of its neighbors are
// equally far from any segment of their patch.
fn fewest_batches(due: [Spot]) -> Int {
  var left = copy due, count = min(due.size, 1)
  while left.pop() is some(start) {
    var front: List<Spot> = [start]
    while not front.is_empty() {
      if front.any(a => front.any(b => a.touches(b))) { return 3 }
      front = left.filter(a => front.any(b => a.touches(b)))
      left.retain(a => not front.has(a))
      if not front.is_empty() { count = 2 }
    }
  }

  count
}

fn by_remainder(spots: [Spot]) -> List<Spot> {
  [0, 1, 2].flat_map(remainder => spots.filter(at => ((at.x - 3 * at.y) / 2 - remainder) % 3 == 0))
}

// With spares, or an urgent segment that's due, there's just one right plan.
fn Survey.plan_for(self, spares: Int) -> List<List<Spot>> {
  due = @due()
  urgent = due.filter(at => @urgent.has(at))
  var plan = List<List<Spot>>(), waiting = by_remainder(due.filter(at => not urgent.has(at)))
  if 1 <= urgent.size <= spares and not urgent.any(a => urgent.any(b => a.touches(b))) {
    plan.push(urgent)
  } else {
    waiting = by_remainder(urgent) + waiting
  }

  for at in waiting {
    match plan.find_where(batch => batch.size < spares and not batch.any(b => at.touches(b))) {
      some(i) => plan[i].push(at)
      none => plan.push([at])
    }
  }

  plan.map(batch => due.filter(at => batch.has(at)))
}

// Without spares the spec allows many plans. So this takes the one that a report lists, and expects
// it to be safe and as short as any.
fn Survey.plan_in(self, report: Str) -> List<List<Spot>> {
  due = @due()
  lists = report.split_text("\nBatch ").list()[1..].map(list => list.words().list())
  plan = lists.map(words => due.filter(at => words.has(at.name())))
  expect due.all(at => plan.count(batch => batch.has(at)) == 1)
  expect plan.all(batch => batch.all(a => not batch.any(b => a.touches(b))))
  expect plan.size == fewest_batches(due)
  plan
}

// Returns the plan that the program should print. It's taken from `report` only where the rules
// allow more than one.
pub fn Survey.plan(self, spares: Int?, report: Str) -> List<List<Spot>> {
  due = @due()
  if spares is some(count) { return @plan_for(count) }
  if due.any(at => @urgent.has(at)) { @plan_for(due.size) } else { @plan_in(report) }
}

// Returns the file that --save should write, if these were the survey's sheets.
pub fn Survey.saved(self, sheets: [Sheet]) -> Text {
  says_rear = sheets
    .find_last_where(sheet => sheet.says_rear is not none)
    .map(i => sheets[i].says_rear != @fits[i].side.is_flipped)
  cells = seen_from(@cells, Side { is_flipped: false, turns: 0 })
  Sheet { name: "", cells, says_rear, count: cells.size }.headers() + picture(cells)
}

fn listing(heading: Str, spots: [Spot]) -> Text {
  if spots.is_empty() { return "" }
  var text = "{heading}: {spots.size} segment{if spots.size == 1 { "" } else { "s" }}"
  for i, at in spots {
    text.add("{if i % 8 == 0 { "\n " } else { "" }} {at.name()}")
  }

  text + "\n"
}

// Returns all that the program should print, if it chose this plan.
pub fn Survey.report(self, plan: [List<Spot>], view: Side) -> Text {
  due = @due()
  unseen = spots_with(@cells, '?')
  var text = "Maps\n", lists = listing("Cleaned since the maps were made", @cleaned)
  for i, fit in @fits {
    text.add("  {@names[i]}: {fit.side.words()}\n")
    clean = spots_with(fit.cells, '.')
    overruled = due.filter(at => clean.has(at))
    lists.add(listing("Clean in {@names[i]}, but dirty in another map", overruled))
  }

  text.add("\nHoneycomb, {view.words()}: {spots_with(@cells, '.').size} clean (.), ")
  text.add("{due.size} dirty (*), {unseen.size} not seen (?)\n\n")
  text.add("{picture(seen_from(@cells, view))}\n")

  lists.add(listing("Not seen in any map", unseen))
  for i in 1..plan.size {
    waiting = plan[i].filter(at => @urgent.has(at))
    lists.add(listing("Urgent, but waits for batch {i + 1}", waiting))
  }

  not_due = @spots().filter(at => @urgent.has(at) and not due.has(at))
  lists.add(listing("Urgent, but not due", not_due))
  for name in @empty_lists { lists.add("The urgent list {name} has no entries.\n") }
  if not lists.is_empty() { text.add("{lists}\n") }
  if due.is_empty() { return text + "No segment is due for cleaning.\n" }

  numbered = @cells.map(cell => Cell {
    ..cell,
    batch: plan.find_where(batch => batch.has(cell.at)).map(i => i + 1),
  })

  text.add("Cleaning batches\n\n{picture(seen_from(numbered, view))}\n")
  for i, batch in plan { text.add(listing("Batch {i + 1}", batch)) }
  text
}
