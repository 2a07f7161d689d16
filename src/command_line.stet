// The command's options. The comments on `Options` and its fields are printed by --help.

import cli
import ./batches { Spares }
import ./hex { Orientation, Turns }

// Merges maps of a mirror's segments, and groups the dirty ones into cleaning batches.
// The first map shows every segment and every reference mark.
pub data Options {
  maps: Files,
  flip: Bool,  // draw the honeycomb with left and right swapped, as from the other face
  turn: Turns = 0,  // then turn it clockwise by N sixths of a circle
  spares: SparesOption?,  // put at most N segments in a batch
  cleaned: List<cli.File>,  // a file of segments cleaned since the maps were made
  urgent: List<cli.File>,  // a file of segments to take out first
  save: cli.File?,  // also write the updated honeycomb to a new file, as a map
}

Options is cli.Cli {
  maps as "MAP",
  turn as "--turn N",
  spares as "--spares N",
  cleaned as "--cleaned LOG",
  urgent as "--urgent LIST",
  save as "--save FILE"
}

pub fn Options.view(self) -> Orientation { Orientation { is_flipped: @flip, turns: @turn } }

pub type Files = List<cli.File> where it.size > 0

pub data SparesOption { count: Spares }

SparesOption is Shown, FromText {
  misfit = "must be a whole number, 1 or more"

  fn text(self) -> Text { "{@count}" }

  fn read(text: Str) -> SparesOption? {
    digits = text.trim_prefix("+")
    if digits.is_empty() or not digits.bytes.all(digit => digit.is_digit()) { return none }

    // No batch can reach the largest Int, so any larger number gives the same plan.
    SparesOption { count: try Spares.of(digits.parse_digits(10) else Int.max_value()) }
  }
}

// `cli.read` keeps only the last --save, and if that were a list, the help would say that it can be
// repeated. It never takes such a word as another option's value, so the words can be counted.
fn is_save_repeated() -> Bool {
  words = Env.args()
  options_end = words.find_where(word => word == "--") else words.size
  words[..options_end].count(word => word == "--save" or word.starts_with("--save=")) > 1
}

pub fn read_options() -> Options {
  options = cli.read<Options>("honeycomb")
  if is_save_repeated() {
    fail cli.invalid("honeycomb", "--save may be given only once")
  }

  options
}
