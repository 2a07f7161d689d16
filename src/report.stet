// Words and draws the result for the crew.

import ./drawing
import ./hex { Hex, Orientation }
import ./honeycomb { Honeycomb }
import ./mirror { Mirror }

const places_per_line = 8

fn describe(orientation: Orientation) -> Text {
  turn = "turned {orientation.turns * 60} degrees clockwise"
  match (orientation.is_flipped, orientation.turns) {
    (false, 0) => "as drawn"
    (false, _) => turn
    (true, 0) => "flipped"
    (true, _) => "flipped, then {turn}"
  }
}

// Lists coordinates in the first map's reading order, under a heading that counts them.
fn listing(heading: Str, places: Set<Hex>) -> Text {
  var text = "{heading}: {places.size.with_noun("segment", "segments")}\n"
  for line in places.keys().sorted_by(at => (at.r, at.q)).chunks(places_per_line) {
    text.add("  {line.map(at => "{at}").join(" ")}\n")
  }

  text
}

fn maps_section(merged: Mirror, names: [Text]) -> Text {
  var text = "Maps\n"
  for i, placement in merged.placements {
    text.add("  {names[i]}: {describe(placement.orientation)}\n")
  }

  text
}

fn honeycomb_section(merged: Mirror, view: Orientation) -> Text {
  whole = merged.honeycomb()
  clean = whole.segments.count(segment => segment.condition == :clean)
  dirty = whole.segments.count(segment => segment.condition == :dirty)
  unseen = whole.segments.count(segment => segment.condition == :unseen)
  "Honeycomb, {describe(view)}: {clean} clean (.), {dirty} dirty (*), {unseen} not seen (?)\n\n"
    + drawing.draw(whole.oriented(view))
}

// Lists what the crew may want to look at again. It's empty if there's nothing.
fn doubts_section(merged: Mirror, maps: [Honeycomb], names: [Text]) -> Text {
  var text = ""
  for i, map in maps {
    overruled = merged.overruled(map, merged.placements[i])
    if not overruled.is_empty() {
      text.add(listing("Clean in {names[i]}, but dirty in another map", overruled))
    }
  }

  unseen = merged.places_that_are(:unseen)
  if not unseen.is_empty() { text.add(listing("Not seen in any map", unseen)) }
  text
}

fn batches_section(merged: Mirror, view: Orientation) -> Text {
  batches = merged.cleaning_batches()
  if batches.is_empty() { return "No segment is due for cleaning.\n" }

  var digits = Map<Hex, u8>(), listings = ""
  for i, batch in batches {
    for at in batch { digits[view.apply(at)] = u8('1') + u8(i) }
    listings.add(listing("Batch {i + 1}", batch))
  }

  picture = drawing.draw_with(merged.honeycomb().oriented(view), segment => {
    digits.get(segment.at) else segment.condition.symbol
  })

  "Cleaning batches\n\n{picture}\n{listings}"
}

// `maps` are the maps that were merged, and `names` their names. `view` changes the pictures, but
// not the coordinates.
pub fn write(merged: Mirror, maps: [Honeycomb], names: [Text], view: Orientation) -> Text {
  require maps.size == merged.placements.size and names.size == maps.size

  sections = [
    maps_section(merged, names),
    honeycomb_section(merged, view),
    doubts_section(merged, maps, names),
    batches_section(merged, view),
  ]

  sections.filter(section => not section.is_empty()).join("\n")
}
