// Words and draws the result for the crew.

import ./alignment { lands }
import ./cleaning { Plan }
import ./drawing
import ./entries { EntryFile }
import ./hex { Hex, Orientation, Placement }
import ./mirror { Mirror, shows }
import ./survey { PlacedMap, Survey }

const places_per_line = 8

pub data Report {
  survey: Survey,
  cleaned: Set<Hex>,  // The survey already has these as clean.
  empty_urgent_lists: List<EntryFile>,
  plan: Plan,
}

fn describe(orientation: Orientation) -> Text {
  turn = "turned {orientation.turns * 60} degrees clockwise"
  match (orientation.is_flipped, orientation.turns) {
    (false, 0) => "as drawn"
    (false, _) => turn
    (true, 0) => "flipped"
    (true, _) => "flipped, then {turn}"
  }
}

fn in_reading_order(places: Set<Hex>) -> List<Hex> {
  claim result.size == places.size and every at: Hex { result.has(at) == places.has(at) }

  places.keys().sorted_by(at => (at.r, at.q))
}

// Lists coordinates in the first map's reading order, under a heading that counts them.
fn listing(heading: Str, places: Set<Hex>) -> Text {
  var text = "{heading}: {places.size.with_noun("segment", "segments")}\n"
  for line in in_reading_order(places).chunks(places_per_line) {
    text.add("  {line.map(at => "{at}").join(" ")}\n")
  }

  text
}

fn maps_section(maps: [PlacedMap]) -> Text {
  var text = "Maps\n"
  for map in maps {
    text.add("  {map.name}: {describe(map.placement.orientation)}\n")
  }

  text
}

fn honeycomb_section(merged: Mirror, view: Orientation) -> Text {
  whole = merged.honeycomb()
  clean = whole.segments.count(segment => segment.condition == :clean)
  dirty = whole.segments.count(segment => segment.condition == :dirty)
  unseen = whole.segments.count(segment => segment.condition == :unseen)
  "Honeycomb, {describe(view)}: {clean} clean (.), {dirty} dirty (*), {unseen} not seen (?)\n\n"
    + drawing.draw(whole.oriented(view))
}

// Returns the segments that one of the merged maps shows as clean, though another shows them dirty.
fn find_overruled(merged: Mirror, placed: PlacedMap) -> Set<Hex> {
  claim every at: Hex {
    result.has(at)
      == (shows(placed.map.segments, placed.placement, at, :clean)
        and merged.conditions.get(at) == :dirty)
  }

  segments = placed.map.moved(placed.placement).segments.filter(segment => {
    segment.condition == :clean and merged.conditions[segment.at] == :dirty
  })

  Set.of(segments.map(segment => segment.at))
}

// Lists what was cleaned, and what the crew may want to look at again. It may be empty.
fn Report.notices_section(self) -> Text {
  var text = ""
  if not @cleaned.is_empty() {
    text.add(listing("Cleaned since the maps were made", @cleaned))
  }

  for placed in @survey.maps {
    overruled = find_overruled(@survey.mirror, placed)
    if not overruled.is_empty() {
      text.add(listing("Clean in {placed.name}, but dirty in another map", overruled))
    }
  }

  unseen = @survey.mirror.places_that_are(:unseen)
  if not unseen.is_empty() { text.add(listing("Not seen in any map", unseen)) }

  for number, places in @plan.outstanding.waiting {
    text.add(listing("Urgent, but waits for batch {number}", places))
  }

  not_due = @plan.outstanding.not_due
  if not not_due.is_empty() { text.add(listing("Urgent, but not due", not_due)) }

  for list in @empty_urgent_lists { text.add("The urgent list {list.name} has no entries.\n") }
  text
}

// Whether the picture numbers this segment as one of the batch at `index`.
spec fn has_number(numbers: Map<Hex, Int>, at: Hex, view: Orientation, index: Int) -> Bool {
  any to: Hex {
    lands(Placement { orientation: view }, at, to)
      and numbers.get(to) is some(number)
      and number == index + 1
  }
}

// Returns the number for each segment that's due, by its place in the picture.
fn numbers_for(plan: Plan, view: Orientation) -> Map<Hex, Int> {
  // A segment gets the number of the batch that lists it, and nothing else gets a number.
  claim every i, batch in plan.batches {
    every at in batch { has_number(result, at, view, i) }
  }

  claim every to, _ in result {
    any batch in plan.batches {
      any at in batch { lands(Placement { orientation: view }, at, to) }
    }
  }

  var numbers = Map<Hex, Int>()
  for i, batch in plan.batches {
    invariant every j in 0..i {
      every at in plan.batches[j] { has_number(numbers, at, view, j) }
    }

    prove every j in 0..i {
      every at in plan.batches[j] { not batch.has(at) }
    }

    for at in batch {
      invariant every j in 0..i {
        every done in plan.batches[j] { has_number(numbers, done, view, j) }
      }

      invariant every done in batch { _rest.has(done) or has_number(numbers, done, view, i) }

      to = view.apply(at)
      prove every other: Hex {
        lands(Placement { orientation: view }, other, to) == (other == at)
      }

      numbers[to] = i + 1
    }
  }

  numbers
}

fn batches_section(merged: Mirror, plan: Plan, view: Orientation) -> Text {
  if plan.batches.is_empty() { return "No segment is due for cleaning.\n" }

  var listings = ""
  for i, batch in plan.batches { listings.add(listing("Batch {i + 1}", batch)) }

  picture = drawing.draw_numbered(merged.honeycomb().oriented(view), numbers_for(plan, view))
  "Cleaning batches\n\n{picture}\n{listings}"
}

// `view` changes the pictures, but not the coordinates.
pub fn Report.write(self, view: Orientation) -> Text {
  sections = [
    maps_section(@survey.maps),
    honeycomb_section(@survey.mirror, view),
    @notices_section(),
    batches_section(@survey.mirror, @plan, view),
  ]

  sections.filter(section => not section.is_empty()).join("\n")
}
