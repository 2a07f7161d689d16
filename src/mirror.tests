import ./drawing
import ./hex { Orientation }
import ./map_reader

fn merged(texts: [Str]) -> Mirror { reconcile(texts.map(text => map_reader.parse(text).map)) }

fn picture(texts: [Str]) -> Text { drawing.draw(merged(texts).honeycomb()) }

const front = "  .A  *\n?   ?   .B\n  .C  ?\n"

test "a rear view fills in what the front view didn't see" {
  rear = "  ?   .A\n.B  *   .\n  ?   .C\n"
  expect picture([front, rear]) == "  .A  *\n.   *   .B\n  .C  ?\n"
  expect merged([front, rear]).placements[1].orientation == Orientation { is_flipped: true }
}

test "dirty outranks clean, and clean outranks not seen, in either order" {
  for (a, b, expected) in [("*", ".", "*"), ("*", "?", "*"), (".", "?", "."), ("?", "?", "?")] {
    (one, other) = ("{a}A  .B\n  .C\n", "{b}A  .B\n  .C\n")
    expect picture([one, other]) == "{expected}A  .B\n  .C\n"
    expect picture([other, one]) == "{expected}A  .B\n  .C\n"
  }
}

test "a later map may show part of the mirror, and some of its marks" {
  whole = ".A  .B  ?D\n  .C  ?\n"
  expect picture([whole, "    .B  *D\n  .C\n"]) == ".A  .B  *D\n  .C  ?\n"
}

test "the origin is the mark that's first in the alphabet" {
  mirror = merged([".Z  .M\n  *K\n"])
  expect mirror.landmarks.get('K') == hex.origin
  expect mirror.conditions.get(hex.origin) == :dirty
}

test "the first map's marks have to settle its orientation too" {
  expect merged([each("*   .", "*A  .", "*A  .B")]) fails Refusal {
    map_index: 0,
    reason: :misfit(:ambiguous),
  }
}

test "a segment that the mirror doesn't have is refused, even if it wasn't seen" {
  expect merged([front, front, "  .A  *   {each("*", "?")}\n?   ?   .B\n  .C  ?\n"]) fails Refusal {
    map_index: 2,
    reason: :off_mirror(Hex { q: 2, r: 0 }),
  }
}

test "a wrong face comes after its map's other misfits, and before a later map's" {
  (right, wrong) = ("face: front\n{front}", "face: rear\n{front}")
  expect merged([front, right, right, wrong, wrong, "*A"]) fails Refusal {
    map_index: 3,
    reason: :wrong_face(1),
  }

  expect merged([right, "*A", wrong]) fails Refusal { map_index: 1, reason: :misfit(:ambiguous) }
  expect merged([right, "{wrong}*"]) fails Refusal {
    map_index: 1,
    reason: :off_mirror(Hex { q: -2, r: 3 }),
  }
}
