// The crews' maps under their names, and the mirror that they make together.

import ./hex { Placement }
import ./honeycomb { Face, Honeycomb }
import ./map_reader { ParsedMap }
import ./mirror { Mirror, Refusal }

pub data NamedMap { name: Text, parsed: ParsedMap }

// A map that was merged, and how it lies on the mirror.
pub data PlacedMap { name: Text, map: Honeycomb, placement: Placement }

// `face` is the one that the first map shows, if any map states its own.
pub data Survey { mirror: Mirror, maps: List<PlacedMap>, face: Face? }

pub data RefusedMap { index: Int, reason: Text }

fn explain(refusal: Refusal, named: [NamedMap]) -> Text {
  refused = named[refusal.map_index].parsed
  match refusal.reason {
    :misfit(misfit) => "{misfit}"
    :off_mirror(at) => "{refused.position_of(at)}: the first map has no segment there"
    :wrong_face(other) if named[other].parsed.map.face == refused.map.face => {
      "it and {named[other].name} state the same face, but their marks are mirror images"
    }
    :wrong_face(other) => {
      "it and {named[other].name} state different faces, but their marks aren't mirror images"
    }
  }
}

pub fn Survey.merge(take named: List<NamedMap>) -> Survey {
  maps = named.map(each => each.parsed.map)
  merged = mirror.reconcile(maps) catch refusal {
    fail RefusedMap { index: refusal.map_index, reason: explain(refusal, named) }
  }

  var placed = List<PlacedMap>()
  for i, each in take named {
    placed.push(PlacedMap {
      name: each.name,
      map: each.parsed.map,
      placement: merged.placements[i],
    })
  }

  face = merged.face(maps)
  Survey { mirror: merged, maps: placed, face }
}

// Returns one map that can take the place of all the survey's.
pub fn Survey.as_one_map(self) -> Honeycomb { Honeycomb { ..@mirror.honeycomb(), face: @face } }
