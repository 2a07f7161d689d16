// Lemmas for faces.stet.

part of mirror

// Among orientations that agree about the flip, one step is enough to settle the turn.
proof fn one_step_settles(one: Orientation, other: Orientation, u: Step) {
  claim if one.is_flipped == other.is_flipped and u.oriented(one) == u.oriented(other) {
    one == other or u == Step { q: 0, r: 0 }
  }
}

// Only a half turn swaps two steps.
proof fn swapped_steps_are_opposite(one: Orientation, other: Orientation, u: Step, v: Step) {
  require one.is_flipped == other.is_flipped
  claim if u.oriented(one) == v.oriented(other) and v.oriented(one) == u.oriented(other) {
    u == v or u == Step { q: -v.q, r: -v.r }
  }
}

// Marks that have a slip can only line up as the mirror image of the right ones.
proof fn slip_reverses_flip(
  written: [Mark],
  way: Orientation,
  right: [Mark],
  right_way: Orientation,
  landmarks: Landmarks,
) {
  require lines_up(way, written, landmarks), lines_up(right_way, right, landmarks)
  require alignment.has_triangle(right), misplaces_one(written, right) or swaps_two(written, right)
  claim way.is_flipped != right_way.is_flipped

  if way.is_flipped == right_way.is_flipped {
    // Two marks that are in their places settle the turn, and so where all the others belong.
    prove every a in right {
      every b in right {
        if written.has(a) and written.has(b) and a.at != b.at { way == right_way }
      }
    } by {
      one_step_settles(way, right_way, step(a.at, b.at))
    }

    prove not misplaces_one(written, right)

    // A mark that's in its place has to be halfway between two that were swapped.
    prove every a in right {
      every b in right {
        every c in right {
          if a.at != b.at
              and written.has(Mark { ..a, at: b.at })
              and written.has(Mark { ..b, at: a.at })
              and written.has(c) {
            step(a.at, c.at) == step(c.at, b.at)
          }
        }
      }
    } by {
      swapped_steps_are_opposite(way, right_way, step(c.at, a.at), step(c.at, b.at))
    }

    prove not swaps_two(written, right)
  }
}
