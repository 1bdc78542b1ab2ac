// The rule on creases, for normals. None of this runs.
part of shading

// Whatever is done to the points beyond a mesh's creases, the triangles on this side keep exactly
// their normals, even at the creases. `is_spared` marks those triangles.
pub proof fn dent_changes_no_normal_beyond(
  triangles: [Triangle],
  creases: [Edge],
  even: [Point],
  dented: [Point],
  is_spared: List<Bool>,
) {
  require is_one_side(is_spared, triangles, creases)
  require every at, triangle in triangles {
    not is_spared[at] or every vertex in triangle { even.get(vertex) == dented.get(vertex) }
  }

  claim if smooth(even, triangles, creases) returns before
      and smooth(dented, triangles, creases) returns after {
    every corner in 0..3 * triangles.size {
      not is_spared[corner / 3] or after[corner] == before[corner]
    }
  }

  if label_fans(triangles, creases) returns fans
      and facings_of(even, triangles) returns was
      and facings_of(dented, triangles) returns now
      and add_up(was, fans) returns old_totals
      and add_up(now, fans) returns new_totals {
    prove every at, is_in in is_spared { not is_in or was[at] == now[at] }
    prove every corner, fan in fans {
      not is_spared[corner / 3] or old_totals[fan] == new_totals[fan]
    }
  }
}

spec fn are_sums(totals: [Facing], facings: [Facing], fans: [Size]) -> Bool {
  every fan, total in totals {
    every axis in 0..3 { total[axis] == fan_sum(facings, fans, fan, axis) }
  }
}

spec fn fan_sum(facings: [Facing], fans: [Size], fan: Int, axis: Int) -> Int {
  last = fans.last() else return 0
  corner = fans.size - 1
  earlier = fan_sum(facings, fans[..corner], fan, axis)
  if last == fan and 0 <= axis < 3 and facings.get(corner / 3) is some(own) {
    earlier + own[axis]
  } else {
    earlier
  }
}
