import vectors { vec3 }
import ./fixtures { Face, crowded_tangle, slowly_welded }

test "equal numbers make a copy, and close ones don't" {
  welding = Welding([
    vec3(20.0, 0.0, 1.0),
    vec3(20.0, 5e-324, 1.0),
    vec3(2e1, -0.0, 1.0),
    vec3(0.0, 20.0, 1.0),
    vec3(20.0, 0.0, 1.0 + F64.epsilon()),
    vec3(-0.0, 20.0, 1.0),
  ])

  expect welding.places == [0, 1, 0, 2, 3, 2] and welding.first_copies == [0, 1, 3, 4]
  expect welding.has_copies() and not Welding.apart(6).has_copies()
}

test "any tangle is welded as the slow model welds it" (places: List<(u8, u8)>, faces: List<Face>) {
  tangle = crowded_tangle(places, faces)
  expect Welding(tangle.positions).weld(tangle) == slowly_welded(tangle)
}
