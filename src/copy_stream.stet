// Codes how a mesh's own vertices and triangles differ from the welded mesh's, which the decoder
// already has. So a mesh with few copies pays for its triangles only once. There is, in order:
//
//   the number of vertices
//   for each vertex, a bit that says whether it's the first copy at its place
//   for each corner, a bit that says whether it's the copy that was last used at its place, and if
//     it isn't, its distance from the last corner
//   the place of each later copy that's in no triangle, as its distance from the last such place
import ./mesh { Triangle, Vertex }
import ./range_coder { Chance, Damaged, Decoder, Encoder, NumberModel }
import ./welding { Place, Welding }

// Predicts a bit from the eight before it, since a regular mesh repeats a short pattern.
type Pattern { recent: u8 = 0, chances: [Chance; 256] = [Chance(); 256] }

fn Pattern.write(edit self, edit encoder: Encoder, bit: Bool) {
  encoder.put_bit(edit @chances[@recent], bit)
  @recent = (@recent <<% 1) | u8(bit)
}

fn Pattern.read(edit self, edit decoder: Decoder) -> Bool {
  bit = decoder.bit(edit @chances[@recent])
  @recent = (@recent <<% 1) | u8(bit)
  bit
}

type Model {
  count: NumberModel = NumberModel(),
  is_first: Pattern = Pattern {},
  is_latest: Pattern = Pattern {},
  corner_jumps: NumberModel = NumberModel(),
  place_jumps: NumberModel = NumberModel(),
  last_corner: Int = 0,
  last_place: Int = 0,
}

pub fn write(edit encoder: Encoder, welding: Welding, triangles: [Triangle]) {
  var model = Model {}
  encoder.put_number(edit model.count, welding.places.size)

  var is_known = List<Bool>()
  for vertex, place in welding.places {
    is_first = welding.first_copies[place] == vertex
    model.is_first.write(edit encoder, is_first)
    is_known.push(is_first)
  }

  var latest = copy welding.first_copies
  for triangle in triangles {
    for vertex in triangle {
      place = welding.places[vertex]
      model.is_latest.write(edit encoder, vertex == latest[place])
      if vertex != latest[place] {
        encoder.put_number(edit model.corner_jumps, vertex - model.last_corner)
      }

      (latest[place], model.last_corner, is_known[vertex]) = (vertex, vertex, true)
    }
  }

  for vertex, place in welding.places {
    if is_known[vertex] { continue }
    encoder.put_number(edit model.place_jumps, place - model.last_place)
    model.last_place = place
  }
}

// Given the welded mesh's triangles and its number of places, returns what `write` was given.
pub fn read(
  edit decoder: Decoder,
  welded: [Triangle],
  place_count: Size,
) -> (Welding, List<Triangle>) {
  var model = Model {}, places = List<Place?>(), first_copies = List<Vertex>()
  for vertex in 0..decoder.number_below(edit model.count, 1 << 32) {
    is_first = model.is_first.read(edit decoder)
    places.push(if is_first { Place(first_copies.size) } else { none })
    if is_first { first_copies.push(Vertex(vertex)) }
  }

  if first_copies.size != place_count { fail Damaged {} }

  var triangles = List<Triangle>(), latest = copy first_copies
  for corners in welded {
    var triangle: Triangle = [0, 0, 0]
    for corner, place in corners {
      if not model.is_latest.read(edit decoder) {
        vertex = model.last_corner + decoder.number(edit model.corner_jumps)
        if not 0 <= vertex < places.size { fail Damaged {} }
        if places[vertex] is some(known) and known != place { fail Damaged {} }
        (places[vertex], latest[place]) = (place, Vertex(vertex))
      }

      (triangle[corner], model.last_corner) = (latest[place], latest[place])
    }

    triangles.push(triangle)
  }

  var welding = Welding.apart(0)
  for known in places {
    if known is none { model.last_place += decoder.number(edit model.place_jumps) }
    place = known else Place.of(model.last_place) else fail Damaged {}
    if place > welding.first_copies.size { fail Damaged {} }
    welding.add(place)
  }

  if welding.first_copies != first_copies { fail Damaged {} }
  (welding, triangles)
}
