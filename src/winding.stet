// Which triangles lie side by side, and which way round they go. A mirror looks the same however
// its triangles are wound, but normals can only be averaged if they point out of the same face.
import ./mesh { Edge, Triangle, sides }

// Side k of triangle t is number 3 * t + k, as is the corner that it starts from.
pub fn next_corner(corner: Size) -> Size { corner - corner % 3 + (corner + 1) % 3 }

// A side whose ends are one vertex is no edge.
pub spec fn edge_of(side: Int, triangles: [Triangle]) -> Edge? {
  if not 0 <= side < 3 * triangles.size { return none }
  edge = sides(triangles[side / 3])[side % 3]
  if edge.low == edge.high { none } else { edge }
}

// Returns the side that's across each side. That's none at a rim, and where three or more triangles
// meet. A triangle that has a vertex twice is beside nothing.
pub fn match_sides(triangles: [Triangle]) -> List<Size?> {
  claim result.size == 3 * triangles.size and every side, found in result {
    if found is some(other) {
      edge_of(side, triangles) is some(edge) and edge_of(other, triangles) == edge
    }
  }

  var across: List<Size?> = List.filled(3 * triangles.size, none)
  var met = Map<Edge, Meeting>()
  for at, triangle in triangles {
    invariant every edge, meeting in met { is_along(meeting, edge, triangles) }

    if sides(triangle).any(edge => edge.low == edge.high) { continue }
    for k, edge in sides(triangle) {
      met[edge] = match met.get(edge) {
        none => :rim(3 * at + k)
        some(:rim(first)) => :pair(first, 3 * at + k)
        else => :crowd
      }
    }
  }

  for _, meeting in met {
    if meeting is :pair(a, b) { (across[a], across[b]) = (b, a) }
  }

  across
}

type Meeting = rim(Size) | pair(Size, Size) | crowd

spec fn is_along(meeting: Meeting, edge: Edge, triangles: [Triangle]) -> Bool {
  match meeting {
    :rim(a) => edge_of(a, triangles) == edge
    :pair(a, b) => edge_of(a, triangles) == edge and edge_of(b, triangles) == edge
    :crowd => true
  }
}

// Leaves out repeats, such as the back of a double-sided mesh, and winds each sheet of triangles
// the way that most of it goes.
pub fn wind_alike(listed: [Triangle]) -> List<Triangle> {
  var triangles = without_repeats(listed)
  across = match_sides(triangles)
  var is_reversed: List<Bool?> = List.filled(triangles.size, none)
  for first in 0..triangles.size {
    if is_reversed[first] is not none { continue }
    sheet = spread(first, triangles, across, edit is_reversed)
    is_minority_reversed = 2 * sheet.count(at => is_reversed[at] == true) <= sheet.size
    for at in sheet {
      if is_reversed[at] == is_minority_reversed { triangles[at].swap(1, 2) }
    }
  }

  triangles
}

fn without_repeats(triangles: [Triangle]) -> List<Triangle> {
  var seen = Set<Triangle>(), kept = List<Triangle>()
  for triangle in triangles {
    var corners = copy triangle
    corners.sort()
    if not seen.has(corners) { kept.push(triangle) }
    seen.add(corners)
  }

  kept
}

// Returns the triangles that can be reached from `first`, and notes which are wound against it.
fn spread(
  first: Size,
  triangles: [Triangle],
  across: [Size?],
  edit is_reversed: [Bool?],
) -> List<Size> {
  var sheet: List<Size> = [first], done = 0
  is_reversed[first] = false
  while done < sheet.size {
    at = sheet[done]
    for k in 0..3 {
      other = across[3 * at + k] else continue
      if is_reversed[other / 3] is not none { continue }

      // Triangles that are wound alike run along their shared edge in opposite directions.
      is_against = triangles[at][k] == triangles[other / 3][other % 3]
      is_reversed[other / 3] = (is_reversed[at] == true) != is_against
      sheet.push(other / 3)
    }

    done += 1
  }

  sheet
}
