// Codes a triangle list without loss, keeping its order and the order of each triangle's corners.
//
// Each corner is coded as the first of seven guesses that's right, in three bits whose odds depend
// on which guesses were right for the last two triangles. A regular mesh repeats a short pattern of
// guesses, and costs almost nothing. If all are wrong, its distance from the last corner follows.
import ./mesh { Triangle, Vertex }
import ./range_coder { Chance, Damaged, Decoder, Encoder, NumberModel }

const guess_count = 7
const no_guess = guess_count
type Choice = Int where 0 <= it <= no_guess

// The odds of a choice's bits, as a binary tree whose root is at 1.
type ChoiceTree = [Chance; 8]

type Model {
  last: Triangle = [0, 0, 0],
  before_last: Triangle = [0, 0, 0],
  first_unused: Int = 0,

  // For each vertex, the corners before and after it in the latest triangle that had it.
  preceding: List<Vertex>,
  following: List<Vertex>,

  // For each corner, its latest two choices as two octal digits.
  recent_choices: [Int; 3] = [0, 0, 0],
  trees: [[ChoiceTree; 64]; 3] = [[[Chance(); 8]; 64]; 3],
  jumps: [NumberModel; 3] = [NumberModel(); 3],
}

fn Model.new(vertex_count: Size) -> Model {
  zeros = List.filled(vertex_count, Vertex(0))
  Model { preceding: zeros, following: zeros }
}

// In this and in `guesses`, only the corners of `triangle` that come before `corner` are read.
fn Model.previous_vertex(self, triangle: Triangle, corner: Int) -> Int {
  if corner == 0 { @last[0] } else { triangle[corner - 1] }
}

fn Model.guesses(self, triangle: Triangle, corner: Int) -> [Int; guess_count] {
  previous = @previous_vertex(triangle, corner)
  first = if corner == 0 { @last[0] } else { triangle[0] }

  // The last two guess that this triangle runs back along an edge of an earlier one.
  [
    Int(@before_last[corner]) + 1,
    @last[0],
    @last[1],
    @last[2],
    @first_unused,
    @preceding[previous],
    @following[first],
  ]
}

fn Model.tree(self, corner: Int) -> edit ChoiceTree { @trees[corner][@recent_choices[corner]] }

fn Model.note_choice(edit self, corner: Int, choice: Choice) {
  @recent_choices[corner] = @recent_choices[corner] % 8 * 8 + choice
}

fn Model.note_triangle(edit self, triangle: Triangle) {
  (@before_last, @last) = (@last, triangle)
  for corner, vertex in triangle {
    @first_unused = max(@first_unused, Int(vertex) + 1)
    @preceding[vertex] = triangle[(corner + 2) % 3]
    @following[vertex] = triangle[(corner + 1) % 3]
  }
}

pub fn write(edit encoder: Encoder, triangles: [Triangle], vertex_count: Size) {
  var model = Model(vertex_count)
  for triangle in triangles {
    for corner, vertex in triangle {
      choice = model.guesses(triangle, corner).find(vertex) else no_guess
      for place in reverse 0..3 {
        node = (8 + choice) >> (place + 1)
        encoder.put_bit(edit model.tree(corner)[node], (choice >> place) & 1 == 1)
      }

      if choice == no_guess {
        jump = vertex - model.previous_vertex(triangle, corner)
        encoder.put_number(edit model.jumps[corner], jump)
      }

      model.note_choice(corner, choice)
    }

    model.note_triangle(triangle)
  }
}

pub fn read(edit decoder: Decoder, count: Size, vertex_count: Size) -> List<Triangle> {
  if count > 0 and vertex_count == 0 { fail Damaged {} }

  var model = Model(vertex_count), triangles = List<Triangle>()
  for _ in 0..count {
    var triangle: Triangle = [0, 0, 0]
    for corner in 0..3 {
      var node = 1
      for _ in 0..3 {
        node = 2 * node + Int(decoder.bit(edit model.tree(corner)[node]))
      }

      choice = node - 8

      vertex = if choice == no_guess {
        model.previous_vertex(triangle, corner) + decoder.number(edit model.jumps[corner])
      } else {
        model.guesses(triangle, corner)[choice]
      }

      if vertex >= vertex_count { fail Damaged {} }
      triangle[corner] = Vertex.of(vertex) else fail Damaged {}
      model.note_choice(corner, choice)
    }

    model.note_triangle(triangle)
    triangles.push(triangle)
  }

  triangles
}
