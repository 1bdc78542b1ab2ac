// Solves `matrix * x = load` for a Laplacian by iterating in integers, so that a decoder on any
// machine arrives at exactly the shape that the encoder measured. Any change to this arithmetic is
// therefore a change to the file format.
//
// The method is conjugate gradients, with a multigrid cycle to choose each direction. That takes
// about as many iterations for a million nodes as for a thousand.
import ./fixed_point { shifted }
import ./laplacian { Coarsened, Laplacian }

// An estimate is finished when the energy of its error has fallen by this many bits, which leaves
// its values right to about half as many.
const energy_bits = 32

// These only stop an iteration that isn't converging.
const max_iterations = 200
const max_refinements = 8

// A correction below this is right to less than a unit, so it's the last.
const final_correction = 1 << 13

// How many bits a step's length has after the point.
const ratio_bits = 24

// The answer is too large, or too sensitive to rounding, to be worked out.
pub data Unstable {}

pub type Solver { matrix: Laplacian, levels: List<Coarsened> }

pub fn Solver.new(take matrix: Laplacian) -> Solver {
  var levels: List<Coarsened> = [matrix.coarsen()]
  while levels[levels.size - 1].matrix.size() > 1 {
    levels.push(levels[levels.size - 1].matrix.coarsen())
  }

  Solver { matrix, levels }
}

// Returns x to about the nearest integer, by estimating it and then estimating what's left.
pub fn Solver.solve(self, load: [i128]) -> List<Int> {
  var x = List.filled(load.size, 0)
  for _ in 0..max_refinements {
    estimate = @estimate(List.filled_by(x.size, row => load[row] - @matrix.wide_row_times(row, x)))
    var largest = i128(0)
    for row, value in estimate.values {
      correction = shifted(value, estimate.shift)
      largest = max(largest, correction.abs())
      x[row] = Int.of(correction + x[row]) else fail Unstable {}
    }

    if largest < final_correction { break }
  }

  x
}

// Each value stands for value * 2^shift.
pub data Estimate { values: List<Int>, shift: Int }

// Returns the leading bits of x, however large or small the load is.
pub fn Solver.estimate(self, load: [i128]) -> Estimate {
  // No value of x can exceed the total load times the number of nodes, so this much load leaves
  // room in an Int for the iteration to overshoot.
  load_bits = min(56 - load.size.bit_width(), 40)
  total = load.sum(force => force.abs())
  var shift = -load_bits
  while total >> (shift + load_bits) > 0 { shift += 1 }

  Estimate { values: @conjugate_gradients(load.map(force => Int(shifted(force, -shift)))), shift }
}

fn Solver.conjugate_gradients(self, load: [Int]) -> List<Int> {
  var x = List.filled(load.size, 0), residual = copy load
  var guess = List.filled(load.size, 0)
  cycle(@matrix, @levels, residual, edit guess)
  var direction = copy guess, energy = dot(residual, guess)

  // Rounding x to integers leaves an error whose energy is a fraction of the trace.
  goal = max(energy >> energy_bits, @matrix.trace())
  for _ in 0..max_iterations {
    if energy <= goal { break }
    length = ratio(energy, @matrix.energy(direction))
    for row, value in direction { x[row] += times_ratio(value, length) }
    residual.copy_from(load)
    @matrix.subtract_product(x, edit residual)

    cycle(@matrix, @levels, residual, edit guess)
    next_energy = dot(residual, guess)
    kept = ratio(next_energy, energy)
    for row, value in guess { direction[row] = value + times_ratio(direction[row], kept) }
    energy = next_energy
  }

  x
}

// Sets x to a rough solution, by a multigrid W-cycle. The two sweeps run in opposite directions,
// since conjugate gradients needs the cycle to be symmetric.
fn cycle(matrix: Laplacian, levels: [Coarsened], load: [Int], edit x: [Int]) {
  coarse = levels.first() else {
    x[0] = load[0] / matrix.trace()  // The coarsest level is a single node.
    return
  }

  var left_over = matrix.sweep_forward(load, edit x, coarse)
  var correction = List.filled(left_over.size, 0), second_try = List.filled(left_over.size, 0)
  cycle(coarse.matrix, levels[1..], left_over, edit correction)
  coarse.matrix.subtract_product(correction, edit left_over)
  cycle(coarse.matrix, levels[1..], left_over, edit second_try)
  for group, more in second_try { correction[group] += more }

  // Groups that move rigidly are too stiff, so their correction is stretched. It would diverge
  // with a factor of 2 or more.
  for row, group in coarse.groups { x[row] += 2 * correction[group] - correction[group] / 4 }
  matrix.sweep_backward(load, edit x)
}

fn dot(a: [Int], b: [Int]) -> i128 {
  require a.size == b.size

  var total = i128(0)
  for i, value in a { total += i128(value) * b[i] }
  total
}

fn ratio(numerator: i128, denominator: i128) -> Int {
  Int(shifted(numerator, ratio_bits) / denominator)
}

inline fn times_ratio(value: Int, factor: Int) -> Int {
  Int(shifted(i128(value) * factor, -ratio_bits))
}
