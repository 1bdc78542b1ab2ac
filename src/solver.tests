import random

// Works out the load that holds the springs at `x`, and expects the solver to find `x` from it.
fn expect_to_recover(x: [Int], springs: [(Int, Int)], grounded: Int) {
  var neighbors = List.filled(x.size, List<u32>()), ground = List.filled(x.size, u32(0))
  var load = List.filled(x.size, i128(0))
  ground[grounded] = 1
  load[grounded] = x[grounded]
  for (a, b) in springs {
    if a == b or neighbors[a].has(u32(b)) { continue }
    neighbors[a].push(u32(b))
    neighbors[b].push(u32(a))
    load[a] += x[a] - x[b]
    load[b] += x[b] - x[a]
  }

  expect Solver(Laplacian(neighbors, ground)).solve(load) == x
}

test "any small network is solved exactly" (nodes: List<(i32, u8, u8)>, grounded: u8) {
  var x: List<Int> = [7], springs = List<(Int, Int)>()
  for (value, first, second) in nodes {
    springs.extend([(x.size, first % x.size), (x.size, second % x.size)])
    x.push(Int(value) * 100_003)
  }

  expect_to_recover(x, springs, grounded % x.size)
}

type Network = chain | star | broom | lattice

test "large networks of awkward shapes are solved exactly" {
  size = 2500
  network = each(Network.all)
  var rng = random.new(1), x = List<Int>(), springs = List<(Int, Int)>()
  for node in 0..size {
    x.push((node * node - 1_000_000) * (1 << 26) + rng.below(1000))
    before = max(node - 1, 0)
    match network {
      :chain => springs.push((node, before))
      :star => springs.push((node, 0))
      :broom => springs.push((node, min(before, size / 2)))
      :lattice => {
        if node % 50 > 0 { springs.push((node, before)) }
        if node >= 50 { springs.push((node, node - 50)) }
      }
    }
  }

  expect_to_recover(x, springs, 1)
}

test "an answer that doesn't fit is refused" {
  solver = Solver(Laplacian([[1], [0]], [1, 0]))
  expect solver.solve([0, i128(1) << 90]) fails Unstable {}
}
