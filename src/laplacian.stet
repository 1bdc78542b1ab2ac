// The sparse matrix of a connected network of springs, some of which are tied to the ground. Row i
// of its product with x is `ground[i] * x[i]`, plus `weight * (x[i] - x[j])` for each link to a j.

data Link { to: u32, weight: u32 }

// A node's links to earlier nodes are `links[start..middle]`, and the rest run on to `end`. Its
// diagonal is their weights plus its ground.
data Node { start: Size, middle: Size, end: Size, ground: u32, diagonal: u32 }

data Spring { low: u32, high: u32, weight: u32 }

// `springs` has each link once, where `links` has it at both ends. A loop over it does half the
// work, and has no inner loop whose end the processor would mispredict.
pub type Laplacian { nodes: List<Node> = [], links: List<Link> = [], springs: List<Spring> = [] }

// Each link has to be listed at both of its ends, and some node has to have ground.
pub fn Laplacian.new(neighbors: [List<u32>], ground: [u32]) -> Laplacian {
  var matrix = Laplacian {}
  for node, others in neighbors {
    matrix.add_node(others.sorted().map(to => Link { to, weight: 1 }), ground[node])
  }

  matrix
}

// The links have to be in order.
fn Laplacian.add_node(edit self, links: [Link], ground: u32) {
  (row, start) = (u32(@nodes.size), @links.size)
  earlier = links[..links.partition_point(link => link.to < row)]
  for link in earlier {
    @springs.push(Spring { low: link.to, high: row, weight: link.weight })
  }

  @links.extend(links)
  diagonal = u32(ground + links.sum(link => link.weight))
  middle = start + earlier.size
  @nodes.push(Node { start, middle, end: @links.size, ground, diagonal })
}

pub fn Laplacian.size(self) -> Size { @nodes.size }

pub fn Laplacian.trace(self) -> Int { @nodes.sum(node => Int(node.diagonal)) }

// Returns one row of the product with x. This is slow, but has room for any x.
pub fn Laplacian.wide_row_times(self, row: Int, x: [Int]) -> i128 {
  node = @nodes[row]
  own = i128(x[row])
  var total = own * node.ground
  for link in @links[node.start..node.end] { total += (own - x[link.to]) * link.weight }
  total
}

// Turns a load into its residual. Here and below, subtracting before multiplying keeps the terms
// small where x is large but smooth.
pub fn Laplacian.subtract_product(self, x: [Int], edit load: [Int]) {
  for row, node in @nodes { load[row] -= x[row] * node.ground }
  for spring in @springs {
    force = (x[spring.high] - x[spring.low]) * spring.weight
    load[spring.low] += force
    load[spring.high] -= force
  }
}

// Returns the dot product of x with its own product.
pub fn Laplacian.energy(self, x: [Int]) -> i128 {
  var total = i128(0)
  for row, node in @nodes { total += i128(x[row]) * Int(x[row] * node.ground) }
  for spring in @springs {
    stretch = x[spring.high] - x[spring.low]
    force = stretch * spring.weight
    total += i128(stretch) * force
  }

  total
}

// A Gauss-Seidel sweep moves each node in turn to where its own row is satisfied. This one starts
// from zero, whatever x holds, so each node is only pulled by earlier ones. What's then left over
// is the pull of the later ones, and the total of that for each group is returned.
pub fn Laplacian.sweep_forward(self, load: [Int], edit x: [Int], coarse: Coarsened) -> List<Int> {
  var left_over = List.filled(coarse.matrix.size(), 0)
  for row, node in @nodes {
    var pull = load[row]
    for link in @links[node.start..node.middle] { pull += x[link.to] * link.weight }
    position = pull / node.diagonal
    x[row] = position
    left_over[coarse.groups[row]] += pull - position * node.diagonal
  }

  for spring in @springs {
    left_over[coarse.groups[spring.low]] += x[spring.high] * spring.weight
  }

  left_over
}

pub fn Laplacian.sweep_backward(self, load: [Int], edit x: [Int]) {
  for row, node in reverse @nodes {
    own = x[row]
    var pull = load[row] - own * node.ground
    for link in @links[node.start..node.end] { pull += (x[link.to] - own) * link.weight }
    x[row] = own + pull / node.diagonal
  }
}

// A smaller network, in which each group of neighboring nodes has become one node.
pub data Coarsened { groups: List<u32>, matrix: Laplacian }

// The result has at most half as many nodes, unless there's only one.
pub fn Laplacian.coarsen(self) -> Coarsened {
  (groups, group_count) = @group_nodes()
  var ground = List.filled(group_count, u32(0)), reached = List.filled(group_count, List<u32>())
  for row, node in @nodes {
    group = groups[row]
    ground[group] += node.ground
    for link in @links[node.start..node.end] {
      if groups[link.to] != group { reached[group].grow_by(link.weight, groups[link.to]) }
    }
  }

  var matrix = Laplacian {}
  for group, edit others in reached {
    others.sort()
    var links = List<Link>()
    for run in others.chunks_by(other => other) {
      links.push(Link { to: run[0], weight: u32(run.size) })
    }

    matrix.add_node(links, ground[group])
  }

  Coarsened { groups, matrix }
}

// Returns each node's group, and the number of groups. A node whose neighbors are all free starts
// a group with them. Any node that's left over then has a neighbor in a group, and joins it.
fn Laplacian.group_nodes(self) -> (List<u32>, u32) {
  var cores: List<u32?> = List.filled(@nodes.size, none), count = u32(0)
  for row, node in @nodes {
    links = @links[node.start..node.end]
    if cores[row] is none and links.all(link => cores[link.to] is none) {
      cores[row] = count
      for link in links { cores[link.to] = count }
      count += 1
    }
  }

  var groups = List<u32>()
  for row, node in @nodes {
    var group = cores[row]
    for link in @links[node.start..node.end] { group = group else cores[link.to] }
    groups.push(group else panic("a free node with free neighbors starts a group"))
  }

  (groups, count)
}
