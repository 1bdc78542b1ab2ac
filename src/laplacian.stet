// The sparse matrix of a connected network of springs, some of which are tied to the ground. Row i
// of its product with x is `ground[i] * x[i]`, plus `weight * (x[i] - x[j])` for each link to a j.

data Link { to: u32, weight: u32 }

// A node's links are `links[start..end]`, and its diagonal is their weights plus its ground.
data Node { start: Size, end: Size, ground: u32, diagonal: u32 }

pub type Laplacian { nodes: List<Node> = [], links: List<Link> = [] }

// Each link has to be listed at both of its ends, and some node has to have ground.
pub fn Laplacian.new(neighbors: [List<u32>], ground: [u32]) -> Laplacian {
  var matrix = Laplacian {}
  for node, others in neighbors {
    matrix.add_node(others.map(to => Link { to, weight: 1 }), ground[node])
  }

  matrix
}

fn Laplacian.add_node(edit self, links: [Link], ground: u32) {
  start = @links.size
  @links.extend(links)
  diagonal = u32(ground + links.sum(link => link.weight))
  @nodes.push(Node { start, end: @links.size, ground, diagonal })
}

pub fn Laplacian.size(self) -> Size { @nodes.size }

pub fn Laplacian.trace(self) -> Int { @nodes.sum(node => Int(node.diagonal)) }

// Subtracting before multiplying keeps the terms small where x is large but smooth.
pub inline fn Laplacian.row_times(self, row: Int, x: [Int]) -> Int {
  node = @nodes[row]
  own = x[row]
  var total = own * node.ground
  for link in @links[node.start..node.end] { total += (own - x[link.to]) * link.weight }
  total
}

// This is slower than `row_times`, but has room for any x.
pub fn Laplacian.wide_row_times(self, row: Int, x: [Int]) -> i128 {
  node = @nodes[row]
  own = i128(x[row])
  var total = own * node.ground
  for link in @links[node.start..node.end] { total += (own - x[link.to]) * link.weight }
  total
}

// A Gauss-Seidel step, which moves one node to where its own row is satisfied.
pub inline fn Laplacian.relax(self, row: Int, load: [Int], edit x: [Int]) {
  x[row] += (load[row] - @row_times(row, x)) / @nodes[row].diagonal
}

// A smaller network, in which each group of neighboring nodes has become one node.
pub data Coarsened { groups: List<u32>, matrix: Laplacian }

// The result has at most half as many nodes, unless there's only one.
pub fn Laplacian.coarsen(self) -> Coarsened {
  (groups, group_count) = @group_nodes()
  var ground = List.filled(group_count, u32(0)), reached = List.filled(group_count, List<u32>())
  for row, node in @nodes {
    group = groups[row]
    ground[group] += node.ground
    for link in @links[node.start..node.end] {
      if groups[link.to] != group { reached[group].grow_by(link.weight, groups[link.to]) }
    }
  }

  var matrix = Laplacian {}
  for group, edit others in reached {
    others.sort()
    var links = List<Link>()
    for run in others.chunks_by(other => other) {
      links.push(Link { to: run[0], weight: u32(run.size) })
    }

    matrix.add_node(links, ground[group])
  }

  Coarsened { groups, matrix }
}

// Returns each node's group, and the number of groups. A node whose neighbors are all free starts
// a group with them. Any node that's left over then has a neighbor in a group, and joins it.
fn Laplacian.group_nodes(self) -> (List<u32>, u32) {
  var cores: List<u32?> = List.filled(@nodes.size, none), count = u32(0)
  for row, node in @nodes {
    links = @links[node.start..node.end]
    if cores[row] is none and links.all(link => cores[link.to] is none) {
      cores[row] = count
      for link in links { cores[link.to] = count }
      count += 1
    }
  }

  var groups = List<u32>()
  for row, node in @nodes {
    var group = cores[row]
    for link in @links[node.start..node.end] { group = group else cores[link.to] }
    groups.push(group else panic("a free node with free neighbors starts a group"))
  }

  (groups, count)
}
