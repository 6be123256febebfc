// Least squares on a network. Each link measures how far one node's level is above another's, with
// an error of variance 1, and the fit finds the levels that agree best with all the links.
//
// Every link joins two sides, as machines and benchmarks are. Given the levels on the smaller side,
// the *hubs*, each other node's level is just a mean. So only the hubs need a matrix, and the time
// grows with the cube of their number however many other nodes there are.
import math

pub data Link { upper: Size, lower: Size, difference: F64 }

// A node's level is an offset from the mean of its hubs' levels. A hub has only itself.
type Node { hubs: List<Size> = [], own_variance: F64 = 0.0 }

// A link as seen from its end that isn't a hub. `height` is how far that node is above the hub.
type Spoke { node: Size, hub: Size, height: F64 }

// Only differences between levels mean anything.
pub type Fit {
  pub readonly levels: List<F64>,
  nodes: List<Node>,
  hub_covariance: List<List<F64>>,
  variances: List<F64>,
}

// A node and its covariance with each hub, for measuring from that node to many others.
pub type Probe { node: Size, hub_covariance: List<F64> }

// Upper nodes are numbered from 0, and lower nodes after them. The links have to join all the
// nodes into one network.
pub fn solve(upper_count: Size, lower_count: Size, links: [Link]) -> Fit {
  claim result.levels.size == upper_count + lower_count

  uppers_are_hubs = upper_count < lower_count or lower_count == 0  // A lone node is its own hub.
  (first_hub, hub_count) = if uppers_are_hubs {
    (0, upper_count)
  } else {
    (upper_count, lower_count)
  }

  spokes = links.map(link => if uppers_are_hubs {
    Spoke { node: link.lower, hub: link.upper, height: -link.difference }
  } else {
    Spoke { node: link.upper, hub: link.lower - first_hub, height: link.difference }
  })

  var nodes = List.filled(upper_count + lower_count, Node {})
  for spoke in spokes { nodes[spoke.node].hubs.push(spoke.hub) }
  for edit node in nodes {
    if not node.hubs.is_empty() { node.own_variance = 1.0 / F64(node.hubs.size) }
  }

  for hub in 0..hub_count { nodes[first_hub + hub].hubs = [hub] }

  var matrix = normal_matrix(nodes, hub_count)
  invert(edit matrix)

  // A crowd's roundings add up, and a chain multiplies them. So what's left over is fitted again.
  rough = fit_levels(nodes, matrix, spokes)
  left_over = spokes.map(spoke => Spoke {
    ..spoke,
    height: spoke.height - (rough[spoke.node] - rough[first_hub + spoke.hub]),
  })

  corrections = fit_levels(nodes, matrix, left_over)
  Fit {
    levels: List.filled_by(nodes.size, node => rough[node] + corrections[node]),
    variances: nodes.map(node => node.own_variance + shared_variance(matrix, node, node)),
    nodes,
    hub_covariance: matrix,
  }
}

// The left side of the normal equations for the hubs, with each other node replaced by its mean.
fn normal_matrix(nodes: [Node], hub_count: Size) -> List<List<F64>> {
  var matrix = List.filled(hub_count, List.filled(hub_count, 0.0))
  for node in nodes {
    for hub in node.hubs {
      for other in node.hubs { matrix[hub][other] -= node.own_variance }
    }
  }

  // A row has to add up to 0, or its rounding acts as one more link. So its diagonal comes last.
  for hub in 0..hub_count {
    matrix[hub][hub] = 0.0
    matrix[hub][hub] = -math.sum(matrix[hub])
  }

  matrix[0][0] += 1.0  // This ties the first hub to 0, which changes no difference.
  matrix
}

fn fit_levels(nodes: [Node], hub_covariance: [List<F64>], spokes: [Spoke]) -> List<F64> {
  var offsets = List.filled(nodes.size, 0.0), totals = List.filled(hub_covariance.size, 0.0)
  for spoke in spokes {
    offsets[spoke.node] += spoke.height / F64(nodes[spoke.node].hubs.size)
  }

  for spoke in spokes { totals[spoke.hub] += offsets[spoke.node] - spoke.height }

  hub_levels = hub_covariance.map(row => math.dot(row, totals))
  List.filled_by(nodes.size, node => offsets[node] + nodes[node].mean_of(hub_levels))
}

// How far a's level is above b's.
pub fn Fit.gap(self, a: Size, b: Size) -> F64 { @levels[a] - @levels[b] }

fn Fit.covariance(self, a: Size, b: Size) -> F64 {
  if a == b { @variances[a] } else { shared_variance(@hub_covariance, @nodes[a], @nodes[b]) }
}

// The variance of the difference between two levels. It's their electrical resistance if each link
// is one ohm, so it grows along a chain, and shrinks when chains run side by side.
pub fn Fit.resistance(self, a: Size, b: Size) -> F64 {
  @variances[a] + @variances[b] - 2.0 * @covariance(a, b)
}

// The variance of a weighted sum of distinct nodes' levels. Each node hands its weight on to its
// hubs, so there's no need to take the nodes in pairs.
pub fn Fit.variance_of_sum(self, nodes: [Size], weights: [F64]) -> F64 {
  var own = 0.0, hub_weights = List.filled(@hub_covariance.size, 0.0)
  for at, number in nodes {
    node = @nodes[number]
    own += weights[at].powi(2) * node.own_variance
    for hub in node.hubs { hub_weights[hub] += weights[at] / F64(node.hubs.size) }
  }

  own + math.dot(hub_weights, @hub_covariance.map(row => math.dot(row, hub_weights)))
}

pub fn Fit.probe(self, node: Size) -> Probe {
  Probe { node, hub_covariance: @hub_covariance.map(row => @nodes[node].mean_of(row)) }
}

// Equals `resistance`, but takes a step for each of the other node's links, and not for each pair.
pub fn Fit.resistance_from(self, probe: Probe, other: Size) -> F64 {
  if other == probe.node { return 0.0 }
  @variances[other] + @variances[probe.node] - 2.0 * @nodes[other].mean_of(probe.hub_covariance)
}

fn Node.mean_of(self, hub_values: [F64]) -> F64 {
  if @hubs is [hub] { return hub_values[hub] }  // Every link has such an end, and a sum is slow.
  math.sum_of(@hubs, hub => hub_values[hub]) / F64(@hubs.size)
}

fn shared_variance(hub_covariance: [List<F64>], a: Node, b: Node) -> F64 {
  math.sum_of(a.hubs, hub => b.mean_of(hub_covariance[hub])) / F64(a.hubs.size)
}

// Gauss-Jordan elimination. The matrix is positive definite, so no rows need swapping.
fn invert(edit matrix: List<List<F64>>) {
  for step in 0..matrix.size {
    pivot = matrix[step][step]
    matrix[step][step] = 1.0
    pivot_row = matrix[step].map(value => value / pivot)
    for edit row in matrix {
      factor = row[step]
      if factor == 0.0 { continue }
      row[step] = 0.0
      for column in 0..row.size { row[column] -= factor * pivot_row[column] }
    }

    matrix[step] = pivot_row
  }
}
