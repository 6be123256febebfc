// Least squares on a network. Each link measures how far one node's level is above another's, with
// an error of variance 1, and the fit finds the levels that agree best with all the links.
//
// Every link joins two sides, as machines and benchmarks are. Given the levels on the smaller side,
// the *hubs*, each other node's level is just a mean. So only the hubs need a matrix, and the time
// grows with the cube of their number however many other nodes there are.
import math

pub data Link { upper: Size, lower: Size, difference: F64 }

// A node's level is `offset` plus the mean of its hubs' levels. A hub has only itself.
type Node { hubs: List<Size> = [], offset: F64 = 0.0, own_variance: F64 = 0.0 }

// Only differences between levels mean anything.
pub type Fit {
  pub readonly levels: List<F64>,
  nodes: List<Node>,
  hub_covariance: List<List<F64>>,
  variances: List<F64>,
}

// Upper nodes are numbered from 0, and lower nodes after them. The links have to join all the
// nodes into one network.
pub fn solve(upper_count: Size, lower_count: Size, links: [Link]) -> Fit {
  claim result.levels.size == upper_count + lower_count

  uppers_are_hubs = upper_count < lower_count
  hub_count = min(upper_count, lower_count)
  first_hub = if uppers_are_hubs { 0 } else { upper_count }

  var nodes = List.filled(upper_count + lower_count, Node {})
  var differences = List.filled(nodes.size, List<F64>())
  for link in links {
    (hub, other) = if uppers_are_hubs { (link.upper, link.lower) } else { (link.lower, link.upper) }
    nodes[other].hubs.push(hub - first_hub)
    differences[other].push(if uppers_are_hubs { -link.difference } else { link.difference })
  }

  // These are the normal equations for the hubs, with each other node replaced by its mean.
  var matrix = List.filled(hub_count, List.filled(hub_count, 0.0))
  var totals = List.filled(hub_count, 0.0)
  for number in 0..nodes.size {
    edit node = nodes[number]
    if 0 <= number - first_hub < hub_count {
      node.hubs = [number - first_hub]
      continue
    }

    share = 1.0 / F64(node.hubs.size)
    node.offset = math.sum(differences[number]) * share
    node.own_variance = share
    for at, hub in node.hubs {
      totals[hub] += node.offset - differences[number][at]
      matrix[hub][hub] += 1.0
      for other in node.hubs { matrix[hub][other] -= share }
    }
  }

  matrix[0][0] += 1.0  // This ties the first hub to 0, which changes no difference.
  invert(edit matrix)

  hub_levels = matrix.map(row => math.dot(row, totals))
  Fit {
    levels: nodes.map(node => node.offset + node.mean_of(hub_levels)),
    variances: nodes.map(node => node.own_variance + shared_variance(matrix, node, node)),
    nodes,
    hub_covariance: matrix,
  }
}

// How far a's level is above b's.
pub fn Fit.gap(self, a: Size, b: Size) -> F64 { @levels[a] - @levels[b] }

pub fn Fit.covariance(self, a: Size, b: Size) -> F64 {
  if a == b { @variances[a] } else { shared_variance(@hub_covariance, @nodes[a], @nodes[b]) }
}

// The variance of the difference between two levels. It's their electrical resistance if each link
// is one ohm, so it grows along a chain, and shrinks when chains run side by side.
pub fn Fit.resistance(self, a: Size, b: Size) -> F64 {
  @variances[a] + @variances[b] - 2.0 * @covariance(a, b)
}

fn Node.mean_of(self, hub_values: [F64]) -> F64 {
  math.sum_of(@hubs, hub => hub_values[hub]) / F64(@hubs.size)
}

fn shared_variance(hub_covariance: [List<F64>], a: Node, b: Node) -> F64 {
  math.sum_of(a.hubs, hub => b.mean_of(hub_covariance[hub])) / F64(a.hubs.size)
}

// Gauss-Jordan elimination. The matrix is positive definite, so no rows need swapping.
fn invert(edit matrix: List<List<F64>>) {
  for step in 0..matrix.size {
    pivot = matrix[step][step]
    matrix[step][step] = 1.0
    pivot_row = matrix[step].map(value => value / pivot)
    for edit row in matrix {
      factor = row[step]
      if factor == 0.0 { continue }
      row[step] = 0.0
      for column in 0..row.size { row[column] -= factor * pivot_row[column] }
    }

    matrix[step] = pivot_row
  }
}
