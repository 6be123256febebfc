import random
import ./groups
import ./samples { Samples, collect }

fn link(upper: Size, lower: Size, difference: F64) -> Link { Link { upper, lower, difference } }

test "differences and resistances add up along a chain" {
  fit = solve(3, 2, [link(0, 3, 0.0), link(1, 3, 2.0), link(1, 4, 1.0), link(2, 4, 4.0)])
  expect (fit.levels[2] - fit.levels[0]).is_near(5.0, 1e-12)
  expect fit.resistance(0, 0) == 0.0
  expect fit.resistance(0, 1).is_near(2.0, 1e-12)
  expect fit.resistance(0, 2).is_near(4.0, 1e-12)
}

test "chains side by side are averaged" {
  links = [(2, 1.0), (3, 2.0), (4, 6.0)].flat_map(((lower, gap)) => [
    link(0, lower, 0.0),
    link(1, lower, gap),
  ])
  fit = solve(2, 3, links)
  expect (fit.levels[1] - fit.levels[0]).is_near(3.0, 1e-12)
  expect fit.resistance(0, 1).is_near(2.0 / 3.0, 1e-12)
}

// Returns a connected network, as its counts of upper and lower nodes and its links.
fn network_of(all: Samples) -> (Size, Size, List<Link>) {
  group = groups.split(collect(all))[0]
  count = group.machines.size
  links = group.entries.map(entry => link(entry.machine, count + entry.benchmark, entry.mean_log()))
  (count, group.benchmarks.size, links)
}

// That's the condition for the least sum of squares.
test "the misfits at each node add up to 0" (all: Samples) {
  (uppers, lowers, links) = network_of(all)
  levels = solve(uppers, lowers, links).levels
  for node in 0..levels.size {
    touching = links.filter(one => one.upper == node or one.lower == node)
    total = math.sum_of(touching, one => one.difference - levels[one.upper] + levels[one.lower])
    expect total.abs() < 1e-9
  }
}

// A level is a weighted sum of the links, and fitting one link at a time gives their weights.
test "a resistance is the variance that the links' errors cause" (all: Samples) {
  (uppers, lowers, links) = network_of(all)
  fit = solve(uppers, lowers, links)
  responses = links.map(chosen => {
    impulse = links.map(one => Link { ..one, difference: if one == chosen { 1.0 } else { 0.0 } })
    solve(uppers, lowers, impulse).levels
  })

  for a in 0..fit.levels.size {
    for b in 0..fit.levels.size {
      variance = math.sum_of(responses, levels => (levels[a] - levels[b]).powi(2))
      expect fit.resistance(a, b).is_near(variance, 1e-9)
      expect fit.resistance_from(fit.probe(b), a) == fit.resistance(a, b)
    }
  }
}

test "the variance of a weighted sum is what every pair of its nodes gives" (
  all: Samples,
  drawn: [i8; 11],
) {
  (uppers, lowers, links) = network_of(all)
  fit = solve(uppers, lowers, links)
  nodes = List.filled_by(uppers + lowers, node => Size(node)).filter(node => drawn[node] != 0)
  weights = nodes.map(node => F64(drawn[node]) / 128.0)
  by_pairs = nodes.map(a => math.dot(weights, nodes.map(b => fit.covariance(a, b))))
  expect fit.variance_of_sum(nodes, weights).is_near(math.dot(weights, by_pairs), 1e-9)
}

type ChainLength = Int where 1 <= it <= 60
type CrowdSize = Int where 1 <= it <= 8000
type CrowdTests = Int where 1 <= it <= 9

// Many equal roundings add up in a crowd, and a chain multiplies them. The staircase takes a lead
// of 1e-6 as real, and a link counts as checked if its resistance is 1e-7 short of 1.
test "rounding stays far below what counts, in a crowd at the end of a chain" (
  length: ChainLength,
  crowd: CrowdSize,
  tests: CrowdTests,
  seed: u8,
) {
  (uppers, lowers) = (length + crowd, length + tests)
  var rng = random.new(seed)
  levels = List.filled_by(uppers + lowers, _ => 20.0 * rng.float())
  chain = List.filled_by(2 * length, at => (at / 2, uppers + (at + 1) / 2))
  in_crowd =
    List.filled_by(crowd * tests, at => (length + at / tests, uppers + length + at % tests))
  links = (chain + in_crowd).map(((a, b)) => link(a, b, levels[a] - levels[b]))

  fit = solve(uppers, lowers, links)
  for node, level in levels {
    expect (fit.gap(node, 0) - (level - levels[0])).abs() < 1e-10
  }

  for (a, b) in chain { expect (fit.resistance(a, b) - 1.0).abs() < 1e-10 }
}
