import ./groups
import ./samples { Samples, collect }

fn link(upper: Size, lower: Size, difference: F64) -> Link { Link { upper, lower, difference } }

test "differences and resistances add up along a chain" {
  fit = solve(3, 2, [link(0, 3, 0.0), link(1, 3, 2.0), link(1, 4, 1.0), link(2, 4, 4.0)])
  expect (fit.levels[2] - fit.levels[0]).is_near(5.0, 1e-12)
  expect fit.resistance(0, 0) == 0.0
  expect fit.resistance(0, 1).is_near(2.0, 1e-12)
  expect fit.resistance(0, 2).is_near(4.0, 1e-12)
}

test "chains side by side are averaged" {
  links = [(2, 1.0), (3, 2.0), (4, 6.0)].flat_map(((lower, gap)) => [
    link(0, lower, 0.0),
    link(1, lower, gap),
  ])
  fit = solve(2, 3, links)
  expect (fit.levels[1] - fit.levels[0]).is_near(3.0, 1e-12)
  expect fit.resistance(0, 1).is_near(2.0 / 3.0, 1e-12)
}

// Returns a connected network, as its counts of upper and lower nodes and its links.
fn network_of(all: Samples) -> (Size, Size, List<Link>) {
  group = groups.split(collect(all))[0]
  count = group.machines.size
  links = group.entries.map(entry => link(entry.machine, count + entry.benchmark, entry.mean_log()))
  (count, group.benchmarks.size, links)
}

// That's the condition for the least sum of squares.
test "the misfits at each node add up to 0" (all: Samples) {
  (uppers, lowers, links) = network_of(all)
  levels = solve(uppers, lowers, links).levels
  for node in 0..levels.size {
    touching = links.filter(one => one.upper == node or one.lower == node)
    total = math.sum_of(touching, one => one.difference - levels[one.upper] + levels[one.lower])
    expect total.abs() < 1e-9
  }
}

// A level is a weighted sum of the links, and fitting one link at a time gives their weights.
test "a resistance is the variance that the links' errors cause" (all: Samples) {
  (uppers, lowers, links) = network_of(all)
  fit = solve(uppers, lowers, links)
  responses = links.map(chosen => {
    impulse = links.map(one => Link { ..one, difference: if one == chosen { 1.0 } else { 0.0 } })
    solve(uppers, lowers, impulse).levels
  })

  for a in 0..fit.levels.size {
    for b in 0..fit.levels.size {
      variance = math.sum_of(responses, levels => (levels[a] - levels[b]).powi(2))
      expect fit.resistance(a, b).is_near(variance, 1e-9)
    }
  }
}
