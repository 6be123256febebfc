import random
import ./groups
import ./samples { Samples, collect, header, read_csv, rows_of }

fn scale_of(rows: Str) -> Scale { Scale(read_csv(header + rows), 0) }

test "scores that agree give their exact ratios, from any reference" (all: Samples) {
  speeds = [1, 3, 4, 10, 25, 70, 900]
  units = [7, 1, 1000, 13]
  rows = all.map(
    one => "{one.machine},1970,{one.benchmark},{speeds[one.machine] * units[one.benchmark]}\n"
  )
  for group in groups.split(read_csv(header + rows.join(""))) {
    true_speeds =
      group.machines.map(machine => F64(speeds[machine.name.to_int() else panic("a digit")]))
    for reference, base in true_speeds {
      scale = Scale(group, reference)
      for machine, speed in true_speeds {
        expect scale.speed(machine).is_near((speed / base).ln(), 1e-9)
      }

      for number, benchmark in group.benchmarks {
        unit = F64(units[benchmark.name.to_int() else panic("a digit")])
        expect scale.conversion(number).is_near((base * unit).ln(), 1e-9)
      }
    }
  }
}

test "tests that disagree meet at their geometric mean" {
  scale = scale_of("A,1970,X,1\nB,1971,X,2\nA,1970,Y,10\nB,1971,Y,80\n")
  expect scale.speed(1).exp().is_near(4.0, 1e-9)
  expect scale.cross_checks == 1

  // Each of the four scores is off by a factor of the square root of 2.
  scatter = ((F64(2).ln().powi(2) + 4.0 * F64(1.25).ln().powi(2)) / 5.0).sqrt()
  expect scale.margin(1).is_near(2.571 * scatter, 1e-3)
}

test "only the reference has no whisker" (all: Samples) {
  for group in groups.split(collect(all)) {
    scale = Scale(group, group.machines.size - 1)
    for machine in 0..group.machines.size {
      if machine == scale.reference {
        expect scale.margin(machine) == 0.0 and scale.speed(machine) == 0.0
      } else {
        expect 0.1 < scale.margin(machine) < 100.0
      }
    }
  }
}

// The search for a record's rival relies on this.
test "a lead's margin is no more than the two whiskers together" (all: Samples) {
  for group in groups.split(collect(all)) {
    scale = Scale(group, group.machines.size / 2)
    for a in 0..group.machines.size {
      for b in 0..group.machines.size {
        expect scale.margin_from(scale.probe(a), b) <= scale.margin(a) + scale.margin(b) + 1e-12
      }
    }
  }
}

test "a whisker widens with each link of a chain, and narrows with a second shared test" {
  scale = scale_of("""
    A,1970,X,1
    A,1970,Y,1
    Twice,1971,X,2
    Twice,1971,Y,2
    Once,1972,X,3
    Once,1972,Z,3
    Far,1973,Z,4
    Far,1973,W,4
    Farther,1974,W,5
    """)
  for machine in 1..5 {
    expect scale.margin(machine) > scale.margin(machine - 1) + 0.05
  }
}

test "repeating a row doesn't narrow a whisker" {
  rows = "A,1970,X,1\nB,1971,X,2\n"
  expect scale_of(rows.repeat(5)).margin(1).is_near(scale_of(rows).margin(1), 1e-12)
}

test "about 95% of whiskers hold the true speed" {
  noise = each(0.15, 0.4)
  var rng = random.new(1), held = 0
  for _ in 0..300 {
    var rows = ""
    for machine in 0..16 {
      for benchmark in machine / 3..machine / 3 + 3 {
        log = F64(machine + benchmark) + noise * rng.normal()
        rows.add("M{machine},{1970 + machine},B{benchmark},{log.exp()}\n")
      }
    }

    scale = scale_of(rows)
    for machine in 1..16 {
      if (scale.speed(machine) - F64(machine)).abs() <= scale.margin(machine) { held += 1 }
    }
  }

  expect 0.92 < F64(held) / (300.0 * 15.0) < 0.98
}

// A hundred machines on two tests. Half of them do 10% better on X, and the others on Y.
test "with many cross-checks, a whisker's size comes from the scores" {
  rows = List.filled_by(100, at => "M{at},1970,X,{10 + at % 2}\nM{at},1970,Y,{11 - at % 2}\n")
  scale = scale_of(rows.join(""))
  expect scale.cross_checks == 99

  squares = 200.0 * (F64(1.1).ln() / 2.0).powi(2) + 4.0 * F64(1.25).ln().powi(2)
  expect scale.margin(1).is_near(1.9833 * (squares / 103.0).sqrt(), 1e-5)
}

// Each of n runs adds 1/n of its own squared misfit, which is worked out here from its row.
test "every run counts in the scatter, with a share of one score" (all: Samples) {
  for group in groups.split(collect(all)) {
    scale = Scale(group, 0)
    var squares = 0.0, pairs = Set<(Size, Size)>()
    for one in all {
      machine = group.find_machine("M{one.machine}") else continue
      benchmark = group.benchmarks.find_where(found => found.name == "B{one.benchmark}")
        else panic("its machine is in the group")
      runs = all.count(other => other.machine == one.machine and other.benchmark == one.benchmark)
      misfit = F64(one.points).ln() - scale.speed(machine) - scale.conversion(benchmark)
      squares += misfit.powi(2) / F64(runs)
      _ = pairs.add((machine, benchmark))
    }

    checks = pairs.size - (group.machines.size + group.benchmarks.size - 1)
    expect scale.cross_checks == checks
    scatter = ((squares + 4.0 * F64(1.25).ln().powi(2)) / F64(checks + 4)).sqrt()
    expect scale.scatter().is_near(scatter, 1e-9)
  }
}

type Stretch = Int where 1 <= it <= 30

// One score is run three times, at a half, a half and four times itself, and then further apart.
test "spreading runs apart moves no speed, and widens just their own group's whiskers" (
  all: Samples,
  stretch: Stretch,
) {
  chosen = all[0]
  rest = all.filter(one => (one.machine, one.benchmark) != (chosen.machine, chosen.benchmark))
  [near, far] = [stretch - 1, stretch].map(power => {
    runs = [-power, -power, 2 * power].map(doublings => {
      chosen.row_with("{F64(chosen.points).ldexp(doublings)}")
    })

    groups.split(read_csv(header + runs.join("") + rows_of(rest)))
  }) else panic("there are two")

  for at, group in near {
    (before, after) = (Scale(group, 0), Scale(far[at], 0))
    for machine in 1..group.machines.size {
      expect after.speed(machine).is_near(before.speed(machine), 1e-9)
      if group.find_machine("M{chosen.machine}") is none {
        expect after.margin(machine) == before.margin(machine)
      } else {
        expect after.margin(machine) > before.margin(machine) + 1e-6
      }
    }
  }
}

type Copies = Int where 1 <= it <= 9

test "runs that are all equal give the whiskers of a single score" (all: Samples, copies: Copies) {
  chosen = all[0]
  rest = all.filter(one => (one.machine, one.benchmark) != (chosen.machine, chosen.benchmark))
  repeated = groups.split(collect(rest + List.filled(copies + 1, chosen)))
  for at, group in groups.split(collect(rest + [chosen])) {
    (once, again) = (Scale(group, 0), Scale(repeated[at], 0))
    for machine in 0..group.machines.size {
      expect again.margin(machine).is_near(once.margin(machine), 1e-12)
    }
  }
}
