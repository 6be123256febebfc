import ./collection { Collection }
import ./groups
import ./samples { Sample, Samples, collect, header, read_csv }

fn worst_of(rows: Str) -> List<Disagreement> { worst(Scale(read_csv(header + rows), 0)) }

// The logarithm of a predicted score, its variance if one entry's is 1, and its fit's scatter.
data Prediction { log: F64, variance: F64, scatter: F64 }

// Fits the other samples from scratch. Returns none if they don't join this machine and benchmark.
fn predict(left_out: Sample, others: [Sample]) -> Prediction? {
  if others.is_empty() { return none }
  for group in groups.split(collect(others)) {
    machine = group.find_machine("M{left_out.machine}") else continue
    benchmark = try group.benchmarks.find_where(one => one.name == "B{left_out.benchmark}")
    scale = Scale(group, machine)
    variance = scale.leverage(Entry { ..group.entries[0], machine, benchmark })
    return Prediction { log: scale.conversion(benchmark), variance, scatter: scale.scatter() }
  }

  none
}

test "a miss and its standard error are measured from a fit that leaves the score out" (
  all: Samples,
) {
  for group in groups.split(collect(all)) {
    scale = Scale(group, 0)
    for entry in group.entries {
      judged = judge(scale, entry)
      for run in entry.runs {
        at = run.line - 2
        found = judged.first_where(one => one.line == run.line)
        if all[..at].has(all[at]) {
          expect found is none  // It's a copy.
          continue
        }

        predicted = predict(all[at], all.filter(other => other != all[at])) else {
          expect found is none
          continue
        }

        // The score and its prediction each have an error, and those are independent.
        miss = F64(all[at].points).ln() - predicted.log
        standard_error = predicted.scatter * (1.0 + predicted.variance).sqrt()
        expect found is some(one)
          and one.miss.is_near(miss, 1e-9)
          and one.surprise.is_near(miss.abs() / standard_error, 1e-8)
      }
    }
  }
}

// Each run is predicted by the other alone, and the scatter is the assumed 25%.
test "two runs of one test are as uncertain as each other" {
  found = worst_of("A,1970,X,1\nB,1971,X,2\nB,1971,X,8")
  errors = F64(4).ln() / (F64(1.25).ln() * F64(2).sqrt())
  expect found.size == 2 and found.all(one => one.surprise.is_near(errors, 1e-9))
}

test "the list has the five most surprising scores, worst first" (all: Samples) {
  for group in groups.split(collect(all)) {
    scale = Scale(group, 0)
    listed = worst(scale)
    expect listed.size <= 5 and Set.of(listed.map(one => one.line)).size == listed.size
    for at in 1..listed.size { expect listed[at].surprise <= listed[at - 1].surprise + 1e-6 }
    for one in group.entries.flat_map(entry => judge(scale, entry)) {
      if one.miss.abs().exp() > 1.010001 and not listed.has(one) {
        expect listed.size == 5 and one.surprise <= listed[4].surprise + 1e-6
      }
    }
  }
}

// Each machine shares one test with the next, and the last with the first.
test "a score can be checked by a long way round" {
  rows = List.filled_by(200, at => "M{at},1970,B{at},1\nM{at},1970,B{(at + 1) % 200},1\n")
  found = worst_of(rows.join("").replace("M0,1970,B0,1", "M0,1970,B0,3"))
  expect found.size == 5 and found.all(one => one.miss.abs().is_near(F64(3).ln(), 1e-6))
}

test "a slipped decimal point comes first, at its true size" {
  wrong = each(0..12)
  rows = List.filled_by(12, at => {
    (machine, benchmark) = (at / 3 + 1, at % 3 + 1)
    "M{machine},1970,B{benchmark},{machine * benchmark}{if at == wrong { "e-1" } else { "" }}\n"
  })

  found = worst_of(rows.join(""))
  expect found.size == 5 and found[0].line == wrong + 2
  expect found[0].describe() == "10× slower than the other scores predict"
}

test "scores that agree aren't listed" {
  expect worst_of("A,1970,X,1\nB,1971,X,2\nA,1970,Y,1000\nB,1971,Y,2001").is_empty()
}

// A's first score changes nothing but how the logarithms round.
test "a score is listed only if it's more than 1% off" {
  (score, is_listed) = each((100_999, false), (101_000, false), (101_001, true))
  first = each(1..=40)
  repeated = worst_of("A,1970,X,{first}\nB,1971,X,100000\nB,1971,X,{score}")
  expect repeated.size == if is_listed { 2 } else { 0 }
  looped = worst_of("A,1970,X,{first}\nB,1971,X,100000\nA,1970,Y,{first}\nB,1971,Y,{score}")
  expect looped.size == if is_listed { 4 } else { 0 }
}

test "two runs of one test that differ are both listed" {
  expect worst_of("A,1970,X,1\nB,1971,X,2\nB,1971,X,8").map(found => found.describe())
    == ["4× slower than the other scores predict", "4× faster than the other scores predict"]
}

test "a wrong row that's been copied doesn't vouch for itself" {
  rows = "A,1970,X,1\nA,1970,Y,1\nA,1970,Z,1\nB,1971,X,2\nB,1971,Y,2\n" + "B,1971,Z,20\n".repeat(2)
  expect worst_of(rows).filter(found => found.line >= 7).map(found => found.describe())
    == ["10× faster than the other scores predict"]
}

test "pasting a whole file again changes no disagreement" (all: Samples) {
  repeated = groups.split(collect(List.filled(each(2, 3), copy all).flat_map(rows => rows)))
  for at, group in groups.split(collect(all)) {
    (once, again) = (judge_all(group), judge_all(repeated[at]))
    expect again.map(found => found.line) == once.map(found => found.line)
    for number, found in once {
      expect again[number].miss.is_near(found.miss, 1e-9)
      expect again[number].surprise.is_near(found.surprise, 1e-8)
    }
  }
}

fn judge_all(group: Collection) -> List<Disagreement> {
  scale = Scale(group, 0)
  group.entries.flat_map(entry => judge(scale, entry))
}

// The other scores agree and make one cross-check, and predict B on Z with a variance of 2.
test "a wild score doesn't widen the standard error that it's measured in" {
  found = worst_of("A,1970,X,1\nA,1970,Y,1\nA,1970,Z,1\nB,1971,X,2\nB,1971,Y,2\nB,1971,Z,2e6")
  standard_error = F64(1.25).ln() * (F64(4) / 5.0).sqrt() * F64(3).sqrt()
  expect found[0].surprise.is_near(F64(1e6).ln() / standard_error, 1e-6)
}

// Without the copies, one run is left, so the scatter is the assumed 25%.
test "a million copies of a wild run leave no trace in the fit that judges them" {
  var group = read_csv(header + "A,1970,X,1e-300\nB,1971,X,1e-300\nB,1971,X,7e300")
  wild = group.entries[1].runs[1]
  group.entries[1].runs.grow_by(999_999, wild)
  errors = wild.log / (F64(1.25).ln() * F64(2).sqrt())
  found = worst(Scale(group, 0))
  expect found.size == 2 and found.all(one => one.surprise.is_near(errors, 1e-4))
}
