import ./collection { Collection }
import ./groups
import ./samples { Sample, Samples, collect, header }

fn worst_of(rows: Str) -> List<Disagreement> { worst(Scale(Collection.read(header + rows), 0)) }

// Fits the other samples from scratch. Returns none if they don't join this machine and benchmark.
fn predict(left_out: Sample, others: [Sample]) -> F64? {
  if others.is_empty() { return none }
  for group in groups.split(collect(others)) {
    machine = group.find_machine("M{left_out.machine}") else continue
    benchmark = try group.benchmarks.find_where(one => one.name == "B{left_out.benchmark}")
    return Scale(group, machine).conversion(benchmark)
  }

  none
}

test "a miss is measured from a fit that leaves the score out" (all: Samples) {
  for group in groups.split(collect(all)) {
    scale = Scale(group, 0)
    for entry in group.entries {
      judged = judge(scale, entry)
      for run in entry.runs {
        at = run.line - 2
        found = judged.first_where(one => one.line == run.line)
        match predict(all[at], all[..at] + all[at + 1..]) {
          none => expect found is none
          some(log) =>
            expect found is some(one) and one.miss.is_near(F64(all[at].points).ln() - log, 1e-9)
        }
      }
    }
  }
}

test "a slipped decimal point comes first, at its true size" {
  wrong = each(0..12)
  rows = List.filled_by(12, at => {
    (machine, benchmark) = (at / 3 + 1, at % 3 + 1)
    "M{machine},1970,B{benchmark},{machine * benchmark}{if at == wrong { "e-1" } else { "" }}\n"
  })

  found = worst_of(rows.join(""))
  expect found.size == 5 and found[0].line == wrong + 2
  expect found[0].describe() == "10× slower than the other scores predict"
}

test "scores that agree aren't listed" {
  expect worst_of("A,1970,X,1\nB,1971,X,2\nA,1970,Y,1000\nB,1971,Y,2001").is_empty()
}

test "two runs of one test that differ are both listed" {
  expect worst_of("A,1970,X,1\nB,1971,X,2\nB,1971,X,8").map(found => found.describe())
    == ["4× slower than the other scores predict", "4× faster than the other scores predict"]
}
