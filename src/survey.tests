import ./samples { Entrant, Sample, Samples, header, read_csv }

const rows = """
  Lone,1960,V,1
  Lone,1960,W,1
  Lone,1960,X,1
  A,1970,Y,1
  B,1971,Y,2
  B,1971,Z,2
  C,1972,Y,3
  C,1972,Z,3
  """

test "the reference is the earliest of the most tested machines in the largest group" {
  expect Survey.of(read_csv(header + rows), none).main.reference_name() == "B"
  expect Survey.of(read_csv(header + "B,1971,X,1\nA,1970,Y,1"), none).main.reference_name() == "A"
}

test "a group's size counts machines, and a repeated run isn't another benchmark" {
  few_with_many_scores = "P,1960,U,1\nP,1960,V,1\nP,1960,W,1\nQ,1961,U,1\nQ,1961,V,1\nQ,1961,W,1\n"
  text = few_with_many_scores + "A,1970,X,1\n".repeat(3) + "B,1971,X,1\nB,1971,Y,1\nC,1972,Y,1\n"
  expect Survey.of(read_csv(header + text), none).main.reference_name() == "B"
}

test "leaving out the unlinked machines changes no bit of the survey" (all: Samples) {
  linked = samples.chained_to(all[0].machine, all)

  // A blank line stands for each row that's left out, so that the others keep their numbers.
  kept = all.map(one => if linked.has("M{one.machine}") { one.row() } else { "\n" })
  alone = Survey.of(read_csv(header + kept.join("")), "M{all[0].machine}")
  survey = Survey.of(samples.collect(all), "M{all[0].machine}")
  expect alone.unlinked.is_empty() and alone.main.group == survey.main.group
  for machine in 0..linked.size {
    expect alone.main.speed(machine) == survey.main.speed(machine)
    expect alone.main.margin(machine) == survey.main.margin(machine)
  }

  expect alone.standings == survey.standings and alone.growth == survey.growth
  expect alone.rivals == survey.rivals and alone.disagreements == survey.disagreements
}

test "a reference that's named decides which machines are on the scale" {
  survey = Survey.of(read_csv(header + rows), "lone")
  expect survey.main.reference_name() == "Lone" and survey.main.group.machines.size == 1
  expect survey.unlinked.map(scale => scale.group.machines.size) == [3]
  expect Survey.of(read_csv(header + rows), "D") fails NoSuchMachine { name: "D" }
}

test "a narrow lead is in doubt, and an unlinked machine blocks no record" {
  text = "A,1970,X,10\nB,1971,X,11\nC,1972,X,11\nD,1973,X,99\nUnlinked,1960,Y,1000\n"
  expect Survey.of(read_csv(header + text), none).standings
    == [:record, :doubtful_record, :also_ran, :record]
}

test "a later machine with the same scores as an earlier one never holds a record" (all: Samples) {
  original = all[0].machine
  clone = all
    .filter(one => one.machine == original)
    .map(one => "Clone,1999,B{one.benchmark},{one.points}\n")
  text = header + all.map(one => one.row()).join("") + clone.join("")
  expect Survey.of(read_csv(text), "Clone").standings.last() == :also_ran
}

// With no cross-checks, the 95% range across one shared test is a factor of 1.25 ^ (2.776 × the
// root of 2), or 2.402. C's own whisker is 3.45 from A, 2.402 from B, and nothing from C.
test "a lead is judged by its own range, and not by either machine's whisker" {
  (score, standing) = each((240, Standing.doubtful_record), (241, Standing.record))
  text = "A,1970,X,1\nB,1971,X,50\nB,1971,Y,100\nC,1972,Y,{score}\n"
  expect Survey.of(read_csv(header + text), each("A", "B", "C")).standings
    == [:record, :record, standing]
}

test "a record is solid just if its whisker stays above 1, measured from any earlier machine" (
  all: Samples,
  entrants: List<Entrant>,
) {
  whole = each(samples.collect(all), samples.along_a_chain(entrants))
  survey = Survey.of(whole, none)
  machines = survey.main.group.machines
  for holder in survey.holders {
    is_sure = machines.filter(other => other.year < machines[holder].year).all(earlier => {
      from_earlier = Survey.of(whole, earlier.name).main
      from_earlier.speed(holder) - from_earlier.margin(holder) > 0.0
    })

    expect survey.standings[holder] == if is_sure { :record } else { :doubtful_record }
  }
}

test "the choice of reference changes no record, and no doubt about one" (all: Samples) {
  whole = samples.collect(all)
  survey = Survey.of(whole, none)
  for machine in survey.main.group.machines {
    other = Survey.of(whole, machine.name)
    expect other.holders == survey.holders and other.standings == survey.standings
    expect other.rivals == survey.rivals
  }
}

test "a machine with no score is unlinked, and is never the reference" {
  all = [
    Sample { machine: 0, benchmark: 0, points: 1 },
    Sample { machine: 2, benchmark: 0, points: 1 },
  ]
  whole = samples.without_scores(all, [0])
  survey = Survey.of(whole, none)
  expect survey.main.reference_name() == "M2"
  expect survey.unlinked.map(scale => (scale.reference_name(), scale.speed(0))) == [("M0", 0.0)]
  expect Survey.of(whole, "m0") fails NoScoreInUse { name: "M0" }
}
