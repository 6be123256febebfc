import ./report
import ./samples { Marks, aside_header, chained_to, marked_csv, survey_of }
import ./survey { Survey }

fn unused_in(survey: Survey) -> List<Unused> { survey.aside?.scores else [] }

test "a score that's set aside changes no bit of the figures, nor the default reference" (
  all: Marks,
) {
  // A blank line stands for each row that's left out, so that the others keep their numbers.
  kept = all.map(one => if one.aside is none { one.row() } else { "\n" })
  without = survey_of(aside_header + kept.join(""))
  survey = survey_of(marked_csv(all))
  expect survey.main == without.main
  expect survey.unlinked.filter(scale => scale.group.has_scores()) == without.unlinked
  expect survey.standings() == without.standings() and survey.records == without.records
  expect survey.growth == without.growth and survey.disagreements == without.disagreements
}

test "every row is either in a fit or listed in the report, and every machine is shown" (
  all: Marks,
) {
  survey = survey_of(marked_csv(all))
  groups = ([survey.main] + survey.unlinked).map(scale => scale.group)
  fitted =
    groups.flat_map(group => group.entries).flat_map(entry => entry.runs).map(run => run.line)
  written = report.write(survey)
  listed = (written.cut_text("\nScores set aside:\n").1 else "").lines()
  for at, one in all {
    start = "line {at + 2}: M{one.sample.machine} on B{one.sample.benchmark} "
    ends = listed.filter(line => line.starts_with(start)).map(line => line.cut_last(' ').1 else "")
    expect fitted.has(at + 2) == (one.aside is none)
    expect ends.join("") == (one.aside.map(reason => "({reason.name})") else "")
    expect groups.count(group => group.find_machine("M{one.sample.machine}") is not none) == 1
  }

  expect unused_in(survey).map(unused => unused.line).is_sorted()
  expect written.contains("set aside") == all.any(one => one.aside is not none)
}

test "a score is compared with its machine's speed times its benchmark's factor" (all: Marks) {
  survey = survey_of(marked_csv(all))
  in_use = all.filter(one => one.aside is none).map(one => one.sample)
  reference = survey.main.reference_name()[1..].to_int() else panic("that's a number")
  linked = chained_to(reference, in_use)
  benchmarks = in_use.filter(one => linked.has("M{one.machine}")).map(one => one.benchmark)
  for unused in unused_in(survey) {
    sample = all[unused.line - 2].sample
    machine = linked.find("M{sample.machine}")
    benchmark = Set.of(benchmarks).keys().sorted().find(sample.benchmark)
    if machine is some(number) and benchmark is some(test_number) {
      predicted = survey.main.speed(number) + survey.main.conversion(test_number)
      expect unused.miss is some(miss) and miss.is_near(F64(sample.points).ln() - predicted, 1e-9)
    } else {
      expect unused.miss is none
    }
  }
}

test "a score that's set aside is told in words, on both sides of the 1% limit" {
  (points, verdict) = each(
    ("101", "is within 1% of what the scores in use predict"),
    ("101.001", "is 1.01× faster than the scores in use predict"),
    ("99.01", "is within 1% of what the scores in use predict"),
    ("99.009", "is 1.01× slower than the scores in use predict"),
    ("1e-300", "is 1e302× slower than the scores in use predict"),
  )
  rows = "A,1970,X,{each(1..=20)},\nB,1971,X,100,\nB,1971,X,{points},odd\n"
  expect unused_in(survey_of(aside_header + rows))[0].verdict() == verdict
}

test "the `better` of a row that's set aside still counts" {
  survey = survey_of("""
    machine,year,benchmark,score,better,aside
    A,1970,Sieve,60,,
    B,1971,Sieve,15,,
    B,1971,Sieve,30,lower,cold
    """)
  expect survey.main.speed(1).exp().is_near(4.0, 1e-9)
  expect unused_in(survey)[0].verdict() == "is 2× slower than the scores in use predict"
}

fn holders(survey: Survey) -> List<Text> {
  survey.records.map(record => survey.holder_of(record).name)
}

// The samples' names are in order of year.
test "the last line names the records that differ with every row in use" (all: Marks) {
  in_use = all.filter(one => one.aside is none)
  reference: Text? = each(none, some("M{in_use[0].sample.machine}"))
  survey = survey_of(marked_csv(all), reference)
  with_all = Survey.of(samples.collect(all.map(one => one.sample)), survey.main.reference_name())
  (now, otherwise) = (holders(survey), holders(with_all))
  differing = (now + otherwise).filter(name => not (now.has(name) and otherwise.has(name))).sorted()
  written = report.write(survey)
  if differing.is_empty() {
    expect not written.contains("Records that depend")
  } else {
    expect written.ends_with(")\nRecords that depend on this: {differing.join(", ")}.\n")
  }
}
