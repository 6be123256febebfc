import ./samples { Entrant, Samples, csv_of, header, survey_of }
import ./survey { Survey }

test "a narrow lead is in doubt, and an unlinked machine blocks no record" {
  text = "A,1970,X,10\nB,1971,X,11\nC,1972,X,11\nD,1973,X,99\nUnlinked,1960,Y,1000\n"
  expect survey_of(header + text).standings() == [:record, :doubtful_record, :also_ran, :record]
}

test "a later machine with the same scores as an earlier one never holds a record" (all: Samples) {
  original = all[0].machine
  clone = all
    .filter(one => one.machine == original)
    .map(one => "Clone,1999,B{one.benchmark},{one.points}\n")
  text = csv_of(all) + clone.join("")
  expect survey_of(text, "Clone").standings().last() == :also_ran
}

// With no cross-checks, the 95% range across one shared test is a factor of 1.25 ^ (2.776 × the
// root of 2), or 2.402. C's own whisker is 3.45 from A, 2.402 from B, and nothing from C.
test "a lead is judged by its own range, and not by either machine's whisker" {
  (score, standing) = each((240, Standing.doubtful_record), (241, Standing.record))
  text = "A,1970,X,1\nB,1971,X,50\nB,1971,Y,100\nC,1972,Y,{score}\n"
  expect survey_of(header + text, each("A", "B", "C")).standings() == [:record, :record, standing]
}

test "a record is solid just if its whisker stays above 1, measured from any earlier machine" (
  all: Samples,
  entrants: List<Entrant>,
) {
  whole = each(samples.collect(all), samples.along_a_chain(entrants))
  survey = Survey.of(whole, none)
  machines = survey.main.group.machines
  for holder in holders_of(survey.records) {
    is_sure = machines.filter(other => other.year < machines[holder].year).all(earlier => {
      from_earlier = Survey.of(whole, earlier.name).main
      from_earlier.speed(holder) - from_earlier.margin(holder) > 0.0
    })

    expect survey.standings()[holder] == if is_sure { :record } else { :doubtful_record }
  }
}

test "the choice of reference changes no record, and no doubt about one" (all: Samples) {
  whole = samples.collect(all)
  survey = Survey.of(whole, none)
  for machine in survey.main.group.machines {
    other = Survey.of(whole, machine.name)
    expect other.records == survey.records and other.standings() == survey.standings()
  }
}
