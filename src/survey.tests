import ./samples { Samples, csv_of, header, survey_of }

test "leaving out the unlinked machines changes no bit of the survey" (all: Samples) {
  linked = samples.chained_to(all[0].machine, all)

  // A blank line stands for each row that's left out, so that the others keep their numbers.
  kept = all.map(one => if linked.has("M{one.machine}") { one.row() } else { "\n" })
  alone = survey_of(header + kept.join(""), "M{all[0].machine}")
  survey = survey_of(csv_of(all), "M{all[0].machine}")
  expect alone.unlinked.is_empty() and alone.main.group == survey.main.group
  for machine in 0..linked.size {
    expect alone.main.speed(machine) == survey.main.speed(machine)
    expect alone.main.margin(machine) == survey.main.margin(machine)
  }

  expect alone.standings() == survey.standings() and alone.growth == survey.growth
  expect alone.records == survey.records and alone.disagreements == survey.disagreements
}
