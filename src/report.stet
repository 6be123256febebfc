// The survey as plain text. Unlike the chart, it has the conversion factors, which have units.
import unicode
import ./aside { SetAside }
import ./growth
import ./scale { Scale }
import ./sentences
import ./survey { Survey }
import ./wording

pub fn write(survey: Survey) -> Text {
  var sections: List<Text> = [
    speeds(survey, survey.main),
    conversions(survey.main),
    records(survey),
    disagreements(survey),
  ]
  if sentences.count_shown(survey) is some(count) { sections.insert(0, "{count}\n") }
  for scale in survey.unlinked {
    if not survey.shows_any_of(scale) { continue }
    sections.push("Not linked to the reference. " + speeds(survey, scale))
  }

  if survey.aside is some(aside) { sections.push(set_aside(aside)) }
  sections.join("\n")
}

fn speeds(survey: Survey, scale: Scale) -> Text {
  var rows: List<List<Text>> = [["Year", "Machine", "Speed", "95% range"]]
  for number in survey.shown_on(scale) {
    machine = scale.group.machines[number]
    speed = scale.speed(number)
    range = if number == scale.reference { "" } else { wording.range(speed, scale.margin(number)) }
    rows.push(["{machine.year}", machine.name, wording.number(speed), range])
  }

  "Speeds, where {scale.reference_name()} is 1:\n"
    + unicode.format_table(rows, [:right, :left, :right, :left])
}

fn conversions(scale: Scale) -> Text {
  var rows: List<List<Text>> = [["Benchmark", "Score", "Better"]]
  for number, benchmark in scale.group.benchmarks {
    score = wording.number(scale.conversion(number), digits: 4)
    rows.push([benchmark.name, score, benchmark.better.name])
  }

  "Conversion factors, as the score for a speed of 1:\n"
    + unicode.format_table(rows, [:left, :right, :left])
}

fn records(survey: Survey) -> Text {
  var rows = List<List<Text>>()
  for record in survey.shown_records() {
    machine = survey.holder_of(record)
    speed = wording.number(survey.main.speed(record.holder))
    doubt = match record.rival {
      some(rival) => "too close to call against {survey.main.group.machines[rival].name}"
      none => ""
    }

    rows.push(["{machine.year}", machine.name, speed, doubt])
  }

  body: Text = if rows.is_empty() {
    "None: no machine that's shown beats every machine from an earlier year.\n"
  } else {
    unicode.format_table(rows, [:right, :left, :right, :left])
  }

  "Record holders:\n{body}{growth.describe(survey.growth)}.\n"
}

fn disagreements(survey: Survey) -> Text {
  group = survey.main.group
  lines = survey.disagreements.map(found => {
    (machine, benchmark) = (group.machines[found.machine], group.benchmarks[found.benchmark])
    "line {found.line}: {machine.name} on {benchmark.name} is {found.describe()} "
      + "({found.surprise.to_fixed(1)} standard errors)"
  })

  body = if lines.is_empty() { sentences.why_none_disagree(survey) } else { lines.join("\n") }
  "Scores that disagree most:\n{body}\n"
}

fn set_aside(aside: SetAside) -> Text {
  var lines = aside.scores.map(unused => {
    "line {unused.line}: {unused.machine.name} on {unused.benchmark} {unused.verdict()} "
      + "({unused.reason})"
  })

  if lines.is_empty() { lines.push("None.") }
  if aside.stop is some(stop) { lines.push(stop.sentence) }
  if not aside.dependent_records.is_empty() {
    names = aside.dependent_records.map(machine => machine.name)
    lines.push("{sentences.dependent_records} {names.join(", ")}.")
  }

  "Scores set aside:\n{lines.join("\n")}\n"
}
