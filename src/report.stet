// The survey as plain text. Unlike the chart, it has the conversion factors, which have units.
import unicode
import ./scale { Scale }
import ./survey { Survey }
import ./wording

pub fn write(survey: Survey) -> Text {
  var sections: List<Text> = [speeds(survey.main), conversions(survey.main)]
  for group in survey.unlinked {
    sections.push("Not linked to the reference. " + speeds(group))
  }

  sections.join("\n")
}

fn speeds(scale: Scale) -> Text {
  var rows: List<List<Text>> = [["Year", "Machine", "Speed", "95% range"]]
  for number, machine in scale.group.machines {
    speed = scale.speed(number)
    range = if number == scale.reference { "" } else { wording.range(speed, scale.margin(number)) }
    rows.push(["{machine.year}", machine.name, wording.number(speed), range])
  }

  "Speeds, where {scale.reference_name()} is 1:\n"
    + unicode.format_table(rows, [:right, :left, :right, :left])
}

fn conversions(scale: Scale) -> Text {
  var rows: List<List<Text>> = [["Benchmark", "Score", "Better"]]
  for number, benchmark in scale.group.benchmarks {
    score = wording.number(scale.conversion(number), digits: 4)
    rows.push([benchmark.name, score, benchmark.better.name])
  }

  "Conversion factors, as the score for a speed of 1:\n"
    + unicode.format_table(rows, [:left, :right, :left])
}
