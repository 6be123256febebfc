// The sentences that both the chart and the report have.
import ./survey { Survey }

// The names of the records follow this.
pub const dependent_records = "Records that depend on this:"

// Says how many of the file's machines are shown, if there's a year to start from.
pub fn count_shown(survey: Survey) -> Text? {
  year = try survey.from
  machines = survey.main.group.machines + survey.unlinked.flat_map(scale => scale.group.machines)
  shown = machines.count(machine => survey.shows(machine))
  "Machines from {year} on: {shown.with_commas()} of {machines.size.with_commas()}."
}

// Says why there are no disagreements, since that can be good news or bad. Unlinked groups aren't
// searched, so it mustn't speak for them.
pub fn why_none_disagree(survey: Survey) -> Text {
  answer = if survey.unlinked.is_empty() { "None" } else { "None in the reference's group" }
  if survey.main.cross_checks == 0 {
    "{answer}, but no test checks another: no two chains of shared tests join the same machines."
  } else {
    "{answer}: every score that can be checked is within 1% of what the others predict."
  }
}
