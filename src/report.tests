import ./collection { Collection }
import ./samples {
  Entrant, FirstYear, Marks, Samples, csv_of, header, marked_csv, rows_of, survey_of,
}
import ./survey { NoMachineFrom }

// Each of Cal's runs is ln 4 off the other, and a standard error is ln 1.25 × the root of 2.
// Each is ln 2 off their mean, which makes the scatter 0.412, and a whisker a factor of 5.05.
test "the report marks a doubtful record, and has every disagreement and unlinked group" {
  rows = """
    Ada,1970,Mix,1
    Bea,1975,Mix,10
    Cal,1980,Mix,10
    Cal,1980,Mix,40
    Dot,1960,Payroll,1
    Eve,1961,Payroll,3
    Fay,1990,Sieve,1
    """
  expect write(survey_of(header + rows, "Bea")) == """
    Speeds, where Bea is 1:
    Year  Machine  Speed  95% range
    1970  Ada        0.1  0.0198 to 0.505
    1975  Bea          1
    1980  Cal          2  0.396 to 10.1

    Conversion factors, as the score for a speed of 1:
    Benchmark  Score  Better
    Mix           10  higher

    Record holders:
    1970  Ada  0.1
    1975  Bea    1
    1980  Cal    2  too close to call against Bea
    The record doubled every 28 months (95% range 5.6 or more).

    Scores that disagree most:
    line 4: Cal on Mix is 4× slower than the other scores predict (4.4 standard errors)
    line 5: Cal on Mix is 4× faster than the other scores predict (4.4 standard errors)

    Not linked to the reference. Speeds, where Dot is 1:
    Year  Machine  Speed  95% range
    1960  Dot          1
    1961  Eve          3  1.25 to 7.21

    Not linked to the reference. Speeds, where Fay is 1:
    Year  Machine  Speed  95% range
    1990  Fay          1

    """
}

test "the report doesn't say that every score agrees when an unlinked one is 100 times off" {
  agreeing = "A,1970,X,1\nA,1970,Y,1\nB,1971,X,2\nB,1971,Y,2\n"
  unlinked = "P,1980,U,1\nP,1980,V,1\nQ,1981,U,1\nQ,1981,V,100\n"
  written = write(survey_of(header + agreeing + unlinked, "A"))
  expect written.contains("\nNone in the reference's group: every score that can be checked is")
}

// Tries every earlier machine, with a new fit in which that one is the reference.
fn expected_doubt(group: Collection, holder: Size) -> Text {
  var shares = List<(F64, Int, Text)>()
  for number, machine in group.machines {
    if machine.year >= group.machines[holder].year { continue }
    scale = Scale(group, number)
    shares.push((scale.speed(holder) / scale.margin(holder), machine.year, machine.name))
  }

  smallest = shares.min_by(one => one.0)?.0 else return ""
  if smallest > 1.0 { return "" }
  tied = shares.filter(one => one.0.is_near(smallest, 1e-9)).map(one => (one.1, one.2))
  "too close to call against {tied.sorted()[0].1}"
}

test "the report names the earlier machine whose lead is the least share of its range" (
  all: Samples,
  entrants: List<Entrant>,
  reference: u8,
) {
  whole = each(samples.collect(all), samples.along_a_chain(entrants))
  survey = Survey.of(whole, whole.machines[Int(reference) % whole.machines.size].name)
  lines = records(survey).lines()
  for at, record in survey.records {
    expect lines[at + 1].words().list()[3..].join(" ")
      == expected_doubt(survey.main.group, record.holder)
  }
}

fn written_from(year: Int, rows: Str, reference: Text? = none) -> Text {
  write(survey_of(header + rows, reference, from: year))
}

const early_lead = "Ada,1970,Mix,100\nBea,1975,Mix,2\nCal,1976,Mix,30\n"

test "a machine that isn't shown still blocks a record, and puts one in doubt" {
  written = written_from(1975, early_lead + "Dot,1980,Mix,200\nEve,1982,Mix,800\n")
  expect written.split_text("\n\n").get(3) == """
    Record holders:
    1980  Dot  2  too close to call against Ada
    1982  Eve  8
    The record doubled every 12 months (from only two steps, so with no range).
    """
}

test "the report says so if no record was set in the years shown" {
  expect written_from(1971, early_lead).split_text("\n\n").get(3) == """
    Record holders:
    None: no machine that's shown beats every machine from an earlier year.
    A doubling time needs records from two different years.
    """
}

// The words of each line that begins with a year.
fn dated_rows(section: Str) -> List<List<Str>> {
  section.lines().filter(line => line.starts_with("19")).map(line => line.words().list())
}

test "from a year on, the scale and its records have just their rows of those years, unchanged" (
  all: Samples,
  entrants: List<Entrant>,
  year: FirstYear,
) {
  whole = Survey.of(each(samples.collect(all), samples.along_a_chain(entrants)), none)
  is_late = (whole.main.group.machines.last()?.year else 0) >= year
  var later = copy whole
  if not is_late {
    expect later.show_from(year) fails NoMachineFrom { .. }
    return
  }

  later.show_from(year)
  for (before, after) in [
    (speeds(whole, whole.main), speeds(later, later.main)),
    (records(whole), records(later)),
  ] {
    expect dated_rows(after) == dated_rows(before).filter(row => row[0] >= "{year}")
  }
}

test "a year before every machine adds only the count" (all: Samples) {
  rows = rows_of(all)
  count = Set.of(all.map(one => one.machine)).size
  expect written_from(1, rows)
    == "Machines from 1 on: {count} of {count}.\n\n" + write(survey_of(csv_of(all)))
}

fn sections(written: Str, heading: Str) -> List<Text> {
  written.trim_end().split_text("\n\n").filter(one => one.starts_with(heading)).map(one => "{one}")
}

// Early's group comes first in the file, but its first machine that's shown comes last.
test "unlinked groups go by the year and then the name of their first machine that's shown" {
  rows = """
    Ada,1980,Mix,1
    Early,1950,P,1
    Zed,1976,P,2
    Middle,1960,Q,1
    bea,1976,Q,2
    Late,1970,R,1
    Yan,1975,R,2
    Gone,1974,S,1
    """
  headings = written_from(1975, rows, "Ada").lines().filter(line => line.starts_with("Not linked"))
  expect headings.map(line => line.words().get(7) else "") == ["Yan", "bea", "Zed"]
}

test "an unlinked group has the figures that it would with its first machine shown as reference" (
  all: Samples,
  year: FirstYear,
) {
  rows = "Base,1999,Own,1\n" + rows_of(all)
  var expected = List<Text>(), done = Set<Text>()
  for one in all.filter(one => one.year() >= year).sorted_by(one => one.machine) {
    if done.has("M{one.machine}") { continue }
    done.extend(samples.chained_to(one.machine, all))
    expected.append(sections(written_from(year, rows, "M{one.machine}"), "Speeds"))
  }

  expect sections(written_from(year, rows, "Base"), "Not linked")
    == expected.map(section => "Not linked to the reference. {section}")
}

test "the conversion factors, and the scores that disagree or are set aside, are of all years" (
  all: Marks,
  year: FirstYear,
) {
  whole = survey_of(marked_csv(all), sifts: each(false, true))
  var later = copy whole
  later.show_from(year) catch NoMachineFrom(_) { return }
  for heading in ["Conversion factors", "Scores that disagree", "Scores set aside"] {
    expect sections(write(later), heading) == sections(write(whole), heading)
  }
}

test "a group that's left out still isn't said to agree" {
  unlinked = "P,1960,U,1\nP,1960,V,1\nQ,1961,U,1\nQ,1961,V,100\n"
  written = written_from(1970, early_lead + unlinked)
  expect written.contains("\nNone in the reference's group, ")
    and not written.contains("Not linked")
}
