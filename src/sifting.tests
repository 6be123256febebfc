import random
import ./chart
import ./report
import ./samples { aside_header, header, survey_of }
import ./survey { Survey }

fn sifted_lines(survey: Survey) -> List<Size> {
  (survey.aside?.scores else []).filter(one => one.reason == "sifted").map(one => one.line)
}

// A score is `digit` times 10 to the power of `slip`.
data Slip { machine: Int, benchmark: Int, digit: Int, slip: Int, is_aside: Bool }

fn Slip.row(self, factor: Int = 1, reason: Str = "old") -> Text {
  aside: Str = if @is_aside { reason } else { "" }
  samples.row_of(@machine, @benchmark, "{@digit * factor}e{@slip},{aside}")
}

// Most scores roughly agree. Some are wild, some are copies, and some are set aside by hand.
fn misprinted(seed: u16) -> List<Slip> {
  var rng = random.new(seed), rows = List<Slip>()
  for at in 0..4 + rng.below(30) {
    machine = rng.below(7)
    row = Slip {
      machine,
      benchmark: rng.below(4),
      digit: 10 * (machine + 1) + rng.below(4),
      slip: if rng.below(7) == 0 { rng.below(13) - 6 } else { 0 },
      is_aside: at > 0 and rng.below(10) == 0,
    }

    rows.push(row)
    if rng.below(6) == 0 { rows.push(Slip { ..row, is_aside: rng.below(4) == 0 }) }
  }

  rows
}

fn slips_csv(rows: [Slip]) -> Text { aside_header + rows.map(one => one.row()).join("") }

// Sifts as a person would: reads the report's list, marks the top score and its copies, and reruns.
fn sift_by_hand(rows: [Slip]) -> (Survey, Stop?) {
  var lines = rows.map(one => one.row())
  reference: Text = survey_of(slips_csv(rows)).main.reference_name()
  for count in 0..=20 {
    survey = survey_of(aside_header + lines.join(""), reference)
    listed = survey.disagreements
    if listed.is_empty() or listed[0].surprise <= 4.0 { return (survey, none) }
    if count == 20 { return (survey, :too_many) }
    if listed.size > 1 and listed[0].surprise.is_near(listed[1].surprise, 1e-6) {
      return (survey, :tie)
    }

    worst = rows[listed[0].line - 2]
    for at, one in rows {
      is_equal = one.digit * Int(10).pow(one.slip + 6) == worst.digit * Int(10).pow(worst.slip + 6)
      if is_equal and one == (Slip { ..worst, digit: one.digit, slip: one.slip }) {
        lines[at] = Slip { ..one, is_aside: true }.row(reason: "sifted")
      }
    }
  }

  panic("it stops after 20")
}

test "sifting gives just what marking the worst score by hand, over and over, would" (seed: u16) {
  rows = misprinted(seed)
  (survey, (by_hand, stop)) = (survey_of(slips_csv(rows), sifts: true), sift_by_hand(rows))
  expect survey.main == by_hand.main and survey.unlinked == by_hand.unlinked
  expect survey.aside?.scores == (by_hand.aside?.scores else [])
  expect survey.aside?.dependent_records == (by_hand.aside?.dependent_records else [])
  expect survey.aside is some(aside) and aside.stop == stop
}

test "sifting keeps the reference, every machine on the scale, and the unlinked groups" (
  seed: u16,
) {
  text = slips_csv(misprinted(seed))
  (before, after) = (survey_of(text), survey_of(text, sifts: true))
  expect after.main.reference_name() == before.main.reference_name()
  expect after.main.group.machines == before.main.group.machines
  expect after.unlinked == before.unlinked
}

test "sifting picks the same scores whatever the units or the order of rows" (
  seed: u16,
  factors: [u16; 4],
) {
  rows = misprinted(seed)
  shuffled = samples.shuffled(rows, seed)
  rescaled = shuffled.map(one => one.row(factor: Int(factors[one.benchmark]) + 1))
  (survey, other) = (
    survey_of(slips_csv(rows), sifts: true),
    survey_of(aside_header + rescaled.join(""), sifts: true),
  )
  expect sifted_lines(other).map(line => shuffled[line - 2].row()).sorted()
    == sifted_lines(survey).map(line => rows[line - 2].row()).sorted()
  expect chart.draw(other, "Title") == chart.draw(survey, "Title")
}

// Machines on four tests, whose scores agree. The first few have a wild score, which is copied.
fn with_wild_scores(sizes: [Int]) -> Text {
  var text = copy header
  for machine in 0..100 {
    for benchmark in 0..3 { text.add("M{machine},1970,B{benchmark},1\n") }
    size = sizes.get(machine) else 1
    text.add("M{machine},1970,B3,{size}\n".repeat(2))
  }

  text
}

test "sifting stops after 20 scores, not counting copies, and says so only if there's another" {
  (count, closing) = each(
    (19, "(sifted)\n"),
    (20, "(sifted)\n"),
    (21, "(sifted)\nSifting stopped after 20 scores.\n"),
  )
  survey = survey_of(with_wild_scores(List.filled_by(count, at => 1 << (50 - 2 * at))), sifts: true)
  expect sifted_lines(survey)
    == List.filled_by(min(count, 20), at => 5 * at + 5).flat_map(line => [line, line + 1])
  expect report.write(survey).cut_text("Records that depend").0.ends_with(closing)
}

test "the limit is named even if there's a tie as well" {
  sizes = List.filled_by(20, at => 1 << (50 - 2 * at))
  expect survey_of(with_wild_scores(sizes + [99, 99]), sifts: true).aside?.stop == Stop.too_many
  expect survey_of(with_wild_scores(sizes[1..] + [99, 99]), sifts: true).aside?.stop == Stop.tie
}

fn step_for(surprises: [F64]) -> Step {
  found = List.filled_by(surprises.size, at => {
    Disagreement { machine: at, benchmark: 0, line: at + 2, miss: 1.0, surprise: surprises[at] }
  })

  next_step(found, 0)
}

test "a score has to be beyond 4 standard errors, and clear of the runner-up by a millionth" {
  expect step_for([]) == :finish(none) and step_for([4.0, 4.0]) == :finish(none)
  expect step_for([4.000001]) is :remove(_, none)
  expect step_for([4.0000004, 1.0, 3.9999999]) == :finish(:tie)
  expect step_for([9.0, 9.0000009]) == :finish(:tie)
  expect step_for([9.0, 9.0000011]) is :remove(worst, _) and worst.surprise > 9.0
}

test "a score within 1% isn't sifted, however closely the others agree" {
  (points, lines) = each((1009, List<Size>()), (1011, [2]))
  rows = List.filled_by(
    60_000,
    at => "M{at / 10},1970,B{at % 10},{if at == 0 { points } else { 1000 }}\n",
  )
  expect sifted_lines(survey_of(header + rows.join(""), sifts: true)) == lines
}

test "sifting leaves alone a score that nothing checks, and an unlinked group" {
  linked = "A,1970,X,1\nB,1971,X,1e9\n"
  unlinked = "P,1980,U,1\nP,1980,U,2\nP,1980,U,1e9\n"
  survey = survey_of(header + linked + unlinked, sifts: true)
  expect sifted_lines(survey).is_empty() and survey.aside is some(aside) and aside.stop is none
}

// Q's two scores check nothing but each other, or else its two runs do.
test "rounding doesn't break a tie, however wild the scores" {
  agreeing =
    List.filled_by(900, at => "M{at / 3},1970,B{at % 3},{(at / 3 % 17 + 1) * (at % 3 + 3)}\n")
  wild = "Q,1980,B0,{each(1..=4)}e-300\nQ,1980,B{each(0, 1)},7e{each(0, 300)}\n"
  survey = survey_of(header + agreeing.join("") + wild, sifts: true)
  expect sifted_lines(survey).is_empty() and survey.aside?.stop == Stop.tie
}
