// The panels below the main one.
import markup
import ./aside { SetAside }
import ./axes { Axes, left, margin, right }
import ./fitting { Name }
import ./scale { Scale }
import ./sentences
import ./survey { Survey }
import ./svg { Caption, Spot }

const row_height = 20.0
const most_shown_aside = 10
const name_room = 200.0  // For a name that shares its line with others.

// Shapes, and how far down the page they've reached.
pub data Page { shapes: List<Html>, y: F64 }

// Each group has a band, with a row for each machine that's shown. Years line up with the main
// panel's.
pub fn Page.add_unlinked(edit self, survey: Survey, frame: Axes) {
  if not survey.unlinked.any(scale => survey.shows_any_of(scale)) { return }

  @add_heading(
    "Not on the scale",
    "No chain of shared tests joins these machines to the reference. Speeds compare only within a band.",
  )
  for scale in survey.unlinked {
    if survey.shows_any_of(scale) { @add_band(survey, scale, frame) }
  }
}

pub fn Page.add_disagreements(edit self, survey: Survey) {
  heading = "Scores that disagree most"
  worst = survey.disagreements.first() else {
    @add_heading(heading, sentences.why_none_disagree(survey))
    return
  }

  @add_heading(
    "† {heading}",
    "They stay in the fit. Chance alone puts about one score in 20 beyond 2 standard errors.",
  )
  group = survey.main.group
  per_error = 220.0 / max(worst.surprise, 4.0)
  for found in survey.disagreements {
    at = Spot { x: left, y: @y + 8.0 }
    machine = Name.fit(group.machines[found.machine].name, name_room)
    room = 380.0 - fitting.text_width("{machine.shown} on ")
    benchmark = Name.fit(group.benchmarks[found.benchmark].name, room)
    @shapes.push(svg.caption("words", at, machine.on(benchmark).caption()))
    @shapes.push(svg.text("words", at.moved(392.0, 0.0), fitting.shorten(found.describe(), 310.0)))

    (bar, length) = (at.moved(710.0, 0.0), per_error * found.surprise)
    class = if found.surprise >= 3.0 { "bar suspect" } else { "bar" }
    @shapes.push(svg.rectangle(class, bar.moved(0.0, -6.0), length, 12.0))
    errors = "{found.surprise.to_fixed(1)} standard errors"
    @shapes.push(svg.text("quiet", bar.moved(length + 8.0, 0.0), errors))
    @y += row_height
  }
}

pub fn Page.add_set_aside(edit self, aside: SetAside) {
  if aside.scores.is_empty() {
    @add_heading("Scores set aside", "None.")
  } else {
    @add_heading(
      "‡ Scores set aside",
      "They have no say in the fit. Each one's reason is in parentheses.",
    )
  }

  in_order = aside.scores.sorted_by(unused => unused.order())
  for unused in in_order.first_items(most_shown_aside) {
    score = Name.fit(unused.machine.name, name_room).on(Name.fit(unused.benchmark, name_room))
    room = right - left - fitting.text_width("{score.shown} {unused.verdict()} ()")
    reason = fitting.shorten(unused.reason, room)
    @add_line("words", score.caption(after: " {unused.verdict()} ({reason})"))
  }

  if in_order.size > most_shown_aside {
    @add_line("quiet", Caption {
      words: "And {(in_order.size - most_shown_aside).with_commas()} more.",
    })
  }

  if aside.stop is some(stop) { @add_line("words", Caption { words: stop.sentence }) }
  if not aside.dependent_records.is_empty() {
    names = aside.dependent_records.map(machine => machine.name)
    for line in fitting.wrap_list(sentences.dependent_records, names, right - left) {
      @add_line("words", line)
    }
  }
}

fn Page.add_band(edit self, survey: Survey, scale: Scale, frame: Axes) {
  shown = survey.shown_on(scale)
  height = row_height * F64(shown.size + 1) + 8.0
  @shapes.push(svg.rectangle("band", Spot { x: left, y: @y }, right - left, height))
  @shapes.push(svg.caption("quiet", Spot { x: left + 8.0, y: @y + 14.0 }, tests_of(scale)))

  for row, number in shown {
    machine = scale.group.machines[number]
    dot = Spot { x: frame.x(F64(machine.year)), y: @y + 14.0 + row_height * F64(row + 1) }
    speed = if shown.size > 1 { ": {scale.describe(number)}" } else { "" }
    dagger = if survey.has_score_aside(machine) { " ‡" } else { "" }
    words = "{Name.fit(machine.name, 240.0).shown}{dagger} ({machine.year}){speed}"
    fits_on_right = dot.x + 20.0 + fitting.text_width(words) <= right
    label = if fits_on_right {
      svg.text("words", dot.moved(10.0, 0.0), words)
    } else {
      svg.text("words", dot.moved(-10.0, 0.0), words, :end)
    }

    // The dot and its label share this tip, whether or not the name was shortened.
    tip = "{machine.name} ({machine.year}){speed}"
    @shapes.push(svg.with_tip("unlinked", tip, [svg.circle("dot", dot, 4.0), label]))
  }

  @y += height + 6.0
}

fn tests_of(scale: Scale) -> Caption {
  if not scale.group.has_scores() { return Caption { words: "No score in use" } }
  benchmarks = scale.group.benchmarks.map(benchmark => benchmark.name)
  room = right - left - 16.0 - fitting.text_width("Tested on ")
  Name.fit_list(benchmarks, room, name_room).caption("Tested on ")
}

fn Page.add_heading(edit self, heading: Str, explanation: Str) {
  @shapes.push(svg.text("heading", Spot { x: margin, y: @y + 24.0 }, heading))
  @shapes.push(svg.text("quiet", Spot { x: margin, y: @y + 45.0 }, explanation))
  @y += 62.0
}

fn Page.add_line(edit self, class: Str, line: Caption) {
  @shapes.push(svg.caption(class, Spot { x: left, y: @y + 8.0 }, line))
  @y += row_height
}
