// The whole picture. It shows no raw score and no conversion factor, since those have units.
import markup
import ./axes { Axes, margin, page_width }
import ./fitting { Name }
import ./growth
import ./panels { Page }
import ./plot
import ./sentences
import ./survey { Survey }
import ./svg { Spot }
import ./wording

const name_room = 400.0  // For a name in the heading.

pub fn draw(survey: Survey, title: Str) -> Text {
  frame = frame_of(survey)
  shapes = heading(survey, title) + plot.draw(survey, frame) + legend(axes.bottom + 46.0)
  var page = Page { shapes, y: axes.bottom + 66.0 }
  page.add_unlinked(survey, frame)
  page.add_disagreements(survey)
  if survey.aside is some(aside) { page.add_set_aside(aside) }
  svg.document(page_width, page.y + 20.0, title, page.shapes)
}

// The years take in the unlinked machines too, since their panel shares that axis.
fn frame_of(survey: Survey) -> Axes {
  scale = survey.main
  var first_year = Int.max_value(), last_year = Int.min_value()
  for machine in scale.group.machines + survey.unlinked.flat_map(other => other.group.machines) {
    if not survey.shows(machine) { continue }
    first_year = min(first_year, machine.year)
    last_year = max(last_year, machine.year)
  }

  // This takes in a speed of 1, even if the reference isn't shown.
  var slowest = 0.0, fastest = 0.0
  for machine in survey.shown_on(scale) {
    slowest = min(slowest, scale.speed(machine) - scale.margin(machine))
    fastest = max(fastest, scale.speed(machine) + scale.margin(machine))
  }

  Axes.around(first_year, last_year, slowest, fastest)
}

fn heading(survey: Survey, title: Str) -> List<Html> {
  group = survey.main.group
  reference = Name.fit(survey.main.reference_name(), name_room)
  var basis = ", on a logarithmic scale: "
    + "{group.machines.size.with_noun("machine", "machines")} joined by "
    + "{group.benchmarks.size.with_noun("benchmark", "benchmarks")}"
  if survey.aside is some(aside) {
    basis += ", with {aside.scores.size.with_noun("score", "scores")} set aside"
  }

  var lines: List<Html> = [
    svg.text(
      "title",
      Spot { x: margin, y: 42.0 },
      fitting.shorten(title, page_width - 2.0 * margin, :title),
    ),
    svg.text("subtitle", Spot { x: margin, y: 74.0 }, growth.describe(survey.growth)),
    svg.caption(
      "quiet",
      Spot { x: margin, y: 108.0 },
      reference.caption("Speed as a multiple of ", basis),
    ),
  ]
  if sentences.count_shown(survey) is some(count) {
    at = Spot { x: margin, y: 93.0 }
    lines.push(svg.text("quiet", at, count))
    if record_before(survey, at.moved(fitting.text_width(count) + 8.0, 0.0)) is some(record) {
      lines.push(record)
    }
  }

  lines
}

// The machine that the staircase has to beat, which says why it may start late or be missing.
fn record_before(survey: Survey, at: Spot) -> Html? {
  (year, record) = (try survey.from, try survey.last_hidden_record())
  machine = survey.holder_of(record)
  name = Name.fit(machine.name, name_room)
  speed = wording.times(survey.main.speed(record.holder))
  svg.caption("quiet", at, name.caption("Record before {year}: ", " ({machine.year}), {speed}."))
}

table Key         | words: Str {
  record          | "Record holder"
  doubtful_record | "Record, but too close to call"
  also_ran        | "Other machine"
  reference       | "Reference"
  whisker         | "95% range against the reference"
  trend           | "Trend of the records"
}

fn legend(y: F64) -> List<Html> {
  var shapes = List<Html>(), at = Spot { x: axes.left + 8.0, y }
  for key in Key.all {
    shapes.push(symbol(key, at))
    shapes.push(svg.text("quiet", at.moved(15.0, 0.0), key.words))
    at.x += fitting.text_width(key.words, :legend) + 42.0
  }

  shapes
}

fn symbol(key: Key, at: Spot) -> Html {
  match key {
    :record => svg.group("record", [plot.dot(:record, at)])
    :doubtful_record => svg.group("doubtful_record", [plot.dot(:doubtful_record, at)])
    :also_ran => svg.group("also_ran", [plot.dot(:also_ran, at)])
    :reference => plot.reference_ring(at)
    :whisker => svg.group("also_ran", [plot.whisker(at.x, at.y - 8.0, at.y + 8.0)])
    :trend => svg.line("trend", at.moved(-8.0, 4.0), at.moved(8.0, -4.0))
  }
}
