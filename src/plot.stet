// The main panel: speed against year.
import markup
import ./axes { Axes, bottom, left, right, top }
import ./fitting { Font, Name }
import ./growth { Growth }
import ./labels { Board }
import ./records { Standing }
import ./survey { Survey }
import ./svg { Spot }
import ./wording

const longest_name = 240.0
const most_to_name = 100  // With more machines than this, only those that stand out are named.

// A machine's dot, and the heights of its whisker's ends.
type Mark { machine: Size, standing: Standing, dot: Spot, high: F64, low: F64 }

pub fn draw(survey: Survey, frame: Axes) -> List<Html> {
  machines = survey.main.group.machines
  marks = place_marks(survey, frame).filter(mark => survey.shows(machines[mark.machine]))
  var shapes = grid(frame)
  if survey.growth is some(line) { shapes.push(trend(survey, line, frame)) }
  stairs = stair_corners(survey, frame)
  if not stairs.is_empty() { shapes.push(svg.path("stairs", stairs)) }
  shapes.append(names(survey, frame, marks, stairs))

  // Record holders come last, so that they're on top in a crowd.
  for mark in marks.sorted_by(mark => mark.standing != :also_ran) {
    shapes.push(svg.with_tip(mark.standing.name, tip(survey, mark.machine), [
      whisker(mark.dot.x, mark.high, mark.low),
      dot(mark.standing, mark.dot),
    ]))
  }

  if marks.first_where(mark => mark.machine == survey.main.reference) is some(reference) {
    shapes.push(reference_ring(reference.dot))
  }

  shapes
}

pub fn dot(standing: Standing, center: Spot) -> Html {
  svg.circle("dot", center, if standing is :also_ran { 4.0 } else { 5.0 })
}

pub fn whisker(x: F64, high: F64, low: F64) -> Html {
  (upper, lower) = (Spot { x, y: high }, Spot { x, y: low })
  svg.path("whisker", [
    upper.moved(-3.0, 0.0),
    upper.moved(3.0, 0.0),
    upper,
    lower,
    lower.moved(-3.0, 0.0),
    lower.moved(3.0, 0.0),
  ])
}

pub fn reference_ring(center: Spot) -> Html { svg.circle("reference", center, 8.0) }

// Where whiskers of one year would hide each other, the slower machines move a little to the side.
fn place_marks(survey: Survey, frame: Axes) -> List<Mark> {
  scale = survey.main
  standings = survey.standings()
  var marks = List.filled_by(scale.group.machines.size, machine => {
    (speed, margin) = (scale.speed(machine), scale.margin(machine))
    dot = frame.spot(F64(scale.group.machines[machine].year), speed)
    (high, low) = (frame.y(speed + margin), frame.y(speed - margin))
    Mark { machine, standing: standings[machine], dot, high, low }
  })

  nudge = min(7.0, 0.3 * (frame.x(1.0) - frame.x(0.0)))
  in_order = marks.sorted_by(mark => (mark.dot.x, mark.dot.y.round_to(3)))
  for of_one_year in in_order.chunks_by(mark => mark.dot.x) {
    // How far down each of the three places is taken. If none is free, the emptiest has to do.
    var taken_to = [-F64.infinity(); 3]
    for mark in of_one_year {
      place = taken_to.find_where(low => low + 4.0 <= mark.high)
        else taken_to.find_min_by(low => low)
        else panic("there are three places")
      taken_to[place] = max(taken_to[place], mark.low)
      marks[mark.machine].dot.x += nudge * [0.0, 1.0, -1.0][place]
    }
  }

  marks
}

// The names that matter most choose first, newest first. Nothing is above and to the left of the
// staircase, so that's where its names go.
fn names(survey: Survey, frame: Axes, marks: [Mark], stairs: [Spot]) -> List<Html> {
  var board = Board()
  for at in 1..stairs.size { board.mark(stairs[at - 1], stairs[at], :line) }
  baseline = frame.y(0.0)
  board.mark(Spot { x: left, y: baseline }, Spot { x: right, y: baseline }, :line)
  for mark in marks {
    board.mark(Spot { ..mark.dot, y: mark.high }, Spot { ..mark.dot, y: mark.low }, :line)
    board.mark(mark.dot.moved(-5.0, -5.0), mark.dot.moved(5.0, 5.0), :solid)
  }

  var shapes = List<Html>(), unnamed = marks.size
  for mark in marks.reversed().sorted_by(mark => Int(rank_of(survey, mark))) {
    if marks.size > most_to_name and rank_of(survey, mark) is :ordinary { break }

    is_holder = mark.standing != :also_ran
    font: Font = if is_holder { :holder } else { :name }
    machine = survey.main.group.machines[mark.machine]
    daggers = (if survey.is_disputed(machine) { " †" } else { "" })
      + (if survey.has_score_aside(machine) { " ‡" } else { "" })
    name = Name.fit(machine.name, longest_name, font).caption(after: daggers)
    width = fitting.text_width(name.words, font)
    label = board.place(mark.dot, width, prefers_left: is_holder) else continue
    unnamed -= 1
    if label.leader is some(end) { shapes.push(svg.line("leader", mark.dot, end)) }
    class = if is_holder { "name holder" } else { "name" }
    shapes.push(svg.caption(class, label.at, name, label.anchor))
  }

  if unnamed > 0 {
    note = "No room for {unnamed.with_noun("name", "names")}: point at a dot to see it"
    shapes.push(svg.text("quiet", Spot { x: right, y: 74.0 }, note, :end))
  }

  shapes
}

type Rank = reference | holder | disputed | with_score_aside | ordinary

fn rank_of(survey: Survey, mark: Mark) -> Rank {
  if mark.machine == survey.main.reference { return :reference }
  if mark.standing != :also_ran { return :holder }
  machine = survey.main.group.machines[mark.machine]
  if survey.is_disputed(machine) { return :disputed }
  if survey.has_score_aside(machine) { return :with_score_aside }
  :ordinary
}

fn grid(frame: Axes) -> List<Html> {
  var shapes = List<Html>()
  for year in frame.year_ticks() {
    foot = Spot { x: frame.x(year), y: bottom }
    shapes.push(svg.line("grid", Spot { ..foot, y: top }, foot))
    shapes.push(svg.text("quiet", foot.moved(0.0, 14.0), "{year}", :middle))
  }

  for speed in frame.speed_ticks() {
    start = Spot { x: left, y: frame.y(speed) }
    shapes.push(svg.line(if speed == 0.0 { "baseline" } else { "grid" }, start, Spot {
      ..start,
      x: right,
    }))

    shapes.push(svg.text("quiet", start.moved(-8.0, 0.0), wording.times(speed), :end))
  }

  shapes
}

// The last record stands until the last year on the scale, and a little more so that it shows.
fn stair_corners(survey: Survey, frame: Axes) -> List<Spot> {
  machines = survey.main.group.machines
  var corners = List<Spot>()
  for record in survey.shown_records() {
    corner = frame.spot(F64(survey.holder_of(record).year), survey.main.speed(record.holder))
    if corners.last() is some(before) { corners.push(Spot { x: corner.x, y: before.y }) }
    corners.push(corner)
  }

  end = frame.x(F64(machines[machines.size - 1].year)) + 16.0
  if corners.last() is some(last) { corners.push(Spot { x: end, y: last.y }) }
  corners
}

// It runs from the first record to the last, as far as that's inside the frame.
fn trend(survey: Survey, line: Growth, frame: Axes) -> Html {
  years = survey.shown_records().map(record => F64(survey.holder_of(record).year))
  first = max(years[0], line.year_of(frame.slowest))
  last = min(years[years.size - 1], line.year_of(frame.fastest))
  svg.line("trend", frame.spot(first, line.speed_in(first)), frame.spot(last, line.speed_in(last)))
}

fn tip(survey: Survey, machine: Size) -> Text {
  found = survey.main.group.machines[machine]
  "{found.name} ({found.year}): {survey.main.describe(machine)}"
}
