import ./chart
import ./pictures { chain, corners, dot_of, mark, picture, picture_of }
import ./samples { Samples, aside_header, csv_of, header, survey_of }

// --- Dots, the staircase and the trend ---

test "equal ratios are equal heights, and the staircase passes through the record holders" {
  drawn = picture(chain, "A")
  (a, b, c) = (dot_of(drawn, "A"), dot_of(drawn, "B"), dot_of(drawn, "C"))
  expect a.y > b.y and (a.y - b.y).is_near(b.y - c.y, 0.21)
  expect a.x < b.x and (b.x - a.x).is_near(c.x - b.x, 0.21)
  expect corners(drawn, "baseline")[0].y == a.y
  expect corners(drawn, "stairs")[..5]
    == [a, Spot { x: b.x, y: a.y }, b, Spot { x: c.x, y: b.y }, c]
  expect mark(drawn, "B").starts_with("class=\"record\"")
  expect mark(drawn, "Slow").starts_with("class=\"also_ran\"")
}

test "each record holder is drawn as one, on a corner of the staircase and above earlier years" (
  all: Samples,
) {
  survey = survey_of(csv_of(all))
  (drawn, machines) = (chart.draw(survey, "Title"), survey.main.group.machines)
  for number, machine in machines {
    expect mark(drawn, machine.name).starts_with("class=\"{survey.standings()[number].name}\"")
  }

  stairs = corners(drawn, "stairs")
  expect stairs.size == 2 * survey.records.size
  for at, record in survey.records {
    holder = survey.holder_of(record)
    dot = dot_of(drawn, holder.name)
    expect stairs[2 * at] == dot and stairs[2 * at + 1].y == dot.y
    for earlier in machines.filter(other => other.year < holder.year) {
      expect dot_of(drawn, earlier.name).x < dot.x and dot_of(drawn, earlier.name).y >= dot.y
    }
  }
}

// The best line through either staircase would leave the frame, at its top or its bottom.
test "the trend stays inside the frame" {
  rows = each(
    "A,1970,X,1\nB,1971,X,1e20\nC,1972,X,2e20\nD,1973,X,3e20\n",
    "A,1970,X,1\nB,1971,X,2\nC,1972,X,3\nD,1973,X,3e20\n",
  )
  ends = corners(picture(header + rows), "trend")
  expect ends[0].x < ends[1].x and ends[0].y > ends[1].y
  expect ends.all(end => axes.top <= end.y <= axes.bottom)
}

// --- Whiskers ---

test "a whisker is drawn at the range in its tip" {
  drawn = picture(chain, "A")
  expect mark(drawn, "C").contains("C (1980): 100×, 95% range 29 to 345")
  (dot, ends) = (dot_of(drawn, "C"), corners(mark(drawn, "C"), "whisker"))
  decade = dot_of(drawn, "B").y - dot.y
  expect ((dot.y - ends[2].y) / decade).is_near(F64(3.45).log10(), 0.002)
  expect ((ends[3].y - dot.y) / decade).is_near(F64(3.45).log10(), 0.002)
}

test "every whisker is inside the frame" (all: Samples) {
  drawn = picture_of(all)
  for machine in survey_of(csv_of(all)).main.group.machines {
    for spot in corners(mark(drawn, machine.name), "whisker") {
      expect axes.left < spot.x < axes.right and axes.top < spot.y < axes.bottom
    }
  }
}

test "machines of one year move apart only if their whiskers overlap, and never to another year" {
  last_year = each(1975, 2400)
  rows = "A,1970,X,1\nB,1971,X,1000\nNear,1971,X,900\nFar,1971,X,9\nC,1972,X,1\nD,{last_year},X,1\n"
  drawn = picture(header + rows, "A")
  (b, near, c) = (dot_of(drawn, "B"), dot_of(drawn, "Near"), dot_of(drawn, "C"))
  expect dot_of(drawn, "Far").x == b.x
  expect b.x < near.x < (b.x + c.x) / 2.0
}

// Far's link is weak, so its whisker reaches past Mid's and into Low's.
test "a long whisker doesn't hide one that's two places below it" {
  links = "R,1970,P,1\nK,1971,P,1\nK,1971,Q,1\nL,1972,Q,1\nL,1972,S,1\nM,1973,S,1\nM,1973,T,1\n"
  rows = "R,1970,X,100\nFar,1980,T,10\nMid,1980,X,900\nLow,1980,X,130\n"
  drawn = picture(header + links + rows, "R")
  expect dot_of(drawn, "Low").x != dot_of(drawn, "Far").x
}

type Links = Int where 0 <= it <= 9
type Doublings = Int where 0 <= it <= 8

test "whiskers of any lengths are in line only if they're clear, or all three places are taken" (
  machines: [(Links, Doublings); 5],
) {
  // Each test is one link further from the reference than the one before.
  links = List.filled_by(10, at => "Link{at},1970,T{at},1\nLink{at + 1},1970,T{at},1\n")
  rows = List.filled_by(5, at => "M{at},1980,T{machines[at].0},{1 << machines[at].1}\n")
  drawn = picture(header + links.join("") + rows.join(""), "Link0")
  whiskers = List.filled_by(5, at => corners(mark(drawn, "M{at}"), "whisker")[2..4].map(end => end))
  for at, own in whiskers {
    others = whiskers[..at] + whiskers[at + 1..]
    covers_a_faster_one = others.any(other => {
      other[0].x == own[0].x and own[0].y < other[1].y and middle(other) < middle(own) - 1.0
    })

    near = others.filter(other => own[0].y < other[1].y + 5.0 and other[0].y < own[1].y)
    expect not covers_a_faster_one or Set.of(near.map(other => other[0].x.bits())).size == 3
  }
}

fn middle(ends: [Spot]) -> F64 { (ends[0].y + ends[1].y) / 2.0 }

// --- Names in a crowd ---

test "a crowded chart names its record holders, and counts the names that it leaves out" {
  crowd = List.filled_by(200, at => "Clone {at},1980,X,{100 + at}\n")
  drawn = picture(header + "First,1970,X,1000\nLast,1990,X,9000\n" + crowd.join(""))
  expect drawn.contains(">First</text>") and drawn.contains(">Last</text>")
  expect drawn.count("class=\"name") == 2 and drawn.contains("No room for 200 names")
  expect drawn.count("<title>Clone") == 200
}

test "with over 100 machines, only the reference, the holders and those that disagree are named" {
  count = each(100, 101)
  crowd = List.filled_by(count - 3, at => "Clone {at},{1901 + at},X,1e{at % 10}\n")
  rows = "Holder,1900,X,1e12\nBase,1930,X,1e11\nOdd,1960,X,1e11\nOdd,1960,X,2e11\n"
  drawn = picture(header + rows + crowd.join(""), "Base")
  expect [">Holder<", ">Base<", ">Odd †<"].all(name => drawn.contains(name))
  expect (drawn.count("class=\"name") == 3) == (count > 100)
}

test "a crowded chart names a machine with a score set aside, with † first if it has both" {
  crowd = List.filled_by(200, at => "Clone {at},{1901 + at},X,1e{at % 10},\n")
  rows = "Base,1900,X,1e12,\nOdd,1960,X,1e11,\nOdd,1960,X,2e11,\nOdd,1960,Y,1,rumor\n"
    + "Even,2020,X,1e11,\nEven,2020,X,1,rumor\n"
  drawn = picture(aside_header + rows + crowd.join(""), "Base")
  expect drawn.contains(">Odd † ‡<") and drawn.contains(">Even ‡<")
  expect drawn.count("class=\"name") == 3
}
