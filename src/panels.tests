import ./pictures { chain, dot_of, main_panel, mark, picture, words_below }
import ./samples { Samples, aside_header, chained_to, csv_of, header }

// --- Machines that are not on the scale ---

test "each machine is drawn once, on the scale or else in the separate panel" (all: Samples) {
  reference = "M{all[0].machine}"
  drawn = picture(csv_of(all), reference)
  linked = chained_to(all[0].machine, all)
  for one in all {
    name = "M{one.machine}"
    expect drawn.count("<title>{name} (") == 1
    expect mark(drawn, name).starts_with("class=\"unlinked\"") == not linked.has(name)
    expect (dot_of(drawn, name).y < axes.bottom) == linked.has(name)
  }
}

test "unlinked machines change nothing above their panel" {
  strays = "P,1972,Z,1\nP,1972,W,1\nQ,1979,Z,5000\nQ,1979,W,2\n"
  (without, with_strays) = (picture(chain, "A"), picture(chain + strays, "A"))
  expect with_strays.contains("Not on the scale") and not without.contains("Not on the scale")
  expect with_strays.contains(">Q (1979): 100×, 95% range ")
  expect main_panel(with_strays) == main_panel(without)
}

test "the separate panel shares the year axis, and widens it if it has to" {
  drawn = picture(chain + "Early,1900,Z,1\nSame,1975,Z,2\nLate,2050,W,1\n", "A")
  expect dot_of(drawn, "Same").x == dot_of(drawn, "B").x
  expect axes.left < dot_of(drawn, "Early").x and dot_of(drawn, "Late").x < axes.right
}

// --- Scores that disagree, or are set aside ---

test "a score that disagrees is listed, and its machine is marked" {
  rows = "A,1970,X,1\nA,1970,Y,1\nB,1975,X,2\nB,1975,Y,20\nC,1980,X,9\n"
  drawn = picture(header + rows)
  expect drawn.contains(">B on Y<") and drawn.contains(">10× faster than the other scores predict<")
  expect drawn.contains(">B †<") and drawn.contains(">C<")
  expect picture(chain).contains("no test checks another")
  expect picture(header + rows.replace("Y,20", "Y,2")).contains("within 1%")
}

test "scores set aside have a panel, a count above the plot, and a mark on their machines" {
  drawn = picture(
    aside_header + """
      Ada,1970,Mix,10,
      Bea,1975,Mix,40,
      Bea,1975,Sort,8,<hot>
      Cal,1980,Sort,32,
      Dot,1982,Sort,96,
      Dot,1982,Sort,960,misprint
      Eve,1977,Mix,90,rumor
      Ada,1970,Mix,1,misprint
      """
  )
  expect words_below(drawn, "Scores set aside")[1..] == [
    "Ada on Mix is 10× slower than the scores in use predict (misprint)",
    "Bea on Sort can&#39;t be checked (&lt;hot&gt;)",
    "Eve on Mix can&#39;t be checked (rumor)",
    "Dot on Sort can&#39;t be checked (misprint)",
    "Records that depend on this: Eve, Cal, Dot.",
  ]
  expect drawn.contains("2 machines joined by 1 benchmark, with 4 scores set aside<")
  expect [">Ada ‡<", ">Bea ‡<", ">Cal (1980): ", ">Dot ‡ (1982): ", ">Eve ‡ (1977)<"].all(
    label => drawn.contains(label)
  )
  expect drawn.count(">No score in use<") == 1 and drawn.count(">Tested on Sort<") == 1
}

test "the panel shows ten scores at most, by year, name and benchmark, and counts the rest" {
  count = each(10, 11, 12)
  in_order = ["Zed,1960,X", "ada,1970,a", "ada,1970,B", "Bea,1970,a"].map(
    start => "{start},1,old\n"
  ) + List.filled_by(count - 4, at => "M{at},{1980 + at},X,1,old\n")
  drawn = picture(aside_header + "First,1950,W,1,\n" + in_order.reversed().join(""))
  lines = words_below(drawn, "Scores set aside")[1..]
  expect lines[..10].map(line => line.cut_text(" can").0) == [
    "Zed on X", "ada on a", "ada on B", "Bea on a", "M0 on X", "M1 on X", "M2 on X", "M3 on X",
    "M4 on X", "M5 on X",
  ]
  expect lines[10..].join("") == if count == 10 { "" } else { "And {count - 10} more." }
}

test "long names and reasons stay inside the panel, and no dependent record is left out" {
  (name, reason) = ("Long ".repeat(99), "because ".repeat(99))
  records = List.filled_by(300, at => "M{at},{1971 + at},X,{at + 2},rumor\n")
  rows = "A,1970,X,1,\n{name},1970,{name},1,{reason}\n" + records.join("")
  lines = words_below(picture(aside_header + rows).replace("&#39;", "'"), "Scores set aside")
  expect lines.all(line => fitting.text_width(line) <= axes.right - axes.left)
  expect lines[1].contains(" Long can't be checked (because ") and lines[1].count("…") == 3
  expect lines[1].ends_with("…)")
  expect lines[12..].join(" ")
    == "Records that depend on this: {List.filled_by(300, at => "M{at}").join(", ")}."
}
