import ./samples { header, read_csv }

// Returns the name of the last machine's rival.
fn rival_in(rows: Str, reference: Size) -> Text? {
  scale = Scale(read_csv(header + rows), reference)
  machines = scale.group.machines
  machines[try find(scale, [machines.size - 1])[0]].name
}

// Near is one test from the holder, and Far is four, so its margin is twice as wide. With a lead
// that's twice as long, it ties. The units change nothing but how the logarithms round.
test "a tie goes to the earliest machine and then by name, however the fit rounds" {
  (near, far, named) = each(
    ("Near,1970", "Far,1971", "Near"),
    ("Near,1971", "Far,1970", "Far"),
    ("near,1970", "Remote,1970", "near"),
    ("Near,1970", "far,1970", "far"),
  )
  slow = each(1..=12)
  links = List.filled_by(3, at => "L{at},1960,T{at},{slow}\nL{at},1960,T{at + 1},{slow}\n")
  rows = links.join("") + "{near},T0,2e6\n{far},T3,1e6\nHolder,1980,T0,4e6\n"
  expect rival_in(rows, each(0..6)) == named
}

test "a lead that's shorter by one part in a million isn't a tie" {
  expect rival_in("A,1970,X,1\nB,1971,X,1.000001\nHolder,1980,X,2\n", 0) == "B"
}

// Far is 20 tests from the holder, where the range is a factor of 1.25 ^ (2.776 × the root of 40),
// or 50.3. Between them is a crowd that the holder beats for sure.
test "a rival is found far down, behind any number of faster machines" {
  (score, named) = each((50.0, some("Far")), (50.5, none))
  links = List.filled_by(19, at => "L{at},1960,T{at},0.001\nL{at},1960,T{at + 1},0.001\n")
  crowd = List.filled_by(100, at => "M{at},1975,T0,{2 + at % 15}\n")
  rows = links.join("") + crowd.join("") + "Far,1970,T19,1\nHolder,1980,T0,{score}\n"
  expect rival_in(rows, each(0, 5, 19, 20, 120)) == named
}
