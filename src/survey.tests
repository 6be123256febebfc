import ./samples { Samples, header }

const rows = """
  Lone,1960,V,1
  Lone,1960,W,1
  Lone,1960,X,1
  A,1970,Y,1
  B,1971,Y,2
  B,1971,Z,2
  C,1972,Y,3
  C,1972,Z,3
  """

test "the reference is the earliest of the most tested machines in the largest group" {
  expect Survey.of(Collection.read(header + rows), none).main.reference_name() == "B"
  expect Survey.of(Collection.read(header + "B,1971,X,1\nA,1970,Y,1"), none).main.reference_name()
    == "A"
}

test "a reference that's named decides which machines are on the scale" {
  survey = Survey.of(Collection.read(header + rows), "lone")
  expect survey.main.reference_name() == "Lone" and survey.main.group.machines.size == 1
  expect survey.unlinked.map(scale => scale.group.machines.size) == [3]
  expect Survey.of(Collection.read(header + rows), "D") fails NoSuchMachine { name: "D" }
}

test "a narrow lead is in doubt, and an unlinked machine blocks no record" {
  text = "A,1970,X,10\nB,1971,X,11\nC,1972,X,11\nD,1973,X,99\nUnlinked,1960,Y,1000\n"
  expect Survey.of(Collection.read(header + text), none).standings
    == [:record, :doubtful_record, :also_ran, :record]
}

test "a later machine with the same scores as an earlier one never holds a record" (all: Samples) {
  original = all[0].machine
  clone = all
    .filter(one => one.machine == original)
    .map(one => "Clone,1999,B{one.benchmark},{one.points}\n")
  text = header + all.map(one => one.row()).join("") + clone.join("")
  expect Survey.of(Collection.read(text), "Clone").standings.last() == :also_ran
}
