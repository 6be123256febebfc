import ./samples { aside_header, header, survey_of }

const rows = """
  Lone,1960,V,1
  Lone,1960,W,1
  Lone,1960,X,1
  A,1970,Y,1
  B,1971,Y,2
  B,1971,Z,2
  C,1972,Y,3
  C,1972,Z,3
  """

test "the reference is the earliest of the most tested machines in the largest group" {
  expect survey_of(header + rows).main.reference_name() == "B"
  expect survey_of(header + "B,1971,X,1\nA,1970,Y,1").main.reference_name() == "A"
}

test "a group's size counts machines, and a repeated run isn't another benchmark" {
  few_with_many_scores = "P,1960,U,1\nP,1960,V,1\nP,1960,W,1\nQ,1961,U,1\nQ,1961,V,1\nQ,1961,W,1\n"
  text = few_with_many_scores + "A,1970,X,1\n".repeat(3) + "B,1971,X,1\nB,1971,Y,1\nC,1972,Y,1\n"
  expect survey_of(header + text).main.reference_name() == "B"
}

test "a reference that's named decides which machines are on the scale" {
  survey = survey_of(header + rows, "lone")
  expect survey.main.reference_name() == "Lone" and survey.main.group.machines.size == 1
  expect survey.unlinked.map(scale => scale.group.machines.size) == [3]
  expect survey_of(header + rows, "D") fails NoSuchMachine { name: "D" }
}

test "a machine with no score is unlinked, and is never the reference" {
  text = aside_header + "M0,1970,B0,1,rumor\nM2,1971,B0,1,\n"
  survey = survey_of(text)
  expect survey.main.reference_name() == "M2"
  expect survey.unlinked.map(scale => (scale.reference_name(), scale.speed(0))) == [("M0", 0.0)]
  expect survey_of(text, "m0") fails NoScoreInUse { name: "M0" }
}
