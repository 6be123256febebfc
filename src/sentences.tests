import ./disagreement
import ./samples { Samples, header, rows_of, survey_of }

test "the reason that none disagree is true of every group that it speaks for" (all: Samples) {
  agreeing = each("A,1970,X,1\n", "A,1970,X,1\nA,1970,Y,1\nB,1971,X,2\nB,1971,Y,2\n")
  survey = survey_of(header + agreeing + rows_of(all), "A")
  said = why_none_disagree(survey)
  is_of_all = not said.contains("in the reference's group")
  for scale in [survey.main] + survey.unlinked.filter(_ => is_of_all) {
    expect disagreement.worst(scale).is_empty()
    expect said.contains("no test checks another") == (scale.cross_checks == 0)
  }
}
