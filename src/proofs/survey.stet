part of survey

proof fn some_group_has_scores(whole: Collection, all: [Collection]) {
  require groups.is_division(whole, all), whole.entries.size > 0
  claim any group in all { group.entries.size > 0 }
}

proof fn refusal_is_due(whole: Collection, all: [Collection], name: Str) {
  require groups.is_division(whole, all)
  claim if reference.is_refused(all, name) { is_unknown(whole, name) or is_unscored(whole, name) }
}

proof fn runs_stay(whole: Collection, all: [Collection]) {
  require groups.is_division(whole, all)
  claim every entry in whole.entries, run in entry.runs { has_line(all, run.line) }

  prove every entry in whole.entries {
    any group in all, kept in group.entries { identical(kept.runs, entry.runs) }
  } by {
    prove every group in all {
      if group.machines.has(whole.machines[entry.machine]) {
        any kept in group.entries { identical(kept.runs, entry.runs) }
      }
    }
  }
}
