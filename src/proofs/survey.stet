part of survey

proof fn some_group_has_scores(whole: Collection, all: [Collection]) {
  require groups.is_division(whole, all), whole.entries.size > 0
  claim any group in all { group.entries.size > 0 }
}

proof fn refusal_is_due(whole: Collection, all: [Collection], name: Str) {
  require groups.is_division(whole, all)
  claim if reference.is_refused(all, name) { is_unknown(whole, name) or is_unscored(whole, name) }

  prove every home in 0..all.size, machine in 0..all[home].machines.size {
    if all[home].entries.size == 0 and all[home].machines[machine].is_called(name) {
      is_unscored(whole, name)
    }
  } by {
    if all[home].entries.size == 0 and all[home].machines[machine].is_called(name) {
      lacks_scores(whole, all, home, machine, name)
    }
  }
}

proof fn lacks_scores(whole: Collection, all: [Collection], home: Size, machine: Size, name: Str) {
  require groups.is_division(whole, all), home < all.size, all[home].entries.size == 0
  require machine < all[home].machines.size, all[home].machines[machine].is_called(name)
  claim is_unscored(whole, name)

  prove whole.machines.has(all[home].machines[machine])
}

proof fn runs_stay(whole: Collection, all: [Collection]) {
  require groups.is_division(whole, all)
  claim every entry in whole.entries, run in entry.runs { has_line(all, run.line) }

  prove every entry in whole.entries {
    any group in all, kept in group.entries { identical(kept.runs, entry.runs) }
  } by {
    prove every group in all {
      if group.machines.has(whole.machines[entry.machine]) {
        any kept in group.entries { identical(kept.runs, entry.runs) }
      }
    }
  }
}
