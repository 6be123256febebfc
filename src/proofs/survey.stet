part of survey

proof fn some_group_has_scores(whole: Collection, all: [Collection]) {
  require groups.is_division(whole, all), whole.entries.size > 0
  claim any group in all { group.entries.size > 0 }
}

proof fn lacks_scores(whole: Collection, all: [Collection], home: Size, machine: Size, name: Str) {
  require groups.is_division(whole, all), home < all.size, all[home].entries.size == 0
  require machine < all[home].machines.size, all[home].machines[machine].is_called(name)
  claim is_unscored(whole, name)

  prove whole.machines.has(all[home].machines[machine])
}

proof fn runs_stay(whole: Collection, all: [Collection]) {
  require groups.is_division(whole, all)
  claim every entry in whole.entries, run in entry.runs { has_line(all, run.line) }

  prove every entry in whole.entries {
    any group in all, kept in group.entries { identical(kept.runs, entry.runs) }
  } by {
    prove every group in all {
      if group.machines.has(whole.machines[entry.machine]) {
        any kept in group.entries { identical(kept.runs, entry.runs) }
      }
    }
  }
}
