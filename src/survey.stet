// Everything that's worked out from a collection, for the chart or the report to show.
part shown, proofs/survey

import ./aside { SetAside }
import ./collection { Collection }
import ./disagreement { Disagreement }
import ./groups
import ./growth { Growth }
import ./machine { Machine, Year }
import ./records { Record, Standing, has_moderate_speeds, holders_of }
import ./reference
import ./scale { Scale }
import ./sheet { Sheet }
import ./sifting { Sifted }
import ./staircase

pub type Survey {
  pub readonly main: Scale,

  // The other groups, each measured against its earliest machine that's shown, and in that order.
  pub readonly unlinked: List<Scale>,
  pub readonly records: List<Record>,  // Those on the main scale, in order of year.
  pub readonly growth: Growth?,        // That of the records that are shown.
  pub readonly disagreements: List<Disagreement>,
  pub readonly aside: SetAside? = none,

  // Machines from before this year aren't shown. They stay in the fits, and count against records.
  pub readonly from: Year? = none,
}
  claim records.are_records_of(@main, @records)

// The figures come from the rows in use alone, and the others are listed beside them.
pub fn Survey.of_sheet(take sheet: Sheet, reference_name: Text?, sifts: Bool = false) -> Survey {
  // Every row is in a fit or else is listed, and each that the file sets aside is listed.
  claim if succeeds {
    every series in (old sheet).series, reading in series.readings {
      result.lists(reading.line) or (reading.aside is none and result.fits(reading.line))
    }
  }

  var survey = Survey.of_rows_in_use(sheet, reference_name)
  if not sifts and not sheet.has_any_aside() { return survey }

  sifted = if sifts { sifting.sift(survey.main) } else { Sifted {} }
  if not sifted.lines.is_empty() {
    // The figures are worked out afresh, since a sifted score may be what others were measured
    // from.
    sheet.set_aside(sifted.lines, sifting.reason)
    after = Survey.of_rows_in_use(sheet, survey.main.reference_name())
    if after.main.group.machines != survey.main.group.machines { panic("sifting broke a link") }
    survey = after
  }

  scores = aside.list(sheet, survey.main)
  survey.aside = SetAside {
    machines: Set.of(scores.map(unused => unused.machine)),
    scores,
    stop: sifted.stop,
    dependent_records: aside.find_dependent_records(sheet, survey.main),
  }

  survey
}

fn Survey.of_rows_in_use(sheet: Sheet, reference_name: Text?) -> Survey {
  claim if succeeds {
    every series in sheet.series, reading in series.readings {
      reading.aside is not none or result.fits(reading.line)
    }
  }

  whole = Collection.of(sheet)
  survey = Survey.of(whole, reference_name)
  proof runs_stay(whole, survey.all_groups())
  survey
}

pub fn Survey.of(whole: Collection, reference_name: Text?) -> Survey {
  require whole.has_scores()
  proved require whole.has_distinct_machines()

  // The machines on the scale are exactly those that are chained to the reference.
  claim if succeeds { whole.machines.has(result.main.reference_machine()) }
  claim if succeeds {
    every chosen in 0..whole.machines.size, number, machine in whole.machines {
      if whole.machines[chosen] == result.main.reference_machine() {
        result.main.group.machines.has(machine) == groups.are_chained(whole.entries, chosen, number)
      }
    }
  }

  // Every other machine is in one unlinked group, and each fit gets just its own group's scores.
  claim if succeeds { groups.is_division(whole, result.all_groups()) }

  // A machine with no score is never the reference.
  claim if succeeds { result.main.group.has_scores() }

  // A reference that's named is used, unless no machine has the name, or that one has no score.
  claim if succeeds and reference_name is some(name) {
    result.main.reference_machine().is_called(name)
  }

  claim if fails {
    reference_name is some(name) and (is_unknown(whole, name) or is_unscored(whole, name))
  }

  claim if succeeds {
    holders_of(result.records) == staircase.climb(records.points_of(result.main))
  }

  var all = groups.split(whole)
  proof some_group_has_scores(whole, all)
  proof if reference_name is some(name) { refusal_is_due(whole, all, name) }
  place = reference.choose(all, reference_name)

  spec before = all
  main = Scale(all.remove(place.group), place.machine)
  unlinked = all.map(group => Scale(group, 0))
  prove identical(unlinked.map(scale => scale.group), before.without(place.group))
  found = records.find(main)
  Survey {
    growth: Growth.of(main, holders_of(found)),
    disagreements: disagreement.worst(main),
    records: found,
    main,
    unlinked,
  }
}

// Returns the standing of each machine on the main scale, by its number.
pub fn Survey.standings(self) -> List<Standing> {
  claim records.marks_just(result, @records, @main.group.machines.size)
  claim records.marks_doubts(result, @records)

  records.standings(@records, @main.group.machines.size)
}

pub fn Survey.holder_of(self, record: Record) -> read Machine {
  claim @main.group.machines.get(record.holder) == result

  @main.group.machines[record.holder]
}

pub fn Survey.is_disputed(self, machine: Machine) -> Bool {
  @disagreements.any(found => @main.group.machines[found.machine] == machine)
}

pub fn Survey.has_score_aside(self, machine: Machine) -> Bool {
  @aside is some(aside) and aside.machines.has(machine)
}

spec fn is_unknown(whole: Collection, name: Str) -> Bool {
  every machine in whole.machines { not machine.is_called(name) }
}

spec fn is_unscored(whole: Collection, name: Str) -> Bool {
  any number, machine in whole.machines {
    machine.is_called(name) and every entry in whole.entries { entry.machine != number }
  }
}

spec fn Survey.lists(self, line: Size) -> Bool {
  @aside is some(aside) and any unused in aside.scores { unused.line == line }
}

spec fn Survey.fits(self, line: Size) -> Bool { has_line(@all_groups(), line) }

spec fn has_line(all: [Collection], line: Size) -> Bool {
  any group in all, entry in group.entries, run in entry.runs { run.line == line }
}

spec fn Survey.all_groups(self) -> [Collection] {
  [@main.group] + @unlinked.map(scale => scale.group)
}
