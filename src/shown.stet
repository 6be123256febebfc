// What --from does: which of a survey's machines and records are in sight.
part of survey

pub data NoMachineFrom { year: Year }

// Leaves the machines of earlier years out of sight.
pub fn Survey.show_from(edit self, year: Year) {
  // It's refused just if no machine on the scale is from that year or later.
  claim fails == every machine in (old @main).group.machines { machine.year < year }
  claim if succeeds {
    every machine: Machine { @shows(machine) == (machine.year >= year) }
  }

  // The scale, its records and their rivals, and the scores that are listed, stay as they are.
  claim identical(self, Survey { ..old self, from: @from, growth: @growth, unlinked: @unlinked })

  // No unlinked group is lost, and each is measured against its earliest machine that's shown.
  claim @unlinked.size == (old @unlinked).size and every before in old @unlinked {
    any after in @unlinked { identical(after.group, before.group) }
  }

  claim if succeeds {
    every scale in @unlinked, number, machine in scale.group.machines {
      if machine.year >= year {
        scale.reference <= number and scale.reference_machine().year >= year
      }
    }
  }

  if @main.group.machines.all(machine => machine.year < year) { fail NoMachineFrom { year } }

  @from = year
  @growth = Growth.of(@main, holders_of(@shown_records()))
  for edit scale in @unlinked {
    if scale.group.machines.find_where(machine => machine.year >= year) is some(earliest) {
      scale.set_reference(earliest)
    }
  }

  @unlinked.sort_by(scale => scale.group.machines[scale.reference].order())
}

pub fn Survey.shows(self, machine: Machine) -> Bool {
  year = @from else return true
  machine.year >= year
}

pub fn Survey.shows_any_of(self, scale: Scale) -> Bool {
  scale.group.machines.any(machine => @shows(machine))
}

// Returns the numbers of the scale's machines that are shown.
pub fn Survey.shown_on(self, scale: Scale) -> List<Size> {
  var numbers = List<Size>()
  for number, machine in scale.group.machines {
    if @shows(machine) { numbers.push(number) }
  }

  numbers
}

pub fn Survey.shown_records(self) -> List<Record> {
  claim every record: Record {
    result.has(record) == (@records.has(record) and @shows(@holder_of(record)))
  }

  // Leaving a machine out of sight never hands a record to a slower one.
  claim if has_moderate_speeds(@main) {
    every record in result { records.leads_earlier_years(@main, record.holder, 0.99e-6) }
  }

  @records.filter(record => @shows(@holder_of(record)))
}

// The last record from before the years that are shown.
pub fn Survey.last_hidden_record(self) -> Record? {
  claim if result is some(record) { @records.has(record) and not @shows(@holder_of(record)) }

  // No record that's out of sight is later, and one is found whenever a machine is out of sight.
  claim if has_moderate_speeds(@main) {
    match result {
      some(record) => every other in @records {
        @shows(@holder_of(other)) or @holder_of(other).year <= @holder_of(record).year
      }
      none => every machine in @main.group.machines { @shows(machine) }
    }
  }

  proof if has_moderate_speeds(@main) {
    records.are_in_order(@main, @records)
    prove every machine in 0..@main.group.machines.size {
      any record in @records {
        @holder_of(record).year <= @main.group.machines[machine].year
      }
    } by {
      records.has_record_by_its_year(@main, holders_of(@records), machine)
    }
  }

  @records.last_where(record => not @shows(@holder_of(record)))
}
