// Keeping the record of answers and repairs. followup.stet says what may be added to it.
part of inspection

pub fn Inspection.enter(edit self, entry: Entry) {
  require entry.is_within(@last_number)
  claim @entries == old @entries + [entry]
  claim identical(self, Inspection { ..old self, entries: @entries })

  @entries.push(entry)
}

pub fn Inspection.withdraw(edit self, index: Size) {
  require index < @entries.size
  claim @entries == (old @entries)[..index] + (old @entries)[index + 1..]
  claim identical(self, Inspection { ..old self, entries: @entries })

  _ = @entries.remove(index)
}

pub fn Inspection.is_repaired(self, number: Int) -> Bool {
  claim result == any entry in @entries { entry is :repair(repair) and repair.job.covers(number) }

  @entries.any(entry => entry is :repair(repair) and repair.job.covers(number))
}

// Who has set the parchment aside. That never lapses, whatever becomes of the fault.
pub fn Inspection.set_aside(self) -> Signature? {
  claim match result {
    some(by) => any entry in @entries {
      entry is :answer(answer) and answer.decision == :set_aside and answer.by == by
    }
    none => every entry in @entries {
      entry is not :answer(answer) or answer.decision != :set_aside
    }
  }

  for entry in @entries {
    if entry is :answer(answer) and answer.decision == :set_aside { return answer.by }
  }

  none
}
