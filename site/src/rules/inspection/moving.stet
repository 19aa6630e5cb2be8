// Moving a fault to other letters, and how far a repaired one may go.
part of inspection

// Puts a fault on other letters. Returns false if they're outside its repair.
pub fn Inspection.move(edit self, number: Int, span: Span) -> ignorable Bool {
  require span.end <= @passage.size()
  claim result == (old self).can_move(number, span)
  claim @faults.size == old @faults.size
  claim every index, fault in old @faults {
    @faults[index] == if result and fault.number == number { fault.moved_to(span) } else { fault }
  }

  // The text, the names and the record stay as they were.
  claim identical(self, Inspection { ..old self, faults: @faults })

  if not @can_move(number, span) { return false }
  if @index_of(number) is some(at) { @faults[at] = @faults[at].moved_to(span) }

  true
}

// A repaired fault stays repaired, so it mustn't go where the scribe did no work for it.
pub fn Inspection.can_move(self, number: Int, span: Span) -> Bool {
  claim result
    == ((any fault in @faults { fault.number == number and fault.span == span })
      or every entry in @entries {
        if entry is :repair(repair) and repair.job.covers(number) {
          every at in span.start..span.end { @is_worked_on(at, repair.job) }
        }
      })

  @fault(number)?.span == span or @entries.all(entry => {
    entry is not :repair(repair) or not repair.job.covers(number) or @mends(repair.job, span)
  })
}

// It's false if the step's own fault has gone, since nothing then says where the work was.
fn Inspection.mends(self, job: Job, span: Span) -> Bool {
  fault = @fault(job.fault.number) else return false
  letters = fault.letters_of(job.site()) else return false
  if job.remedy == :rewrite { letters.start <= span.start } else { letters.covers(span) }
}

// A touch-up was on the letters that its fault then had, and a rewriting went on to the end.
spec fn Inspection.is_worked_on(self, at: Int, job: Job) -> Bool {
  any fault in @faults {
    fault.number == job.fault.number
      and fault.letters_of(job.site()) is some(letters)
      and letters.start <= at
      and (at < letters.end or job.remedy == :rewrite)
  }
}
