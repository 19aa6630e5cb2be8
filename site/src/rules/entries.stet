// The record of what a rabbi has answered and what a scribe has repaired. An entry knows a fault by
// its number, which no other fault ever gets, so it stays with that fault's letters.
import json { Json }
import time
import ./faults { Kind, Remedy }

// Who gave an answer or made a repair, and when.
pub data Signature { name: Text, date: time.Date } where not name.is_blank()
pub Signature is Json

// A fault as it stands at some moment. `protection` says which letters are protected or undecided,
// from the one before the fault to the one after it.
pub data Standing { number: Int, kind: Kind, protection: List<Bool> }
pub Standing is Json

// Which question was asked about a fault. Its wording isn't kept, since the places in it can
// change.
pub type Topic =
  | held_scraping
  | held_rewriting
  | unruled
  | ink_on_name
  | adds_out_of_order
  | scrapes_beside_name
  | rewrites_beside_name

pub Topic is Json

// What was put to a rabbi.
pub type Query = fault(topic: Topic, standing: Standing) | fitness
pub Query is Json

// There's no case for a parchment that's fit for use.
pub type Decision = remedy(Remedy) | set_aside
pub Decision is Json

pub data Answer { query: Query, decision: Decision, by: Signature, words: Text = "" }
  where query != :fitness or decision == :set_aside

pub Answer is Json

// The step for fault `number`, and all the faults that it repairs, including that one.
pub data Job { number: Int, remedy: Remedy, faults: List<Int> }
pub Job is Json

pub data Repair { job: Job, by: Signature }
pub Repair is Json

pub type Entry = answer(Answer) | repair(Repair)
pub Entry is Json

// Whether each fault that it's about has a number no higher than this.
pub fn Entry.is_within(self, last_number: Int) -> Bool {
  match self {
    :answer(answer) => answer.query is not :fault(_, standing) or standing.number <= last_number
    :repair(repair) => repair.job.faults.all(number => number <= last_number)
  }
}
