// What may be added to the record, given what the report now asks and proposes.
import ./entries { Answer, Query, Topic }
import ./inspection { Inspection }
import ./plan { Plan }
import ./questions { Question }

// It's none for a question about words, since those are settled by marking them.
pub fn query_of(question: Question) -> Query? {
  match question {
    :held(it) => :fault(
      if it.remedy is some(:scrape) { Topic.held_scraping } else { Topic.held_rewriting },
      it.standing,
    )
    :unruled(it) => :fault(:unruled, it.standing)
    :ink_on_name(it) => :fault(:ink_on_name, it.standing)
    :adds_out_of_order(it) => :fault(:adds_out_of_order, it.standing)
    :erases_beside_name(it) => :fault(
      if it.remedy is some(:scrape) {
        Topic.scrapes_beside_name
      } else {
        Topic.rewrites_beside_name
      },
      it.standing,
    )
    :undecided(_) | :erases_look_alike(_) => none
    :fitness => :fitness
  }
}

// Enters an answer, unless its question is no longer open or its fault no longer stands as it did.
pub fn answer(edit inspection: Inspection, given: Answer) -> Bool {
  spec was = old inspection
  claim result == any it in questions.ask(was, Plan.of(was)) { query_of(it) == given.query }
  claim inspection.entries == if result { was.entries + [:answer(given)] } else { was.entries }

  is_open = questions.ask(inspection, Plan.of(inspection)).any(it => query_of(it) == given.query)
  if is_open { inspection.enter(:answer(given)) }
  is_open
}
