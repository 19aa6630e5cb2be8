import ./followup
import ./plan { Plan }
import ./sessions { Acts, Sequels, Words, follow_up, play }

test "the record's quote of any question ends as the report's question did" (
  words: Words,
  acts: Acts,
  sequels: Sequels,
) {
  inspection = follow_up(play(words, acts), sequels)
  for question in questions.ask(inspection, Plan.of(inspection)) {
    quoted = in_record(followup.query_of(question) else continue)
    asked = in_report(question, inspection.names(), inspection.passage.places())
    expect quoted.split_text(". ").list().last() == asked.split_text(". ").list().last()
  }
}
