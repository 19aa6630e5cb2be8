// The words of each question for a rabbi. The report asks it in full, and the record quotes it
// without its places and counts, which can go out of date.
import ./entries { Query, Topic }
import ./locating { describe, describe_all }
import ./passage { Place }
import ./plan { Finding, names_within, rewriting_reach }
import ./questions { Question, held_topic, neighbor_topic }
import ./span { Span }
import ./wording { letters, subject }

pub const fitness_question =
  "In light of this report, and of any work that’s done, may the parchment be used?"

// What a question says of its fault, right after naming it.
table predicate(topic: Topic) -> Str? {
  :unruled                                      => "has no ruling"
  :ink_on_name                                  => "is on a protected name"
  :scrapes_beside_name or :rewrites_beside_name => "is right next to a protected name"
  :held_scraping or :held_rewriting or :adds_out_of_order or :lapsed => none
}

// How it ends.
table request(topic: Topic) -> Str {
  :held_scraping or :held_rewriting => "Is there a remedy that erases no name, and if not, what should be done with the parchment?"
  :unruled                          => "Should it be left, touched up or rewritten?"
  :ink_on_name                      => "The ruling on its kind is to add ink. Does that hold for a name too?"
  :adds_out_of_order                => "The ruling on its kind is to add ink. May the letter be added when those after it are already written?"
  :scrapes_beside_name              => "Can it be scraped without taking any ink from the name?"
  :rewrites_beside_name             => "Can it be erased without taking any ink from the name?"
  :lapsed                           => "Which remedy applies now?"
}

// Every question about a fault is put together here, so the record can't misquote the report.
fn phrase(topic: Topic, fault: Str, details: Text? = none) -> Text {
  opening = if predicate(topic) is some(said) { "{fault} {said}." } else { "{fault}." }
  if details is some(said) {
    "{opening} {said} {request(topic)}"
  } else {
    "{opening} {request(topic)}"
  }
}

pub fn in_report(question: Question, names: [Span], places: [Place]) -> Text {
  claim asks(result, question)

  match question {
    :held(it) => phrase(held_topic(it), subject(it, places), wording.obstacle(it, places))
    :unruled(it) => phrase(:unruled, subject(it, places), if_rewritten(it, names, places.size))
    :ink_on_name(it) => phrase(:ink_on_name, subject(it, places))
    :adds_out_of_order(it) => phrase(:adds_out_of_order, subject(it, places))
    :erases_beside_name(it) => phrase(neighbor_topic(it), subject(it, places))
    :lapsed(it, answer) => phrase(
      :lapsed,
      "{subject(it, places)} was answered {wording.by(answer.by)}: “{answer.decision.label()}”",
      "That answer has lapsed. {wording.ruling(it)}.",
    )
    :undecided(words) => "Words that are spelled like divine names haven’t been marked, and were treated as protected: {describe_all(places, words)}. Which of them are sacred?"
    :erases_look_alike(word) => "The proposed work erases ink at {describe(places, word)}. That word is spelled like a divine name, and was marked as ordinary. Is that right?"
    :fitness => fitness_question
  }
}

fn if_rewritten(finding: Finding, names: [Span], text_size: Size) -> Text {
  reach = rewriting_reach(finding.fault.span, text_size)
  reached = names_within(reach, names).size
  "Rewriting it would reach {letters(reach.size())} and {wording.names_or_none(reached)}."
}

pub fn in_record(query: Query) -> Text {
  :fault(topic, standing) = query else return fitness_question
  kind = standing.kind().label
  phrase(topic, if predicate(topic) is none { kind } else { "{kind}. It" }, summary(topic))
}

// What the record has in place of the report's details.
fn summary(topic: Topic) -> Text? {
  match topic {
    :held_scraping => wording.scraping_would_take_from("a protected name")
    :held_rewriting => wording.rewriting_would_reach("a protected name")
    :lapsed => "Its ruling differs from an earlier answer, which no longer applies."
    :unruled | :ink_on_name | :adds_out_of_order | :scrapes_beside_name | :rewrites_beside_name =>
      none
  }
}

// A question names its fault, if it has one, and ends by asking what's open about it.
pub spec fn asks(said: Str, question: Question) -> Bool {
  match question {
    :held(it) => is_about(said, it) and said.ends_with("what should be done with the parchment?")
    :unruled(it) => is_about(said, it) and said.ends_with("left, touched up or rewritten?")
    :ink_on_name(it) => is_about(said, it) and said.ends_with("Does that hold for a name too?")
    :adds_out_of_order(it) => is_about(said, it) and said.ends_with("are already written?")
    :erases_beside_name(it) => is_about(said, it) and said.ends_with("any ink from the name?")
    :lapsed(it, _) => is_about(said, it) and said.ends_with("Which remedy applies now?")
    :undecided(_) => said.ends_with("Which of them are sacred?")
    :erases_look_alike(_) => said.ends_with("marked as ordinary. Is that right?")
    :fitness => said == fitness_question
  }
}

spec fn is_about(said: Str, finding: Finding) -> Bool {
  said.starts_with("Fault {finding.fault.number} (")
}
