// Small pieces of wording that several views share.
import ../rules/locating
import ../rules/span { Span }
import ../state/desk

// A span's place, for the start of a sentence or a heading.
pub fn place_of(span: Span) -> Text { "L{locating.describe(desk.places, span)[1..]}" }

pub fn letters(count: Int) -> Text { count.with_noun("letter", "letters") }

pub fn names(count: Int) -> Text { count.with_noun("protected name", "protected names") }
