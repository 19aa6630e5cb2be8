// A run of letters. A letter's position counts from the start of the whole text, and not from the
// start of its line, so a span means the same letters however the lines are broken.
import json { Json }

// It includes `start` and leaves out `end`, and has at least one letter.
pub data Span { start: Size, end: Size } where start < end
pub Span is Json

pub fn Span.size(self) -> Size { @end - @start }

pub fn Span.has(self, at: Int) -> Bool { @start <= at < @end }

pub fn Span.overlaps(self, other: Span) -> Bool { @start < other.end and other.start < @end }

pub fn Span.covers(self, other: Span) -> Bool { @start <= other.start and other.end <= @end }

test "spans that only meet at an edge share no letter" {
  span = Span { start: 2, end: 5 }
  expect span.size() == 3 and span.has(2) and not span.has(5)
  expect not span.overlaps(Span { start: 5, end: 6 }) and span.overlaps(Span { start: 4, end: 6 })
  expect span.covers(span) and not span.covers(Span { start: 4, end: 6 })
}
