// A run of letters. A letter's position counts from the start of the whole text, and not from the
// start of its line, so a span means the same letters however the lines are broken.
import json { Json }

// It includes `start` and leaves out `end`, and has at least one letter.
pub data Span { start: Size, end: Size } where start < end
pub Span is Json

pub fn Span.size(self) -> Size { @end - @start }

pub fn Span.has(self, at: Int) -> Bool { @start <= at < @end }

pub fn Span.overlaps(self, other: Span) -> Bool { @start < other.end and other.start < @end }

pub fn Span.covers(self, other: Span) -> Bool { @start <= other.start and other.end <= @end }

// Those of its letters that are wanted, with neighbors joined into one span.
pub fn Span.runs(self, is_wanted: fn(Size) -> Bool) -> List<Span> {
  claim every at: Size {
    (any run in result { run.has(at) }) == (@has(at) and is_wanted(at))
  }

  var runs = List<Span>(), start = @start
  for end in @start..@end + 1 {
    invariant @start <= start <= end and every at in start..end { @has(at) and is_wanted(at) }
    invariant every at: Size {
      (any run in runs { run.has(at) }) == (at < start and @has(at) and is_wanted(at))
    }

    if end < @end and is_wanted(end) { continue }
    if start < end { runs.push(Span { start, end }) }
    start = end + 1
  }

  runs
}

// Each of the spans once, in the order of the text.
pub fn once_each(spans: [Span]) -> List<Span> {
  claim every span: Span { result.has(span) == spans.has(span) }

  sorted = spans.sorted_by(it => (it.start, it.end))
  var kept = List<Span>()
  for at, span in sorted {
    invariant every it: Span { kept.has(it) == sorted[..at].has(it) }

    if kept.last() != span { kept.push(span) }
  }

  kept
}

// The spans that aren't inside another, once each and in the order of the text.
pub fn outermost(spans: [Span]) -> List<Span> {
  claim every span in result { spans.has(span) }
  claim every span in spans {
    any outer in result { outer.covers(span) }
  }

  claim are_staggered(result)

  var kept = List<Span>()
  for span in spans.sorted_by(it => (it.start, -it.end)) {
    if not (kept.last() is some(last) and last.covers(span)) { kept.push(span) }
  }

  kept
}

// Each begins after those before it begin, and ends after they end.
pub spec fn are_staggered(spans: [Span]) -> Bool {
  every later in 0..spans.size {
    every earlier in 0..later {
      spans[earlier].start < spans[later].start and spans[earlier].end < spans[later].end
    }
  }
}

test "spans that only overlap are both outermost" {
  spans = [(4, 7), (0, 2), (0, 5), (3, 5), (4, 7)].map(((start, end)) => Span { start, end })
  expect outermost(spans) == [Span { start: 0, end: 5 }, Span { start: 4, end: 7 }]
}

test "spans that only meet at an edge share no letter" {
  span = Span { start: 2, end: 5 }
  expect span.size() == 3 and span.has(2) and not span.has(5)
  expect not span.overlaps(Span { start: 5, end: 6 }) and span.overlaps(Span { start: 4, end: 6 })
  expect span.covers(span) and not span.covers(Span { start: 4, end: 6 })
}
