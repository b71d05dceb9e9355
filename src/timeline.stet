// Times on a stream's timeline, which both of its encoders and its host share.
import error
import json { Json }

// Milliseconds from any origin. The limit is the largest integer that every JSON reader keeps.
pub type Millis = Int where 0 <= it < 1 << 53

// A stretch of time, which includes its start and not its end.
pub data Span { start: Millis, end: Millis } where start < end

// The span that a caller sent. If it's empty or backward, they get 400.
pub fn requested_span(start_ms: Millis, end_ms: Millis) -> Span {
  error.check(start_ms < end_ms, "end_ms has to be after start_ms")
  Span { start: start_ms, end: end_ms }
}

pub fn Span.overlaps(self, other: Span) -> Bool { @start < other.end and other.start < @end }
pub fn Span.contains(self, other: Span) -> Bool { @start <= other.start and other.end <= @end }

// The parts of this span that are before and after the other.
pub fn Span.before(self, other: Span) -> Span? {
  if @start < other.start { Span { start: @start, end: min(@end, other.start) } } else { none }
}

pub fn Span.after(self, other: Span) -> Span? {
  if other.end < @end { Span { start: max(@start, other.end), end: @end } } else { none }
}

// The shortest span that has all of both.
pub fn Span.joined(self, other: Span) -> Span {
  Span { start: min(@start, other.start), end: max(@end, other.end) }
}

pub type Encoder = main | spare
pub Encoder is Json
