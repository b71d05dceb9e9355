// Times on a stream's timeline, which both of its encoders and its host share.
import json { Json }

// Milliseconds from any origin. The limit is the largest integer that every JSON reader keeps.
pub type Millis = Int where 0 <= it < 1 << 53

// A stretch of time, which includes its start and not its end.
pub data Span { start: Millis, end: Millis } where start < end

pub fn Span.overlaps(self, other: Span) -> Bool { @start < other.end and other.start < @end }

pub type Encoder = main | spare
pub Encoder is Json
