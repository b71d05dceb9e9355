// The footage that a playlist is built from, or that something needs.
part of state

// A stretch of a stream. With an `upload_count`, it's as it stood after that many uploads.
pub data Stretch { stream: Text, span: Span, upload_count: Int? = none }

// The stream is compared last, since that's slowest and one segment may meet thousands of these.
pub fn Stretch.covers(self, segment: Segment) -> Bool {
  @span.overlaps(segment.span)
    and not (@upload_count is some(count) and segment.number > count)
    and @stream == segment.stream
}

pub fn Clip.stretch(self) -> Stretch { Stretch { stream: @stream, span: @span } }

pub fn Hold.as_withdrawn(self) -> Stretch {
  Stretch { ..@clip.stretch(), upload_count: @upload_count }
}

// Later uploads are left out, or a host could displace what they said by sending other footage
// for the same time through their second encoder.
pub fn Dispute.as_opened(self) -> Stretch {
  claim result.span == @clip.span

  Stretch { ..@clip.stretch(), upload_count: @upload_count }
}
