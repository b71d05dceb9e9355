// Finds the segments that one encoder has sent for a stretch of a stream.
part of state

// In the index `start`, a stream's spare track comes after the whole of its main one. The encoder
// isn't a part of the key by itself, since the prover can't follow a range of three-part keys.
fn position(encoder: Encoder, time: Millis) -> Int { Int(encoder) * (1 << 53) + time }

spec fn start_of(segment: Segment) -> Int { position(segment.encoder, segment.span.start) }

spec fn starts_between(segment: Segment, stream: Str, from: Int, to: Int) -> Bool {
  segment.stream == stream and from <= start_of(segment) < to
}

// One encoder's segments that overlap `span`, in order, with their ids. At most `limit` of them
// start inside it.
pub fn State.segments_in(
  self,
  stream: Str,
  encoder: Encoder,
  span: Span,
  limit: Int = system.no_limit,
) -> List<(Text, Segment)> {
  claim every (id, segment) in result {
    @segments.row(id) == some(segment) and is_on_track(segment, stream, encoder, span)
  }

  claim every later in 0..result.size {
    every at in 0..later { result[at].1.span.start <= result[later].1.span.start }
  }

  // None is missed, unless the limit ended the list before it.
  claim if @has_tracks_apart() and limit > 0 {
    every id: Text {
      if @segments.row(id) is some(segment) and is_on_track(segment, stream, encoder, span) {
        result.has((id, segment))
          or (result.size >= limit and result[result.size - 1].1.span.end <= segment.span.start)
      }
    }
  }

  (start, end) = (position(encoder, span.start), position(encoder, span.end))

  // Of those that start before the span, only the last can reach into it.
  earlier = @last_between(stream, position(encoder, 0), start)
  earlier.filter(row => row.1.span.overlaps(span)) + @first_between(stream, start, end, limit)
}

// Whether the clip has this segment, and wouldn't have it with these times.
pub spec fn is_cut(segment: Segment, clip: Clip, span: Span) -> Bool {
  shares_a_moment(clip, segment) and not shares_a_moment(Clip { ..clip, span }, segment)
}

pub fn State.cuts_footage(self, clip: Clip, span: Span) -> Bool {
  claim if @has_tracks_apart() {
    result == any id: Text {
      @segments.row(id) is some(segment) and is_cut(segment, clip, span)
    }
  }

  @cuts_track(clip, :main, span) or @cuts_track(clip, :spare, span)
}

// Other writers wait for this, so it reads only the start of each part that's cut off.
fn State.cuts_track(self, clip: Clip, encoder: Encoder, span: Span) -> Bool {
  [clip.span.before(span), clip.span.after(span)].any(part => {
    part is some(cut)
      and @segments_in(clip.stream, encoder, cut, 1).any(row => not row.1.span.overlaps(span))
  })
}

// Whether this is the latest end in the clip's footage, or 0 if it has none.
spec fn State.has_footage_until(self, clip: Clip, end: Millis) -> Bool {
  every id: Text {
    if @segments.row(id) is some(segment) and shares_a_moment(clip, segment) {
      segment.span.end <= end
    }
  }
    and (end == 0 or any id: Text {
      @segments.row(id) is some(segment)
        and shares_a_moment(clip, segment)
        and segment.span.end == end
    })
}

pub fn State.footage_end(self, clip: Clip) -> Millis {
  claim if @has_tracks_apart() { @has_footage_until(clip, result) }

  max(@track_end(clip, :main), @track_end(clip, :spare))
}

fn State.track_end(self, clip: Clip, encoder: Encoder) -> Millis {
  last = @last_between(clip.stream, position(encoder, 0), position(encoder, clip.span.end))
  if last.first() is some((_, segment)) and clip.needs(segment) { segment.span.end } else { 0 }
}

fn State.last_between(self, stream: Str, from: Int, to: Int) -> List<(Text, Segment)> {
  claim every (id, segment) in result { @segments.row(id) == some(segment) }
  claim every (_, segment) in result { starts_between(segment, stream, from, to) }
  claim every id: Text {
    if @segments.row(id) is some(segment) and starts_between(segment, stream, from, to) {
      result.size == 1 and start_of(segment) <= start_of(result[0].1)
    }
  }

  @segments
    .all_by(it => it.start)
    .from((stream, from))
    .before((stream, to))
    .reversed()
    .limit(1)
    .to_list()
}

fn State.first_between(self, stream: Str, from: Int, to: Int, limit: Int) -> List<(Text, Segment)> {
  claim every (id, segment) in result { @segments.row(id) == some(segment) }
  claim every (_, segment) in result { starts_between(segment, stream, from, to) }
  claim every id: Text {
    if @segments.row(id) is some(segment) and starts_between(segment, stream, from, to) {
      result.has((id, segment)) or result.size >= limit
    }
  }

  claim every later in 0..result.size {
    every at in 0..later { start_of(result[at].1) <= start_of(result[later].1) }
  }

  claim every id: Text {
    if result.size > 0
        and @segments.row(id) is some(segment)
        and starts_between(segment, stream, from, to)
        and start_of(segment) < start_of(result[result.size - 1].1) {
      result.has((id, segment))
    }
  }

  @segments.all_by(it => it.start).from((stream, from)).before((stream, to)).limit(limit).to_list()
}
