// What a takedown stops its stream's host from publishing, for as long as it's held.
part of state

// The moments that a takedown blocks. A clip may be marked far ahead of its footage, and the host's
// next pitches come in that time.
fn Hold.blocked(self) -> Span? {
  claim every moment: Millis {
    (result is some(span) and span.start <= moment < span.end)
      == (@clip.span.start <= moment < @clip.span.end
        and if @footage_end is some(last) { moment < last })
  }

  end = @footage_end else return @clip.span
  if @clip.span.start < end {
    Span { start: @clip.span.start, end: min(end, @clip.span.end) }
  } else {
    none
  }
}

// Whether the clip has a moment that's blocked by a takedown which is still held.
pub fn State.repeats_takedown(self, clip: Clip, now: Moment) -> Bool {
  claim result == any id: Text {
    @holds.row(id) is some(hold)
      and hold.is_taken_down
      and not hold.is_restored
      and now < hold.held_until
      and hold.clip.stream == clip.stream
      and hold.blocked() is some(blocked)
      and max(blocked.start, clip.span.start) < min(blocked.end, clip.span.end)
  }

  takedowns = @holds.all_with_key(it => it.taken_down, clip.stream).values()
  takedowns.any(hold => {
    not hold.is_over(now) and hold.blocked() is some(blocked) and blocked.overlaps(clip.span)
  })
}

// Whether these times would give the clip such a moment that it doesn't have already.
pub fn State.adds_takedown(self, clip: Clip, span: Span, now: Moment) -> Bool {
  claim result == any id: Text {
    @holds.row(id) is some(hold)
      and hold.is_taken_down
      and not hold.is_restored
      and now < hold.held_until
      and hold.clip.stream == clip.stream
      and hold.blocked() is some(blocked)
      and meet_outside(blocked, span, clip.span)
  }

  [span.before(clip.span), span.after(clip.span)].any(part => {
    part is some(added) and @repeats_takedown(Clip { ..clip, span: added }, now)
  })
}

// Whether the first two share a moment that isn't in `known`.
spec fn meet_outside(one: Span, other: Span, known: Span) -> Bool {
  (start, end) = (max(one.start, other.start), min(one.end, other.end))
  start < end and (start < known.start or known.end < end)
}
