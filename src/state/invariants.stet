// What's true of the saved rows as a whole. None of this runs: `State.rules` proves that every
// change keeps it true, and a new store starts out that way.
part of state

pub proof fn new_state_is_valid() {
  claim State {}.has_valid_counts()
    and State {}.has_tracks_apart()
    and State {}.keeps_nothing_stray()
    and State {}.hides_held_clips()
}

// One encoder's segments never overlap.
pub spec fn State.has_tracks_apart(self) -> Bool {
  every id: Text {
    every other_id: Text {
      if id != other_id
          and @segments.row(id) is some(one)
          and @segments.row(other_id) is some(other) {
        not is_on_track(other, one.stream, one.encoder, one.span)
      }
    }
  }
}

// Whether that encoder sent the segment to that stream, and it has some moment of the span.
pub spec fn is_on_track(segment: Segment, stream: Str, encoder: Encoder, span: Span) -> Bool {
  segment.stream == stream
    and segment.encoder == encoder
    and max(span.start, segment.span.start) < min(span.end, segment.span.end)
}

spec fn State.is_kept_by(self, hold: Hold, segment: Segment, now: Moment) -> Bool {
  @is_in_force(hold, now) and has_footage(hold, segment)
}

spec fn has_footage(hold: Hold, segment: Segment) -> Bool {
  not hold.is_restored
    and segment.number <= hold.upload_count
    and shares_a_moment(hold.clip, segment)
}

// A hold needs its footage until its time is up, and then while an open dispute includes it.
spec fn State.is_in_force(self, hold: Hold, now: Moment) -> Bool {
  now < hold.held_until or any id: Text {
    @disputes.row(id) is some(dispute) and dispute.closed is none and dispute.includes(hold)
  }
}

// Whether a live clip, a hold or an open dispute needs the segment. `is_needed` works this out.
pub spec fn State.anything_needs(self, segment: Segment, now: Moment) -> Bool {
  any id: Text {
    (@clips.row(id) is some(clip) and shares_a_moment(clip, segment))
      or (@holds.row(id) is some(hold) and @is_kept_by(hold, segment, now))
      or (@disputes.row(id) is some(dispute)
        and dispute.closed is none
        and shares_a_moment(dispute.clip, segment))
  }
}

pub spec fn State.is_queued_for_release(self, segment: Segment) -> Bool {
  any key: (Text, Text) {
    @releases.row(key) is some(release)
      and (is_on_track(segment, release.stream, release.encoder, release.span)
        or (release.next is some(next)
          and is_on_track(segment, release.stream, release.encoder, next)))
  }
}

// Whether some row will start a release of the segment when it ends. That may be a hold that's
// over.
pub spec fn State.will_release_later(self, segment: Segment) -> Bool {
  any id: Text {
    (@clips.row(id) is some(clip) and shares_a_moment(clip, segment))
      or (@holds.row(id) is some(hold) and has_footage(hold, segment))
      or (@disputes.row(id) is some(dispute)
        and dispute.closed is none
        and shares_a_moment(dispute.clip, segment))
  }
}

// The expiry job passes over a kept segment, so each needs a release, queued or still to come.
pub spec fn State.keeps_nothing_stray(self) -> Bool {
  every id: Text {
    if @segments.row(id) is some(segment) and segment.is_kept {
      @will_release_later(segment) or @is_queued_for_release(segment)
    }
  }
}

// No row has a number that a later upload could be given.
pub spec fn State.has_valid_counts(self) -> Bool {
  every id: Text {
    (if @segments.row(id) is some(segment) { segment.number <= @upload_count })
      and (if @holds.row(id) is some(hold) { hold.upload_count <= @upload_count })
      and (if @disputes.row(id) is some(dispute) { dispute.upload_count <= @upload_count })
  }
}

// What stays the same of a segment. It may come to be kept, and a resend replaces its file.
pub data Footage {
  stream: Text,
  encoder: Encoder,
  span: Span,
  sha256: Text,
  number: Int,
  host: Text?,
  received_at: Moment?,
  expires_at: Moment,
}

// The segment with this id, if it has a moment of the clip.
spec fn State.footage_of(self, clip: Clip, id: Str) -> Footage? {
  segment = try @segments.row(id)
  if not shares_a_moment(clip, segment) { return none }
  Segment { stream, encoder, span, file, number, host, received_at, expires_at, is_kept: _ } =
    segment
  Footage { stream, encoder, span, sha256: file.sha256, number, host, received_at, expires_at }
}

// The same, if a dispute's playlist is built from that segment.
pub spec fn State.evidence_of(self, dispute: Dispute, id: Str) -> Footage? {
  segment = try @footage_of(dispute.clip, id)
  if segment.number <= dispute.upload_count { segment } else { none }
}

// The same, for a held clip's playlist.
pub spec fn State.held_footage_of(self, hold: Hold, id: Str) -> Footage? {
  segment = try @footage_of(hold.clip, id)
  if segment.number <= hold.upload_count { segment } else { none }
}

// A hold starts with all the footage that its live clip had, and none is added, changed or lost for
// as long as it's in force.
spec fn preserves_held_footage(before: State, after: State, now: Moment) -> Bool {
  every clip_id: Text {
    if after.holds.row(clip_id) is some(hold)
        and not hold.is_restored
        and after.is_in_force(hold, now) {
      every id: Text {
        if before.holds.row(clip_id) is some(earlier) and not earlier.is_restored {
          after.held_footage_of(hold, id) == before.held_footage_of(earlier, id)
        } else {
          before.clips.row(hold.corrected_clip else clip_id) is some(clip)
            and after.held_footage_of(hold, id) == before.footage_of(clip, id)
        }
      }
    }
  }
}

// A new takedown records where its clip's footage ends.
spec fn takedowns_end_with_footage(before: State, after: State) -> Bool {
  every id: Text {
    if after.holds.row(id) is some(hold)
        and hold.is_taken_down
        and not hold.is_restored
        and before.holds.row(id) != some(hold) {
      hold.footage_end is some(end) and before.has_footage_until(hold.clip, end)
    }
  }
}

// Shoppers are only shown live clips.
spec fn State.hides_held_clips(self) -> Bool {
  every id: Text {
    if @holds.row(id) is some(hold) and not hold.is_restored { @clips.row(id) is none }
  }
}

// A dispute starts with all the footage that its live or held clip had, and none is added, changed
// or lost for as long as it's open.
spec fn preserves_evidence(before: State, after: State) -> Bool {
  every dispute_id: Text {
    if after.disputes.row(dispute_id) is some(dispute) and dispute.closed is none {
      every id: Text {
        if before.disputes.row(dispute_id) is some(earlier) {
          after.evidence_of(dispute, id) == before.evidence_of(earlier, id)
        } else if before.clips.row(dispute.clip_id) is some(clip) {
          after.evidence_of(dispute, id) == before.footage_of(clip, id)
        } else {
          before.holds.row(dispute.clip_id) is some(hold)
            and after.evidence_of(dispute, id) == before.held_footage_of(hold, id)
        }
      }
    }
  }
}

// A dispute starts with each correction of its clip that's held, and loses none for as long as it's
// open. Their footage then stays as it was, by `preserves_held_footage`.
spec fn preserves_corrections(before: State, after: State, now: Moment) -> Bool {
  every dispute_id: Text {
    every id: Text {
      if after.disputes.row(dispute_id) is some(dispute)
          and dispute.closed is none
          and before.holds.row(id) is some(hold) {
        is_owed = match before.disputes.row(dispute_id) {
          some(earlier) => earlier.includes(hold)
          none => hold.corrected_clip == some(dispute.clip_id)
            and not hold.is_restored
            and now < hold.held_until
        }

        if is_owed {
          dispute.includes(hold) and after.holds.row(id) == some(hold)
        } else {
          not dispute.includes(hold)
        }
      }
    }
  }
}
