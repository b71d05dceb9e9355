// Finds whether a live clip, a hold or an open dispute needs a segment. Other writers wait for the
// answer, and a stream may have any number of disputes, so it doesn't read them all.
//
// An index can't find the stretches that overlap a segment, but it can find blocks of one length,
// by their starts. So a stretch is indexed as two blocks whose length is a power of two, one at
// each of its ends, which together cover it exactly. That power is their level.
part of state

type Level = Int where 0 <= it < 53

fn block_length(level: Level) -> Int { 1 << level }

fn level_of(span: Span) -> Level {
  claim block_length(result) <= span.end - span.start <= 2 * block_length(result)

  (span.end - span.start).bit_width() - 1
}

fn block_key(level: Level, start: Int) -> Int { level * (1 << 53) + start }

fn first_block(span: Span) -> Int { block_key(level_of(span), span.start) }

fn last_block(span: Span) -> Int {
  level = level_of(span)
  block_key(level, span.end - block_length(level))
}

spec fn has_block_between(clip: Clip, stream: Str, from: Int, to: Int) -> Bool {
  clip.stream == stream
    and (from <= first_block(clip.span) < to or from <= last_block(clip.span) < to)
}

pub fn State.is_needed(self, segment: Segment) -> Bool {
  claim result == @has_need_for(segment)

  for level in 0..53 {
    invariant every id: Text {
      if @clips.row(id) is some(clip) and shares_a_moment(clip, segment) {
        level_of(clip.span) >= level
      }
    }

    invariant every id: Text {
      if @holds.row(id) is some(hold)
          and segment.number <= hold.upload_count
          and shares_a_moment(hold.clip, segment) {
        level_of(hold.clip.span) >= level
      }
    }

    invariant every id: Text {
      if @disputes.row(id) is some(dispute)
          and dispute.closed is none
          and shares_a_moment(dispute.clip, segment) {
        level_of(dispute.clip.span) >= level
      }
    }

    from = block_key(level, max(segment.span.start - block_length(level) + 1, 0))
    to = block_key(level, segment.span.end)
    if not @clip_between(segment.stream, from, to).is_empty() { return true }
    if not @dispute_between(segment.stream, from, to).is_empty() { return true }
    if @has_hold_between(segment, from, to) { return true }
  }

  false
}

// Each of these returns one row that has a block whose key is in the range, if there is any.
fn State.clip_between(self, stream: Str, from: Int, to: Int) -> List<(Text, Clip)> {
  claim every (id, clip) in result { @clips.row(id) == some(clip) }
  claim every (_, clip) in result { has_block_between(clip, stream, from, to) }
  claim every id: Text {
    if @clips.row(id) is some(clip) and has_block_between(clip, stream, from, to) {
      result.size == 1
    }
  }

  @clips.all_by(it => it.block).from((stream, from)).before((stream, to)).limit(1).to_list()
}

fn State.dispute_between(self, stream: Str, from: Int, to: Int) -> List<(Text, Dispute)> {
  claim every (id, dispute) in result { @disputes.row(id) == some(dispute) }
  claim every (_, dispute) in result {
    dispute.closed is none and has_block_between(dispute.clip, stream, from, to)
  }

  claim every id: Text {
    if @disputes.row(id) is some(dispute)
        and dispute.closed is none
        and has_block_between(dispute.clip, stream, from, to) {
      result.size == 1
    }
  }

  @disputes.all_by(it => it.open_block).from((stream, from)).before((stream, to)).limit(1).to_list()
}

// Whether a hold that began after the segment arrived has a block whose key is in the range.
fn State.has_hold_between(self, segment: Segment, from: Int, to: Int) -> Bool {
  @holds
    .all_by(it => it.block)
    .from((segment.stream, from))
    .before((segment.stream, to))
    .any(row => row.read(hold => segment.number <= hold.upload_count))
}
