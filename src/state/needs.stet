// Finds whether a live clip, a hold or an open dispute needs a segment. Other writers wait for the
// answer, and a stream may have any number of disputes, so it doesn't read them all.
//
// An index can't find the stretches that overlap a segment, but it can find blocks of one length,
// by their starts. So a stretch is indexed as two blocks whose length is a power of two, one at
// each of its ends, which together cover it exactly. That power is their level.
part of state

type Level = Int where 0 <= it < 53

fn block_length(level: Level) -> Int { 1 << level }

fn level_of(span: Span) -> Level {
  claim block_length(result) <= span.end - span.start <= 2 * block_length(result)

  (span.end - span.start).bit_width() - 1
}

fn block_key(level: Level, start: Int) -> Int { level * (1 << 53) + start }

fn first_block(span: Span) -> Int { block_key(level_of(span), span.start) }

fn last_block(span: Span) -> Int {
  level = level_of(span)
  block_key(level, span.end - block_length(level))
}

// The range of keys of this level's blocks that overlap the span.
fn blocks_over(span: Span, level: Level) -> (Int, Int) {
  (block_key(level, max(span.start - block_length(level) + 1, 0)), block_key(level, span.end))
}

spec fn has_block_between(clip: Clip, stream: Str, from: Int, to: Int) -> Bool {
  clip.stream == stream
    and (from <= first_block(clip.span) < to or from <= last_block(clip.span) < to)
}

// Whether every segment that the stretch could have is needed.
pub spec fn State.needs_all_of(self, stretch: Stretch, now: Moment) -> Bool {
  every segment: Segment {
    if stretch.covers(segment) { @anything_needs(segment, now) }
  }
}

pub fn State.is_needed(self, segment: Segment, now: Moment) -> Bool {
  claim result == @anything_needs(segment, now)

  @need_for(segment, now) is not none
}

pub fn State.need_for(self, segment: Segment, now: Moment) -> Stretch? {
  claim (result is not none) == @anything_needs(segment, now)
  claim if result is some(need) { @needs_all_of(need, now) }

  for level in 0..53 {
    invariant every id: Text {
      if @clips.row(id) is some(clip) and shares_a_moment(clip, segment) {
        level_of(clip.span) >= level
      }
    }

    invariant every id: Text {
      if @disputes.row(id) is some(dispute)
          and dispute.closed is none
          and shares_a_moment(dispute.clip, segment) {
        level_of(dispute.clip.span) >= level
      }
    }

    (from, to) = blocks_over(segment.span, level)
    if @clip_between(segment.stream, from, to).first() is some((_, clip)) { return clip.stretch() }
    if @dispute_between(segment.stream, from, to).first() is some((_, dispute)) {
      return dispute.clip.stretch()  // It also keeps the later uploads that it doesn't show.
    }
  }

  hold = try @hold_for(segment, now)
  hold.as_withdrawn()
}

// Each of these returns one row that has a block whose key is in the range, if there is any.
fn State.clip_between(self, stream: Str, from: Int, to: Int) -> List<(Text, Clip)> {
  claim every (id, clip) in result { @clips.row(id) == some(clip) }
  claim every (_, clip) in result { has_block_between(clip, stream, from, to) }
  claim every id: Text {
    if @clips.row(id) is some(clip) and has_block_between(clip, stream, from, to) {
      result.size == 1
    }
  }

  @clips.all_by(it => it.block).from((stream, from)).before((stream, to)).limit(1).to_list()
}

fn State.dispute_between(self, stream: Str, from: Int, to: Int) -> List<(Text, Dispute)> {
  claim every (id, dispute) in result { @disputes.row(id) == some(dispute) }
  claim every (_, dispute) in result {
    dispute.closed is none and has_block_between(dispute.clip, stream, from, to)
  }

  claim every id: Text {
    if @disputes.row(id) is some(dispute)
        and dispute.closed is none
        and has_block_between(dispute.clip, stream, from, to) {
      result.size == 1
    }
  }

  @disputes.all_by(it => it.open_block).from((stream, from)).before((stream, to)).limit(1).to_list()
}

spec fn State.some_hold_needs(self, segment: Segment, now: Moment) -> Bool {
  any id: Text {
    @holds.row(id) is some(hold) and @is_kept_by(hold, segment, now)
  }
}

spec fn State.is_stored(self, hold: Hold) -> Bool {
  any id: Text { @holds.row(id) == some(hold) }
}

fn State.hold_for(self, segment: Segment, now: Moment) -> Hold? {
  claim if result is some(hold) {
    @is_stored(hold) and @is_kept_by(hold, segment, now)
  } else {
    not @some_hold_needs(segment, now)
  }

  for range in @ranges_to_search(segment) {
    if @search_range(range, segment, now) is some(hold) { return hold }
  }

  none
}

// The most holds that `hold_for` reads for this segment.
pub fn State.holds_to_read(self, segment: Segment) -> Int {
  @ranges_to_search(segment).sum(range => @holds_in(segment.stream, range).count())
}

// A range of keys in one of the indexes of a stream's holds.
type HoldRange = since_upload(Int) | first_blocks(Int, Int) | last_blocks(Int, Int)

spec fn HoldRange.has(self, hold: Hold) -> Bool {
  match self {
    :since_upload(number) => number <= hold.upload_count
    :first_blocks(from, to) => from <= first_block(hold.clip.span) < to
    :last_blocks(from, to) => from <= last_block(hold.clip.span) < to
  }
}

// A hold has to overlap the segment and to have begun after it arrived, and no index finds both.
// Reading this many that began later is quicker than searching every level.
const few_holds = 50

fn State.ranges_to_search(self, segment: Segment) -> List<HoldRange> {
  claim every hold: Hold {
    if has_footage(hold, segment) {
      any range in result { range.has(hold) }
    }
  }

  later = HoldRange.since_upload(segment.number)
  if @holds_in(segment.stream, later).count() <= few_holds { return [later] }
  var ranges = List<HoldRange>()
  for level in 0..53 {
    invariant every hold: Hold {
      if has_footage(hold, segment) and level_of(hold.clip.span) < level {
        any range in ranges { range.has(hold) }
      }
    }

    (from, to) = blocks_over(segment.span, level)
    ranges.push(:first_blocks(from, to))
    ranges.push(:last_blocks(from, to))
  }

  ranges
}

type HoldWalk = store.Iter<Text, Hold, store.InMemory, store.ByIndex<(Text, Int)>>

// Each end's blocks have an index of their own, since the prover can't follow one that has both.
fn State.holds_in(self, stream: Str, range: HoldRange) -> HoldWalk {
  claim every id: Text {
    if @holds.row(id) is some(hold)
        and not hold.is_restored
        and hold.clip.stream == stream
        and range.has(hold) {
      result.rows_left().has(id)
    }
  } by {
    cases range
  }

  match range {
    :since_upload(number) => @holds.all_by(it => it.began).under(stream).from((stream, number))
    :first_blocks(from, to) =>
      @holds.all_by(it => it.first_block).from((stream, from)).before((stream, to))
    :last_blocks(from, to) =>
      @holds.all_by(it => it.last_block).from((stream, from)).before((stream, to))
  }
}

// A hold in the range that needs the segment, if there is any.
fn State.search_range(self, range: HoldRange, segment: Segment, now: Moment) -> Hold? {
  claim if result is some(hold) { @is_stored(hold) and @is_kept_by(hold, segment, now) }
  claim every id: Text {
    if @holds.row(id) is some(hold) and range.has(hold) and @is_kept_by(hold, segment, now) {
      result is not none
    }
  }

  for row in @holds_in(segment.stream, range) {
    invariant every id: Text {
      if @holds.row(id) is some(hold) and range.has(hold) and @is_kept_by(hold, segment, now) {
        _rest.rows_left().has(id)
      }
    }

    needs_it = row.read(hold => {
      segment.number <= hold.upload_count
        and hold.clip.needs(segment)
        and @still_needs_footage(hold, now)
    })

    if needs_it { return row.value() }
  }

  none
}
