// The limits on how many rows there may be. Routes don't test them: a change that exceeds one gets
// 409, with the rule's message.
part of state

const max_streams_per_host = 100_000
const max_segments_per_encoder = 100_000
const max_clips_per_stream = 2_000
const max_held_corrections = 2_000  // in a stream. Uploads wait while its holds are read.

fn limit_rules(before: State, after: State, edit tx: Tx) {
  tx.guard_rule(
    "a host's streams are limited",
    new_streams_fit(before, after),
    message: "You have too many streams.",
  )

  tx.guard_rule(
    "an encoder's segments are limited",
    new_segments_fit(before, after),
    message: "This stream has too many segments. Start another.",
  )

  tx.guard_rule(
    "a stream's clips are limited",
    new_clips_fit(before, after, tx.now),
    message: "This stream has too many clips.",
  )

  tx.guard_rule(
    "a stream's held corrections are limited",
    new_corrections_fit(before, after, tx.now),
    message: "This stream has too many held corrections.",
  )
}

fn new_streams_fit(before: State, after: State) -> Bool {
  after.streams.all_new_values(
    before.streams,
    stream => stream.host,
    host => after.streams.count_by(it => it.host, host) <= max_streams_per_host,
  )
}

fn new_segments_fit(before: State, after: State) -> Bool {
  all_added(after.segments, before.segments, segment => {
    track = (segment.stream, segment.encoder.name)
    after.segments.count_by(it => it.track, track) <= max_segments_per_encoder
  })
}

fn new_clips_fit(before: State, after: State, now: Moment) -> Bool {
  after.clips.all_changes(before.clips, (id, earlier, later) => {
    (none, some(clip)) = (earlier, later) else return true
    is_restore = before.held(id, now) is not none
    is_restore or after.clip_count(clip.stream, now) <= max_clips_per_stream
  })
}

// The stream's live and held clips together.
fn State.clip_count(self, stream: Str, now: Moment) -> Int {
  @clips.count_by(it => it.stream, stream)
    + @holds.all_by(it => it.stream_ends).under(stream).after((stream, now)).count()
}

fn new_corrections_fit(before: State, after: State, now: Moment) -> Bool {
  all_added(after.holds, before.holds, hold => {
    hold.corrected_clip is none
      or after.held_corrections(hold.clip.stream, now) <= max_held_corrections
  })
}

// Those that only a dispute still keeps don't count, or a refusal would tell the host of it.
fn State.held_corrections(self, stream: Str, now: Moment) -> Int {
  @holds.all_by(it => it.correction_ends).under(stream).after((stream, now)).count()
}
