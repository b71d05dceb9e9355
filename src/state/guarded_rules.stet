// Rules that are checked on every change, and not proved. So are those in limits.stet.
part of state

fn stream_rules(before: State, after: State, edit tx: Tx) {
  only_added = after.streams.all_changes(before.streams, (_, was, now) => {
    was is none and now is some(stream) and stream.host == tx.user_id
  })

  tx.guard_rule("a stream is added by its host, and never changed", only_added)
}

fn key_rules(before: State, after: State, edit tx: Tx) {
  by_host = after.encoder_keys.all_changes(before.encoder_keys, (id, was, now) => {
    key = now else was else return true
    id == encoder_id(key.stream, key.encoder) and after.is_host_of(tx.user_id, key.stream)
  })

  tx.guard_rule("only a stream's host changes its keys", by_host)
}

fn segment_rules(before: State, after: State, edit tx: Tx) {
  by_encoder = all_added(after.segments, before.segments, segment => {
    tx.user_id == encoder_id(segment.stream, segment.encoder)
  })

  tx.guard_rule("only an encoder adds its segments", by_encoder)

  // `State.segments_in` relies on this.
  apart = all_added(after.segments, before.segments, segment => {
    after.segments_in(segment.stream, segment.encoder, segment.span).size == 1
  })

  tx.guard_rule("one encoder's segments never overlap", apart)
}

// Without these, kept segments would stay for ever.
fn release_rules(before: State, after: State, edit tx: Tx) {
  clips_release = after.clips.all_changes(before.clips, (id, was, now) => {
    (some(clip), none) = (was, now) else return true
    after.holds.has(id) or after.is_releasing(clip)
  })

  tx.guard_rule("a clip's footage is held or released when it's withdrawn", clips_release)

  holds_release = after.holds.all_changes(before.holds, (_, was, now) => {
    (some(hold), none) = (was, now) else return true
    hold.is_restored or after.is_releasing(hold.clip)
  })

  tx.guard_rule("a clip's footage is released when its hold is over", holds_release)

  disputes_release = after.disputes.all_changes(before.disputes, (_, _, now) => {
    dispute = now else return true
    dispute.closed is none or after.is_releasing(dispute.clip)
  })

  tx.guard_rule("a dispute's footage is released when it's closed", disputes_release)
}

fn State.is_releasing(self, clip: Clip) -> Bool {
  Encoder.all.all(encoder => {
    @releases.get((clip.stream, encoder.name)) is some(release)
      and (release.span.contains(clip.span) or release.next?.contains(clip.span) == true)
  })
}
