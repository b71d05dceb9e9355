// The list of rules that every change has to pass.
part of state

pub State is saved_state.Stored {
  keeps_members = true
  keeps_files = true

  // A key may be replaced or revoked while an upload that used it is still arriving.
  fn check_caller(self, user: saved_state.AppUser, _now: Moment) {
    hash = user.key_hash else return
    if @encoder_keys.find(it => it.hash, hash) is none { fail error.new(401, code: "key_revoked") }
  }

  // This runs after every change, whichever route or job made it. If a rule is broken, nothing is
  // saved.
  fn rules(before: State, after: State, edit tx: Tx) {
    // A new table won't compile until it's listed here.
    State {
      streams: _,
      encoder_keys: _,
      segments: _,
      clips: _,
      holds: _,
      disputes: _,
      releases: _,
      upload_count: _,
    } = after

    stream_rules(before, after, edit tx)
    key_rules(before, after, edit tx)
    segment_rules(before, after, edit tx)
    limit_rules(before, after, edit tx)
    release_rules(before, after, edit tx)

    // These are proved too. They're `inline` so that each `proved require` in them is proved with
    // the route or job that made the change, as if it were written here.
    footage_rules(before, after, edit tx)
    caller_rules(before, after, edit tx)

    // These are about all of the rows, so they're only proved. Tests skip them to break a rule.
    if not tx.skips_proof {
      proved require if before.has_tracks_apart() { after.has_tracks_apart() }
      proved require if before.has_tracks_apart()
          and before.has_valid_counts()
          and before.keeps_nothing_stray() {
        after.keeps_nothing_stray()
      }

      proved require if before.has_valid_counts() { after.has_valid_counts() }
      proved require if before.has_valid_counts() { preserves_evidence(before, after) }
      proved require if before.has_valid_counts() { preserves_held_footage(before, after, tx.now) }
      proved require preserves_corrections(before, after, tx.now)
      proved require if before.has_tracks_apart() { takedowns_end_with_footage(before, after) }
      proved require if before.hides_held_clips() { after.hides_held_clips() }
    }
  }
}

fn all_added<Row: Copy + Owned + Equal, By: store.Indexes<Text, Row>>(
  after: store.Table<Text, Row, store.InMemory, By>,
  before: store.Table<Text, Row, store.InMemory, By>,
  rule: fn(Row) -> Bool,
) -> Bool {
  after.all_changes(before, (_, was, now) => if was is none and now is some(row) {
    rule(row)
  } else {
    true
  })
}
