// The list of rules that every change has to pass.
part of state

pub State is saved_state.Stored {
  keeps_members = true
  keeps_files = true

  // A key may be replaced or revoked while an upload that used it is still arriving.
  fn check_caller(self, user: saved_state.AppUser, _now: Moment) {
    hash = user.key_hash else return
    if @encoder_keys.find(it => it.hash, hash) is none { fail error.new(401, code: "key_revoked") }
  }

  // This runs after every change, whichever route or job made it. If a rule is broken, nothing is
  // saved.
  //
  // It's long because each `proved require` has to stay in this function, which is the one that's
  // proved for each route and job. A helper can only work out a rule's Bool.
  fn rules(before: State, after: State, edit tx: Tx) {
    // A new table won't compile until it's listed here.
    State {
      streams: _,
      encoder_keys: _,
      segments: _,
      clips: _,
      holds: _,
      disputes: _,
      releases: _,
      upload_count: _,
    } = after

    stream_rules(before, after, edit tx)
    key_rules(before, after, edit tx)
    segment_rules(before, after, edit tx)
    limit_rules(before, after, edit tx)
    release_rules(before, after, edit tx)

    // These keep footage safe, so they're also proved of every route and job.
    kept_only_unneeded = tx.keeps_rule(
      "a segment is deleted only once its time is up and nothing needs it",
      deletes_only_unneeded(before, after, tx),
    )
    proved require kept_only_unneeded

    kept_never_changed = tx.keeps_rule(
      "a segment is never changed, except for a new copy of the same video",
      segments_stay_the_same(before, after),
    )
    proved require kept_never_changed

    kept_only_short =
      tx.keeps_rule("a new segment's length is limited", new_segments_are_short(before, after))
    proved require kept_only_short

    kept_only_closed =
      tx.keeps_rule("a dispute is only ever closed", disputes_are_only_closed(before, after))
    proved require kept_only_closed

    // These let a dispute tell its own footage from what came later.
    kept_numbers = tx.keeps_rule(
      "a new segment's number is higher than any before it",
      numbers_only_rise(before, after),
    )
    proved require kept_numbers

    kept_copies = tx.keeps_rule(
      "a new dispute copies a live or held clip, and its count of uploads",
      disputes_copy_the_moment(before, after, tx),
    )
    proved require kept_copies

    kept_new_holds = tx.keeps_rule(
      "a hold records its clip's withdrawal or correction, and only a restore changes it",
      holds_copy_the_moment(before, after, tx),
    )
    proved require kept_new_holds

    kept_holds = tx.keeps_rule(
      "a hold lasts until its time is up and no open dispute includes it, or its clip is restored",
      holds_last(before, after, tx),
    )
    proved require kept_holds

    // These say who may do what, and are proved too.
    kept_marks =
      tx.keeps_rule("a clip is marked by its stream's host", marks_are_by_host(before, after, tx))
    proved require kept_marks

    kept_corrections = tx.keeps_rule(
      "only its host changes a clip, and only its times",
      corrections_are_by_host(before, after, tx),
    )
    proved require kept_corrections

    kept_withdrawals = tx.keeps_rule(
      "only its host or support withdraws a clip",
      withdrawals_are_allowed(before, after, tx),
    )
    proved require kept_withdrawals

    kept_restores = tx.keeps_rule(
      "a held clip is restored by its host or, after a takedown, by support",
      restores_are_allowed(before, after, tx),
    )
    proved require kept_restores

    kept_takedowns = tx.keeps_rule(
      "only support publishes a moment that a held takedown blocks",
      takedowns_stick(before, after, tx),
    )
    proved require kept_takedowns

    kept_disputes = tx.keeps_rule(
      "only support opens or closes a dispute, and in their own name",
      disputes_are_by_support(before, after, tx),
    )
    proved require kept_disputes

    kept_closers = tx.keeps_rule(
      "nobody closes a dispute about their own clip",
      closers_are_impartial(before, after, tx),
    )
    proved require kept_closers

    kept_roles = tx.keeps_rule(
      "streams, keys, clips and disputes are changed under the caller's present role",
      uses_present_role(before, after, tx),
    )
    proved require kept_roles

    // These are about all of the rows, so they're only proved. Tests skip them to break a rule.
    if not tx.skips_proof {
      proved require if before.has_tracks_apart() { after.has_tracks_apart() }
      proved require if before.has_tracks_apart()
          and before.has_valid_counts()
          and before.keeps_nothing_stray() {
        after.keeps_nothing_stray()
      }

      proved require if before.has_valid_counts() { after.has_valid_counts() }
      proved require if before.has_valid_counts() { preserves_evidence(before, after) }
      proved require if before.has_valid_counts() { preserves_held_footage(before, after, tx.now) }
      proved require preserves_corrections(before, after, tx.now)
      proved require if before.has_tracks_apart() { takedowns_end_with_footage(before, after) }
      proved require if before.hides_held_clips() { after.hides_held_clips() }
    }
  }
}

fn all_added<Row: Copy + Owned + Equal, By: store.Indexes<Text, Row>>(
  after: store.Table<Text, Row, store.InMemory, By>,
  before: store.Table<Text, Row, store.InMemory, By>,
  rule: fn(Row) -> Bool,
) -> Bool {
  after.all_changes(before, (_, was, now) => if was is none and now is some(row) {
    rule(row)
  } else {
    true
  })
}
