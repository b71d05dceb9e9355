// The rules about who may change what. They're proved of every route and job. A route gives its
// own refusal, from src/access.stet.
part of state

inline fn caller_rules(before: State, after: State, edit tx: Tx) {
  kept_marks =
    tx.keeps_rule("a clip is marked by its stream's host", marks_are_by_host(before, after, tx))
  proved require kept_marks

  kept_corrections = tx.keeps_rule(
    "only its host changes a clip, and only its times",
    corrections_are_by_host(before, after, tx),
  )
  proved require kept_corrections

  kept_withdrawals = tx.keeps_rule(
    "only its host or support withdraws a clip",
    withdrawals_are_allowed(before, after, tx),
  )
  proved require kept_withdrawals

  kept_restores = tx.keeps_rule(
    "a held clip is restored by its host or, after a takedown, by support",
    restores_are_allowed(before, after, tx),
  )
  proved require kept_restores

  kept_takedowns = tx.keeps_rule(
    "only support publishes a moment that a held takedown blocks",
    takedowns_stick(before, after, tx),
  )
  proved require kept_takedowns

  kept_disputes = tx.keeps_rule(
    "only support opens or closes a dispute, and in their own name",
    disputes_are_by_support(before, after, tx),
  )
  proved require kept_disputes

  kept_closers = tx.keeps_rule(
    "nobody closes a dispute about their own clip",
    closers_are_impartial(before, after, tx),
  )
  proved require kept_closers

  kept_roles = tx.keeps_rule(
    "streams, keys, clips and disputes are changed under the caller's present role",
    uses_present_role(before, after, tx),
  )
  proved require kept_roles
}

fn marks_are_by_host(before: State, after: State, tx: Tx) -> Bool {
  after.clips.all_changes(before.clips, (id, was, now) => {
    (none, some(clip)) = (was, now) else return true
    by_host = tx.role == Role.host.rank and after.is_host_of(tx.user_id, clip.stream)
    is_restore = before.holds.get(id)?.is_restored == false  // That has its own rule.
    by_host or is_restore
  })
}

fn corrections_are_by_host(before: State, after: State, tx: Tx) -> Bool {
  after.clips.all_changes(before.clips, (_, was, now) => {
    (some(earlier), some(later)) = (was, now) else return true
    tx.role == Role.host.rank
      and before.is_host_of(tx.user_id, earlier.stream)
      and later == Clip { ..earlier, span: later.span }
  })
}

fn withdrawals_are_allowed(before: State, after: State, tx: Tx) -> Bool {
  after.clips.all_old_rows(before.clips, clip => {
    tx.role == Role.support.rank
      or (tx.role == Role.host.rank and before.is_host_of(tx.user_id, clip.stream))
  })
}

fn restores_are_allowed(before: State, after: State, tx: Tx) -> Bool {
  after.clips.all_changes(before.clips, (id, was, now) => {
    (none, some(clip), some(hold)) = (was, now, before.holds.get(id)) else return true
    if hold.is_restored { return true }
    is_own = before.is_host_of(tx.user_id, clip.stream)
    may_restore = if hold.is_taken_down {
      tx.role == Role.support.rank and not is_own
    } else {
      tx.role == Role.host.rank and is_own
    }

    may_restore
      and hold.corrected_clip is none
      and tx.now < hold.held_until
      and after.holds.get(id)?.is_restored == true
  })
}

fn takedowns_stick(before: State, after: State, tx: Tx) -> Bool {
  tx.role == Role.support.rank or after.clips.all_changes(before.clips, (_, was, now) => {
    clip = now else return true
    earlier = was else return not before.repeats_takedown(clip, tx.now)
    not before.adds_takedown(earlier, clip.span, tx.now)
  })
}

fn disputes_are_by_support(before: State, after: State, tx: Tx) -> Bool {
  after.disputes.all_changes(before.disputes, (_, was, now) => {
    name = if was is none { now?.opened_by } else { now?.closed?.closed_by }
    tx.role == Role.support.rank and name == tx.user_id
  })
}

fn closers_are_impartial(before: State, after: State, tx: Tx) -> Bool {
  after.disputes.all_old_rows(before.disputes, dispute => {
    not before.is_host_of(tx.user_id, dispute.clip.stream)
  })
}

// `tx.role` is from when the request began, and the store only stops that if the rank has fallen.
fn uses_present_role(before: State, after: State, tx: Tx) -> Bool {
  present = tx.members.get(tx.user_id)?.role else return true
  present == tx.role
    or (is_untouched(after.streams, before.streams)
      and is_untouched(after.encoder_keys, before.encoder_keys)
      and is_untouched(after.clips, before.clips)
      and is_untouched(after.disputes, before.disputes))
}

fn is_untouched<Row: Copy + Owned + Equal, By: store.Indexes<Text, Row>>(
  after: store.Table<Text, Row, store.InMemory, By>,
  before: store.Table<Text, Row, store.InMemory, By>,
) -> Bool {
  after.all_changes(before, (_, _, _) => false)
}
