// The rules that keep footage safe. They're proved of every route and job.
part of state

inline fn footage_rules(before: State, after: State, edit tx: Tx) {
  kept_only_unneeded = tx.keeps_rule(
    "a segment is deleted only once its time is up and nothing needs it",
    deletes_only_unneeded(before, after, tx),
  )
  proved require kept_only_unneeded

  kept_never_changed = tx.keeps_rule(
    "a segment is never changed, except for a new copy of the same video",
    segments_stay_the_same(before, after),
  )
  proved require kept_never_changed

  kept_only_short =
    tx.keeps_rule("a new segment's length is limited", new_segments_are_short(before, after))
  proved require kept_only_short

  kept_only_closed =
    tx.keeps_rule("a dispute is only ever closed", disputes_are_only_closed(before, after))
  proved require kept_only_closed

  // These let a dispute tell its own footage from what came later.
  kept_numbers = tx.keeps_rule(
    "a new segment's number is higher than any before it",
    numbers_only_rise(before, after),
  )
  proved require kept_numbers

  kept_copies = tx.keeps_rule(
    "a new dispute copies a live or held clip, and its count of uploads",
    disputes_copy_the_moment(before, after, tx),
  )
  proved require kept_copies

  kept_new_holds = tx.keeps_rule(
    "a hold records its clip's withdrawal or correction, and only a restore changes it",
    holds_copy_the_moment(before, after, tx),
  )
  proved require kept_new_holds

  kept_holds = tx.keeps_rule(
    "a hold lasts until its time is up and no open dispute includes it, or its clip is restored",
    holds_last(before, after, tx),
  )
  proved require kept_holds
}

fn deletes_only_unneeded(before: State, after: State, tx: Tx) -> Bool {
  after.segments.all_changes(before.segments, (_, was, now) => {
    (some(deleted), none) = (was, now) else return true
    deleted.expires_at <= tx.now and not after.is_needed(deleted, tx.now)
  })
}

fn segments_stay_the_same(before: State, after: State) -> Bool {
  after.segments.all_changes(before.segments, (_, was, now) => {
    (some(earlier), some(later)) = (was, now) else return true
    later == Segment { ..earlier, is_kept: later.is_kept, file: later.file }
      and later.file.sha256 == earlier.file.sha256
  })
}

// This isn't a `where` on Segment, since older builds stored longer ones.
fn new_segments_are_short(before: State, after: State) -> Bool {
  all_added(after.segments, before.segments, segment => {
    segment.span.end - segment.span.start <= max_segment_ms
  })
}

fn disputes_are_only_closed(before: State, after: State) -> Bool {
  after.disputes.all_changes(before.disputes, (_, was, now) => {
    earlier = was else return true
    earlier.closed is none
      and now is some(later)
      and later == Dispute { ..earlier, closed: later.closed }
  })
}

fn numbers_only_rise(before: State, after: State) -> Bool {
  before.upload_count <= after.upload_count
    and all_added(after.segments, before.segments, segment => {
      before.upload_count < segment.number <= after.upload_count
    })
}

fn disputes_copy_the_moment(before: State, after: State, tx: Tx) -> Bool {
  all_added(after.disputes, before.disputes, dispute => {
    copies_live = before.clips.get(dispute.clip_id) == some(dispute.clip)
      and dispute.upload_count == before.upload_count
      and dispute.corrected_clip is none
    copies_held = before.holds.get(dispute.clip_id) is some(hold)
      and not hold.is_restored
      and tx.now < hold.held_until
      and dispute.clip == hold.clip
      and dispute.upload_count == hold.upload_count
      and dispute.corrected_clip == hold.corrected_clip
    (copies_live or copies_held) and dispute.closed is none
  })
}

fn holds_copy_the_moment(before: State, after: State, tx: Tx) -> Bool {
  after.holds.all_changes(before.holds, (id, was, now) => {
    hold = now else return true
    if was is some(earlier) and not earlier.is_restored {
      return hold == Hold { ..earlier, is_restored: true }
        and after.clips.get(id) == some(hold.clip)
    }

    not hold.is_restored
      and before.clips.get(hold.corrected_clip else id) == some(hold.clip)
      and after.clips.get(hold.corrected_clip else id) != some(hold.clip)
      and not after.clips.has(id)
      and hold.upload_count == before.upload_count
      and hold.withdrawn_at == tx.now
      and hold.is_taken_down == (tx.role == Role.support.rank)
  })
}

fn holds_last(before: State, after: State, tx: Tx) -> Bool {
  after.holds.all_changes(before.holds, (_, was, now) => {
    (some(removed), none) = (was, now) else return true
    removed.is_restored
      or (removed.held_until <= tx.now and not after.is_included_in_dispute(removed))
  })
}
