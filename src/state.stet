// The stored data, and the rules that it follows. Rows are kept in memory, and each change is
// synced to a log on disk before its response is sent.
part state/indexes, state/invariants, state/limits, state/needs, state/takedowns, state/tracks

import error
import json { Json }
import system
import server/attachments { File }
import server/saved_state { Tx }
import server/store
import ./access { Role }
import ./timeline { Encoder, Millis, Span }

pub type Title = Text where 1 <= it.char_count() <= 200

pub data Stream { host: Text, title: Title }

// A key is stored under its encoder's id, which is who its uploads are made by.
pub data EncoderKey { stream: Text, encoder: Encoder, hash: Text }

pub fn encoder_id(stream: Str, encoder: Encoder) -> Text { "encoder:{encoder.name}:{stream}" }

pub const max_segment_ms = 60_000

pub data Segment {
  stream: Text,
  encoder: Encoder,
  span: Span,
  file: File,
  number: Int,         // the State's `upload_count` once this had arrived
  host: Text? = none,  // the stream's. Older builds didn't record this, or `received_at`.
  received_at: Moment? = none,
  expires_at: Moment,
  is_kept: Bool = false,  // Its time is up, but it was needed when that was last checked.
}

// The platform's own id for a product.
pub type Product = Text where 1 <= it.char_count() <= 200

pub data Clip { stream: Text, product: Product, span: Span }

// This is true of both encoders' segments, since a late upload can change which ones are played.
pub fn Clip.needs(self, segment: Segment) -> Bool {
  @stream == segment.stream and @span.overlaps(segment.span)
}

// A withdrawn clip, under the id that it had. A correction that cuts footage out of a clip
// withdraws its earlier times in the same way, under a new id.
pub data Hold {
  clip: Clip,
  upload_count: Int,  // the State's, when the clip was withdrawn
  withdrawal: Text,   // an id, which puts withdrawals in order even if their times don't
  withdrawn_at: Moment,
  held_until: Moment,
  is_taken_down: Bool,  // Support withdrew it.
  is_restored: Bool = false,
  corrected_clip: Text? = none,  // the clip's own id, if these are its times before a correction
  footage_end: Millis? = none,  // the State's for a takedown's clip. Older builds didn't record it.
}

// Its row stays until a job gets to it, which waits while the disk is full or an open dispute
// includes it.
pub fn Hold.is_over(self, now: Moment) -> Bool { @is_restored or @held_until <= now }

pub type Remark = Text where 1 <= it.char_count() <= 2_000
pub data Closing is Json { outcome: Remark, closed_by: Text, closed_at: Moment }

// It has its own copy of the clip, which may be withdrawn meanwhile.
pub data Dispute {
  clip_id: Text,
  clip: Clip,
  upload_count: Int,  // the State's when this was opened, or the hold's if the clip was held
  reason: Remark,
  opened_by: Text,
  opened_at: Moment,
  closed: Closing? = none,
  corrected_clip: Text? = none,   // the hold's, if this is about a held correction
  last_correction: Text? = none,  // the State's for this clip, when this was opened
}

// Whether the hold is a correction of the disputed clip, and was held when this was opened. A clip
// may have thousands, and any number of disputes, so those share the holds' rows.
pub fn Dispute.includes(self, hold: Hold) -> Bool {
  hold.corrected_clip == some(@clip_id)
    and @last_correction is some(last)
    and hold.withdrawal <= last
    and not hold.is_over(@opened_at)
}

pub type DisputeStatus = open | closed

// A stretch that something has stopped needing, whose kept segments are still to be checked again.
// Releases take turns by `due`. A track has one, under its stream and its encoder's name. Older
// builds made one for each need, under that need's id.
pub data Release {
  stream: Text,
  encoder: Encoder,
  span: Span,
  due: Moment,
  next: Span? = none,  // has all that's been released meanwhile, and follows `span`
}

pub type State {
  pub streams: store.Table<Text, Stream, store.InMemory, StreamIndexes> = store.Table(),
  pub encoder_keys: store.Table<Text, EncoderKey, store.InMemory, KeyIndexes> = store.Table(),
  pub segments: store.Table<Text, Segment, store.InMemory, SegmentIndexes> = store.Table(),
  pub clips: store.Table<Text, Clip, store.InMemory, ClipIndexes> = store.Table(),  // the live ones
  pub holds: store.Table<Text, Hold, store.InMemory, HoldIndexes> = store.Table(),
  pub disputes: store.Table<Text, Dispute, store.InMemory, DisputeIndexes> = store.Table(),
  pub releases: store.Table<(Text, Text), Release, store.InMemory, ReleaseIndexes> = store.Table(),
  pub upload_count: Int = 0,
}

pub State is store.Tables

pub const database = saved_state.Database<State>.new()

pub fn State.host_of(self, stream: Str) -> Text {
  @streams.get(stream)?.host else panic("streams are never removed")
}

pub fn State.is_host_of(self, member: Str, stream: Str) -> Bool {
  @streams.get(stream) is some(found) and found.host == member
}

pub fn State.held(self, clip_id: Str, now: Moment) -> Hold? {
  claim result == match @holds.row(clip_id) {
    some(hold) if not hold.is_restored and now < hold.held_until => some(hold)
    else => none
  }

  hold = try @holds.get(clip_id)
  if hold.is_over(now) { none } else { hold }
}

// The `withdrawal` of the clip's latest correction that has a hold.
pub fn State.last_correction(self, clip_id: Str) -> Text? {
  claim every id: Text {
    if @holds.row(id) is some(hold) and not hold.is_restored and hold.corrected_clip == clip_id {
      result is some(last) and hold.withdrawal <= last
    }
  }

  latest = @holds.all_by(it => it.corrected).under(clip_id).reversed().limit(1).values()
  latest.first()?.withdrawal
}

pub fn State.is_disputed(self, hold: Hold) -> Bool {
  claim result == any id: Text {
    @disputes.row(id) is some(dispute) and dispute.closed is none and dispute.includes(hold)
  }

  clip_id = hold.corrected_clip else return false
  later = @disputes.all_by(it => it.last_correction).under(clip_id).from((clip_id, hold.withdrawal))
  later.any(row => row.read(dispute => dispute.includes(hold)))
}

// Whether some moment of the clip is in the segment. It's for claims, so it doesn't call `needs`.
pub spec fn shares_a_moment(clip: Clip, segment: Segment) -> Bool {
  clip.stream == segment.stream
    and max(clip.span.start, segment.span.start) < min(clip.span.end, segment.span.end)
}

pub State is saved_state.Stored {
  keeps_members = true
  keeps_files = true

  // A key may be replaced or revoked while an upload that used it is still arriving.
  fn check_caller(self, user: saved_state.AppUser, _now: Moment) {
    hash = user.key_hash else return
    if @encoder_keys.find(it => it.hash, hash) is none { fail error.new(401, code: "key_revoked") }
  }

  // This runs after every change, whichever route or job made it. If a rule is broken, nothing is
  // saved.
  fn rules(before: State, after: State, edit tx: Tx) {
    // A new table won't compile until it's listed here.
    State {
      streams: _,
      encoder_keys: _,
      segments: _,
      clips: _,
      holds: _,
      disputes: _,
      releases: _,
      upload_count: _,
    } = after

    stream_rules(before, after, edit tx)
    key_rules(before, after, edit tx)
    segment_rules(before, after, edit tx)
    limit_rules(before, after, edit tx)
    release_rules(before, after, edit tx)

    // These keep footage safe, so they're also proved of every route and job.
    only_unneeded = after.segments.all_changes(before.segments, (_, was, now) => {
      (some(deleted), none) = (was, now) else return true
      deleted.expires_at <= tx.now and not after.is_needed(deleted, tx.now)
    })

    kept_only_unneeded = tx.keeps_rule(
      "a segment is deleted only once its time is up and nothing needs it",
      only_unneeded,
    )
    proved require kept_only_unneeded

    never_changed = after.segments.all_changes(before.segments, (_, was, now) => {
      (some(earlier), some(later)) = (was, now) else return true
      later == Segment { ..earlier, is_kept: later.is_kept, file: later.file }
        and later.file.sha256 == earlier.file.sha256
    })

    kept_never_changed = tx.keeps_rule(
      "a segment is never changed, except for a new copy of the same video",
      never_changed,
    )
    proved require kept_never_changed

    // This isn't a `where` on Segment, since older builds stored longer ones.
    only_short = all_added(after.segments, before.segments, segment => {
      segment.span.end - segment.span.start <= max_segment_ms
    })

    kept_only_short = tx.keeps_rule("a new segment's length is limited", only_short)
    proved require kept_only_short

    only_closed = after.disputes.all_changes(before.disputes, (_, was, now) => {
      earlier = was else return true
      earlier.closed is none
        and now is some(later)
        and later == Dispute { ..earlier, closed: later.closed }
    })

    kept_only_closed = tx.keeps_rule("a dispute is only ever closed", only_closed)
    proved require kept_only_closed

    // These let a dispute tell its own footage from what came later.
    kept_numbers = tx.keeps_rule(
      "a new segment's number is higher than any before it",
      numbers_only_rise(before, after),
    )
    proved require kept_numbers

    kept_copies = tx.keeps_rule(
      "a new dispute copies a live or held clip, and its count of uploads",
      disputes_copy_the_moment(before, after, tx),
    )
    proved require kept_copies

    kept_new_holds = tx.keeps_rule(
      "a hold records its clip's withdrawal or correction, and only a restore changes it",
      holds_copy_the_moment(before, after, tx),
    )
    proved require kept_new_holds

    kept_holds = tx.keeps_rule(
      "a hold lasts until its time is up and no open dispute includes it, or its clip is restored",
      holds_last(before, after, tx),
    )
    proved require kept_holds

    // These say who may do what, and are proved too.
    kept_marks =
      tx.keeps_rule("a clip is marked by its stream's host", marks_are_by_host(before, after, tx))
    proved require kept_marks

    kept_corrections = tx.keeps_rule(
      "only its host changes a clip, and only its times",
      corrections_are_by_host(before, after, tx),
    )
    proved require kept_corrections

    kept_withdrawals = tx.keeps_rule(
      "only its host or support withdraws a clip",
      withdrawals_are_allowed(before, after, tx),
    )
    proved require kept_withdrawals

    kept_restores = tx.keeps_rule(
      "a held clip is restored by its host or, after a takedown, by support",
      restores_are_allowed(before, after, tx),
    )
    proved require kept_restores

    kept_takedowns = tx.keeps_rule(
      "only support publishes a moment that a held takedown blocks",
      takedowns_stick(before, after, tx),
    )
    proved require kept_takedowns

    kept_disputes = tx.keeps_rule(
      "only support opens or closes a dispute, and in their own name",
      disputes_are_by_support(before, after, tx),
    )
    proved require kept_disputes

    kept_closers = tx.keeps_rule(
      "nobody closes a dispute about their own clip",
      closers_are_impartial(before, after, tx),
    )
    proved require kept_closers

    kept_roles = tx.keeps_rule(
      "streams, keys, clips and disputes are changed under the caller's present role",
      uses_present_role(before, after, tx),
    )
    proved require kept_roles

    // These are about all of the rows, so they're only proved. Tests skip them to break a rule.
    if not tx.skips_proof {
      proved require if before.has_tracks_apart() { after.has_tracks_apart() }
      proved require if before.has_tracks_apart()
          and before.has_valid_counts()
          and before.keeps_nothing_stray() {
        after.keeps_nothing_stray()
      }

      proved require if before.has_valid_counts() { after.has_valid_counts() }
      proved require if before.has_valid_counts() { preserves_evidence(before, after) }
      proved require if before.has_valid_counts() { preserves_held_footage(before, after, tx.now) }
      proved require preserves_corrections(before, after, tx.now)
      proved require if before.has_tracks_apart() { takedowns_end_with_footage(before, after) }
      proved require if before.hides_held_clips() { after.hides_held_clips() }
    }
  }
}

fn stream_rules(before: State, after: State, edit tx: Tx) {
  only_added = after.streams.all_changes(before.streams, (_, was, now) => {
    was is none and now is some(stream) and stream.host == tx.user_id
  })

  tx.guard_rule("a stream is added by its host, and never changed", only_added)
}

fn key_rules(before: State, after: State, edit tx: Tx) {
  by_host = after.encoder_keys.all_changes(before.encoder_keys, (id, was, now) => {
    key = now else was else return true
    id == encoder_id(key.stream, key.encoder) and after.is_host_of(tx.user_id, key.stream)
  })

  tx.guard_rule("only a stream's host changes its keys", by_host)
}

fn segment_rules(before: State, after: State, edit tx: Tx) {
  by_encoder = all_added(after.segments, before.segments, segment => {
    tx.user_id == encoder_id(segment.stream, segment.encoder)
  })

  tx.guard_rule("only an encoder adds its segments", by_encoder)

  // `State.segments_in` relies on this.
  apart = all_added(after.segments, before.segments, segment => {
    after.segments_in(segment.stream, segment.encoder, segment.span).size == 1
  })

  tx.guard_rule("one encoder's segments never overlap", apart)
}

fn numbers_only_rise(before: State, after: State) -> Bool {
  before.upload_count <= after.upload_count
    and all_added(after.segments, before.segments, segment => {
      before.upload_count < segment.number <= after.upload_count
    })
}

fn disputes_copy_the_moment(before: State, after: State, tx: Tx) -> Bool {
  all_added(after.disputes, before.disputes, dispute => {
    copies_live = before.clips.get(dispute.clip_id) == some(dispute.clip)
      and dispute.upload_count == before.upload_count
      and dispute.corrected_clip is none
    copies_held = before.holds.get(dispute.clip_id) is some(hold)
      and not hold.is_restored
      and tx.now < hold.held_until
      and dispute.clip == hold.clip
      and dispute.upload_count == hold.upload_count
      and dispute.corrected_clip == hold.corrected_clip
    (copies_live or copies_held) and dispute.closed is none
  })
}

fn holds_copy_the_moment(before: State, after: State, tx: Tx) -> Bool {
  after.holds.all_changes(before.holds, (id, was, now) => {
    hold = now else return true
    if was is some(earlier) and not earlier.is_restored {
      return hold == Hold { ..earlier, is_restored: true }
        and after.clips.get(id) == some(hold.clip)
    }

    not hold.is_restored
      and before.clips.get(hold.corrected_clip else id) == some(hold.clip)
      and after.clips.get(hold.corrected_clip else id) != some(hold.clip)
      and not after.clips.has(id)
      and hold.upload_count == before.upload_count
      and hold.withdrawn_at == tx.now
      and hold.is_taken_down == (tx.role == Role.support.rank)
  })
}

fn holds_last(before: State, after: State, tx: Tx) -> Bool {
  after.holds.all_changes(before.holds, (_, was, now) => {
    (some(removed), none) = (was, now) else return true
    removed.is_restored or (removed.held_until <= tx.now and not after.is_disputed(removed))
  })
}

fn all_added<Row: Copy + Owned + Equal, By: store.Indexes<Text, Row>>(
  after: store.Table<Text, Row, store.InMemory, By>,
  before: store.Table<Text, Row, store.InMemory, By>,
  rule: fn(Row) -> Bool,
) -> Bool {
  after.all_changes(before, (_, was, now) => if was is none and now is some(row) {
    rule(row)
  } else {
    true
  })
}

fn marks_are_by_host(before: State, after: State, tx: Tx) -> Bool {
  after.clips.all_changes(before.clips, (id, was, now) => {
    (none, some(clip)) = (was, now) else return true
    by_host = tx.role == Role.host.rank and after.is_host_of(tx.user_id, clip.stream)
    is_restore = before.holds.get(id)?.is_restored == false  // That has its own rule.
    by_host or is_restore
  })
}

fn corrections_are_by_host(before: State, after: State, tx: Tx) -> Bool {
  after.clips.all_changes(before.clips, (_, was, now) => {
    (some(earlier), some(later)) = (was, now) else return true
    tx.role == Role.host.rank
      and before.is_host_of(tx.user_id, earlier.stream)
      and later == Clip { ..earlier, span: later.span }
  })
}

fn restores_are_allowed(before: State, after: State, tx: Tx) -> Bool {
  after.clips.all_changes(before.clips, (id, was, now) => {
    (none, some(clip), some(hold)) = (was, now, before.holds.get(id)) else return true
    if hold.is_restored { return true }
    is_own = before.is_host_of(tx.user_id, clip.stream)
    may_restore = if hold.is_taken_down {
      tx.role == Role.support.rank and not is_own
    } else {
      tx.role == Role.host.rank and is_own
    }

    may_restore
      and hold.corrected_clip is none
      and tx.now < hold.held_until
      and after.holds.get(id)?.is_restored == true
  })
}

fn takedowns_stick(before: State, after: State, tx: Tx) -> Bool {
  tx.role == Role.support.rank or after.clips.all_changes(before.clips, (_, was, now) => {
    clip = now else return true
    earlier = was else return not before.repeats_takedown(clip, tx.now)
    not before.adds_takedown(earlier, clip.span, tx.now)
  })
}

fn withdrawals_are_allowed(before: State, after: State, tx: Tx) -> Bool {
  after.clips.all_old_rows(before.clips, clip => {
    tx.role == Role.support.rank
      or (tx.role == Role.host.rank and before.is_host_of(tx.user_id, clip.stream))
  })
}

fn disputes_are_by_support(before: State, after: State, tx: Tx) -> Bool {
  after.disputes.all_changes(before.disputes, (_, was, now) => {
    name = if was is none { now?.opened_by } else { now?.closed?.closed_by }
    tx.role == Role.support.rank and name == tx.user_id
  })
}

fn closers_are_impartial(before: State, after: State, tx: Tx) -> Bool {
  after.disputes.all_old_rows(before.disputes, dispute => {
    not before.is_host_of(tx.user_id, dispute.clip.stream)
  })
}

// `tx.role` is from when the request began, and the store only stops that if the rank has fallen.
fn uses_present_role(before: State, after: State, tx: Tx) -> Bool {
  present = tx.members.get(tx.user_id)?.role else return true
  present == tx.role
    or (is_untouched(after.streams, before.streams)
      and is_untouched(after.encoder_keys, before.encoder_keys)
      and is_untouched(after.clips, before.clips)
      and is_untouched(after.disputes, before.disputes))
}

fn is_untouched<Row: Copy + Owned + Equal, By: store.Indexes<Text, Row>>(
  after: store.Table<Text, Row, store.InMemory, By>,
  before: store.Table<Text, Row, store.InMemory, By>,
) -> Bool {
  after.all_changes(before, (_, _, _) => false)
}

fn State.is_releasing(self, clip: Clip) -> Bool {
  Encoder.all.all(encoder => {
    @releases.get((clip.stream, encoder.name)) is some(release)
      and (release.span.contains(clip.span) or release.next?.contains(clip.span) == true)
  })
}

// Without these, kept segments would stay for ever.
fn release_rules(before: State, after: State, edit tx: Tx) {
  clips_release = after.clips.all_changes(before.clips, (id, was, now) => {
    (some(clip), none) = (was, now) else return true
    after.holds.has(id) or after.is_releasing(clip)
  })

  tx.guard_rule("a clip's footage is held or released when it's withdrawn", clips_release)

  holds_release = after.holds.all_changes(before.holds, (_, was, now) => {
    (some(hold), none) = (was, now) else return true
    hold.is_restored or after.is_releasing(hold.clip)
  })

  tx.guard_rule("a clip's footage is released when its hold is over", holds_release)

  disputes_release = after.disputes.all_changes(before.disputes, (_, _, now) => {
    dispute = now else return true
    dispute.closed is none or after.is_releasing(dispute.clip)
  })

  tx.guard_rule("a dispute's footage is released when it's closed", disputes_release)
}
