// These tests break each rule in `State.rules` on purpose. The routes never do, so nothing else
// would notice if a rule were weakened or removed.

import server/members
import ./rows { clip_of, dispute_of, hold_of, segment_of, stream_of }

// Ann hosts the stream "s", whose main encoder has sent the segment "a".
fn sample() -> State {
  var state = State { upload_count: 1 }
  state.streams.insert("s", stream_of("ann"))
  state.segments.insert("a", segment_of(10, 20))
  state
}

fn upload(edit state: State, id: Str, segment: Segment) {
  state.upload_count += 1
  state.segments.insert(id, Segment { ..segment, number: state.upload_count })
}

const main_encoder = encoder_id("s", :main)

fn is_allowed(before: State, user_id: Str, make_edit: fn(edit State)) -> Bool {
  role: Role = match user_id {
    "ann" | "bo" => :host
    "sue" | "sam" => :support
    "admin" => :admin
    else => :member
  }

  var after = copy before, tx = saved_state.fake_tx(user_id, Moment.epoch(), role.rank)
  make_edit(edit after)
  saved_state.run_rules(before, after, edit tx)
  tx.broken_rule is none
}

test "a stream is added by its host, and never changed" {
  expect is_allowed(sample(), "bo", state => state.streams.put("t", stream_of("bo")))
  expect not is_allowed(sample(), "bo", state => state.streams.put("t", stream_of("ann")))
  expect not is_allowed(sample(), "bo", state => state.streams.put("s", stream_of("bo")))
  expect not is_allowed(sample(), "ann", state => state.streams.remove("s"))
}

test "a host has at most 100,000 streams" {
  var before = sample()
  for i in 2..100_000 { before.streams.insert("{i}", stream_of("ann")) }
  expect is_allowed(before, "ann", state => state.streams.insert("last", stream_of("ann")))
  before.streams.insert("last", stream_of("ann"))
  expect not is_allowed(before, "ann", state => state.streams.insert("extra", stream_of("ann")))
}

test "only a stream's host changes its keys" {
  key = EncoderKey { stream: "s", encoder: :main, hash: "h" }
  expect is_allowed(sample(), "ann", state => state.encoder_keys.put(main_encoder, key))
  expect not is_allowed(sample(), "bo", state => state.encoder_keys.put(main_encoder, key))
  expect not is_allowed(sample(), "ann", state => state.encoder_keys.put("bo", key))
}

test "only an encoder adds its segments, and they never overlap" {
  may_add = segment_of(20, 30)
  expect is_allowed(sample(), main_encoder, state => upload(edit state, "b", may_add))
  for other in ["ann", encoder_id("s", :spare), encoder_id("t", :main)] {
    expect not is_allowed(sample(), other, state => upload(edit state, "b", may_add))
  }

  for overlapping in [segment_of(19, 30), segment_of(10, 11), segment_of(0, 11)] {
    expect not is_allowed(sample(), main_encoder, state => upload(edit state, "b", overlapping))
  }
}

test "a new segment is at most a minute long" {
  (start, length) = (each(20, 1 << 52), each(1, 60_000, 60_001, 1 << 50))
  segment = segment_of(start, start + length)
  may_add = is_allowed(sample(), main_encoder, state => upload(edit state, "b", segment))
  expect may_add == (length <= 60_000)
}

test "a longer segment from an older build is still found, kept and deleted" {
  (long, span) = (segment_of(4_000, 1 << 40), Span { start: 600_000, end: 700_000 })
  var before = sample()
  before.segments.put("a", long)
  expect before.segments_in("s", :main, span) == [("a", long)]
  expect is_allowed(before, "", state => state.segments.put("a", Segment { ..long, is_kept: true }))
  expect is_allowed(before, "", state => state.segments.remove("a"))
}

test "a segment's times are never changed" {
  expect not is_allowed(
    sample(),
    main_encoder,
    state => state.segments.put("a", segment_of(10, 15)),
  )
}

test "a segment's file is replaced only by the same video" {
  video = each("", "other")
  resent = Segment { ..segment_of(10, 20), file: attachments.fake_file(video) }
  expect is_allowed(sample(), main_encoder, state => state.segments.put("a", resent))
    == (video == "")
}

test "an encoder has at most 100,000 segments in a stream" {
  var before = sample()
  for i in 2..100_000 { before.segments.insert("{i}", segment_of(20 + i, 21 + i)) }
  expect is_allowed(before, main_encoder, state => upload(edit state, "b", segment_of(0, 1)))
  before.segments.insert("b", segment_of(0, 1))
  expect not is_allowed(before, main_encoder, state => upload(edit state, "c", segment_of(1, 2)))
}

test "a clip is marked by its stream's host" {
  expect is_allowed(sample(), "ann", state => state.clips.put("c", clip_of(0, 5)))
  expect not is_allowed(sample(), "bo", state => state.clips.put("c", clip_of(0, 5)))
}

test "only its host changes a clip, and only its times" {
  (user_id, owner) = (each("ann", "bo", "sue", "admin", main_encoder, ""), each("ann", "sue"))
  var before = with_clip()
  before.streams.put("s", stream_of(owner))
  before.streams.put("t", stream_of(owner))
  longer = clip_of(0, 30)
  expect is_allowed(before, user_id, state => state.clips.put("c", longer))
    == (user_id == "ann" and owner == "ann")
  for wrong in [Clip { ..longer, stream: "t" }, Clip { ..longer, product: "wok" }] {
    expect not is_allowed(before, user_id, state => state.clips.put("c", wrong))
  }
}

test "a stream has at most 2,000 clips" {
  var before = sample()
  for i in 1..2_000 { before.clips.insert("{i}", clip_of(0, 5)) }
  expect is_allowed(before, "ann", state => state.clips.insert("last", clip_of(0, 5)))
  before.clips.insert("last", clip_of(0, 5))
  expect not is_allowed(before, "ann", state => state.clips.insert("extra", clip_of(0, 5)))
}

test "a segment is deleted only once its time is up and nothing needs it" {
  var before = sample()
  expect is_allowed(before, "", state => state.segments.remove("a"))
  before.clips.put("c", clip_of(19, 25))
  expect not is_allowed(before, "", state => state.segments.remove("a"))

  before = sample()
  before.segments.put("a", Segment { ..segment_of(10, 20), expires_at: Moment.epoch() + 1ms })
  expect not is_allowed(before, "", state => state.segments.remove("a"))
}

test "a clip's footage is held or released when it's withdrawn" {
  var before = sample()
  before.clips.put("c", clip_of(0, 5))
  expect not is_allowed(before, "ann", state => state.clips.remove("c"))
}

fn with_clip() -> State {
  var state = sample()
  state.clips.put("c", clip_of(19, 25))
  state
}

test "only its host or support withdraws a clip" {
  user_id = each("ann", "sue", "bo", "admin", main_encoder, "")
  may_withdraw = is_allowed(with_clip(), user_id, state => {
    state.clips.remove("c")
    release_clip(edit state)
  })

  expect may_withdraw == (user_id == "ann" or user_id == "sue")
}

test "a stream's owner who's no longer a host can't mark or withdraw its clips" {
  owner = each("ann", "admin", "cy")
  var before = with_clip()
  before.streams.put("s", stream_of(owner))
  may_mark = is_allowed(before, owner, state => state.clips.put("other", clip_of(0, 5)))
  may_withdraw = is_allowed(before, owner, state => {
    state.clips.remove("c")
    release_clip(edit state)
  })

  expect may_mark == (owner == "ann") and may_withdraw == (owner == "ann")
}

fn with_dispute() -> State {
  var state = sample()
  state.disputes.put("d", open_dispute())
  state
}

fn open_dispute() -> Dispute { dispute_of(clip_of(19, 25)) }

fn close_dispute(edit state: State, closed_by: Str = "sue") {
  closed = Closing { outcome: "a", closed_by, closed_at: Moment.epoch() }
  state.disputes.put("d", Dispute { ..open_dispute(), closed })
}

fn release_clip(edit state: State) {
  for encoder in Encoder.all {
    release = Release { stream: "s", encoder, span: open_dispute().clip.span, due: Moment.epoch() }
    state.releases.put(("s", encoder.name), release)
  }
}

test "an open dispute's footage can't be deleted" {
  expect not is_allowed(with_dispute(), "", state => state.segments.remove("a"))
}

test "a dispute is only ever closed, and its footage is released then" {
  expect is_allowed(with_dispute(), "sue", state => {
    close_dispute(edit state)
    release_clip(edit state)
  })

  expect not is_allowed(with_dispute(), "sue", state => close_dispute(edit state))
  expect not is_allowed(with_dispute(), "sue", state => {
    state.disputes.remove("d")
    release_clip(edit state)
  })

  narrower = Dispute { ..open_dispute(), clip: clip_of(20, 25) }
  expect not is_allowed(with_dispute(), "sue", state => state.disputes.put("d", narrower))
}

test "closing a dispute can't alter it, or replace an earlier outcome" {
  expect not is_allowed(with_dispute(), "sue", state => {
    close_dispute(edit state)
    release_clip(edit state)
    _ = state.disputes.update("d", dispute => { dispute.reason = "b" })
  })

  var closed = with_dispute()
  close_dispute(edit closed, "sam")
  expect not is_allowed(closed, "sue", state => {
    close_dispute(edit state)
    release_clip(edit state)
  })
}

test "only support opens or closes a dispute, and in their own name" {
  user_id = each("sue", "sam", "ann", "admin", main_encoder, "")
  name = each(user_id, "sue")
  is_right = name == user_id and (user_id == "sue" or user_id == "sam")
  opened = Dispute { ..open_dispute(), opened_by: name }
  expect is_allowed(with_clip(), user_id, state => state.disputes.put("d", opened)) == is_right

  may_close = is_allowed(with_dispute(), user_id, state => {
    close_dispute(edit state, name)
    release_clip(edit state)
  })

  expect may_close == is_right
}

test "nobody closes a dispute about their own clip" {
  owner = each("ann", "sue", "sam")
  var before = with_dispute()
  before.streams.put("s", stream_of(owner))
  may_close = is_allowed(before, "sue", state => {
    close_dispute(edit state)
    release_clip(edit state)
  })

  expect may_close == (owner != "sue")
}

test "a new segment's number is higher than any before it" {
  (number, count) = (each(1, 2, 3), each(1, 2))
  may_add = is_allowed(sample(), main_encoder, state => {
    state.segments.put("b", Segment { ..segment_of(20, 30), number })
    state.upload_count = count
  })

  expect may_add == (number == 2 and count == 2)
  expect not is_allowed(sample(), "", state => state.upload_count = 0)
}

test "a new dispute holds the live clip and the count of uploads" {
  expect is_allowed(with_clip(), "sue", state => state.disputes.put("d", open_dispute()))
  for wrong in [
    Dispute { ..open_dispute(), upload_count: 0 },
    Dispute { ..open_dispute(), upload_count: 2 },
    Dispute { ..open_dispute(), clip: clip_of(20, 25) },
    Dispute { ..open_dispute(), clip_id: "withdrawn" },
  ] {
    expect not is_allowed(with_clip(), "sue", state => state.disputes.put("d", wrong))
  }
}

test "a stream, a key, a clip or a dispute is changed only under the caller's present role" {
  (table, role) =
    each(("streams", Role.host), ("keys", :host), ("clips", :host), ("disputes", :support))
  present = each(Role.all)
  var tx = saved_state.fake_tx("", Moment.epoch(), role.rank)
  id = members.add_account(edit tx, "cy", members.no_password(), database).id
  members.set_role(edit tx, id, present.rank, members.allowed_by_app(), database)
  saved_state.act_as(edit tx, id)

  var before = with_clip()
  before.streams.put("s", stream_of(id))
  var after = copy before
  match table {
    "streams" => after.streams.put("t", stream_of(id))
    "keys" =>
      after.encoder_keys.put(main_encoder, EncoderKey { stream: "s", encoder: :main, hash: "h" })
    "clips" => after.clips.put("other", clip_of(0, 5))
    else => after.disputes.put("d", Dispute { ..open_dispute(), opened_by: id })
  }

  saved_state.run_rules(before, after, edit tx)
  expect (tx.broken_rule is none) == (present == role)
}

test "a clip or a dispute of any length needs its first, middle and last moments, and none beside" {
  (power, extra, is_disputed) = (each(1..53), each(-1, 0, 1), each(true, false))
  (start, end) = (7, 7 + (1 << power) + extra)
  var state = State {}
  if is_disputed {
    state.disputes.put("d", dispute_of(clip_of(start, end)))
  } else {
    state.clips.put("c", clip_of(start, end))
  }

  for moment in [0, start - 1, start, (start + end) / 2, end - 1, end, (1 << 53) - 2] {
    expect state.is_needed(segment_of(moment, moment + 1), Moment.epoch())
      == (start <= moment < end)
  }
}

// The clip of `with_clip`, as its host withdraws it now.
fn new_hold() -> Hold { hold_of(clip_of(19, 25)) }

fn with_hold(left: Duration = 1ms, is_taken_down: Bool = false) -> State {
  var state = sample()
  state.holds.put("c", Hold { ..new_hold(), held_until: Moment.epoch() + left, is_taken_down })
  state
}

fn may_withdraw_as(user_id: Str, hold: Hold) -> Bool {
  is_allowed(with_clip(), user_id, state => {
    state.clips.remove("c")
    state.holds.put("c", hold)
  })
}

test "a hold records its clip's withdrawal, and only a restore changes it" {
  expect may_withdraw_as("ann", new_hold()) and not may_withdraw_as("sue", new_hold())
  expect may_withdraw_as("sue", Hold { ..new_hold(), is_taken_down: true })
  for wrong in [
    Hold { ..new_hold(), clip: clip_of(20, 25) },
    Hold { ..new_hold(), upload_count: 0 },
    Hold { ..new_hold(), upload_count: 2 },
    Hold { ..new_hold(), withdrawn_at: Moment.epoch() - 1ms },
    Hold { ..new_hold(), is_taken_down: true },
    Hold { ..new_hold(), is_restored: true },
  ] {
    expect not may_withdraw_as("ann", wrong)
    expect not is_allowed(with_hold(), "ann", state => state.holds.put("c", wrong))
  }

  expect not is_allowed(with_clip(), "ann", state => state.holds.put("c", new_hold()))
}

test "a hold lasts until its time is up, and its footage is released then" {
  (left, releases) = (each(0ms, 1ms), each(true, false))
  may_end = is_allowed(with_hold(left), "", state => {
    state.holds.remove("c")
    if releases { release_clip(edit state) }
  })

  expect may_end == (left == 0ms and releases)
  expect not is_allowed(with_hold(), "", state => state.segments.remove("a"))
}

test "a hold of any length needs just the earlier uploads that it overlaps, among few holds or many" {
  (power, extra, others) = (each(1..53), each(-1, 0, 1), each(0, few_holds + 1))
  (start, end) = (7, 7 + (1 << power) + extra)
  var state = State {}
  state.holds.put("c", hold_of(clip_of(start, end), upload_count: 2))
  for i in 0..others {
    state.holds.put("{i}", hold_of(clip_of(1, 2), upload_count: 3))
  }

  for moment in [0, start - 1, start, (start + end) / 2, end - 1, end, (1 << 53) - 2] {
    for number in 1..=3 {
      segment = Segment { ..segment_of(moment, moment + 1), number }
      expect state.is_needed(segment, Moment.epoch()) == (start <= moment < end and number <= 2)
      expect not state.is_needed(Segment { ..segment, stream: "r" }, Moment.epoch())
    }
  }
}

test "a dispute about a held clip copies its hold, which can't be over" {
  (left, upload_count, start) = (each(0ms, 1ms), each(1, 2), each(19, 20))
  var before = with_hold(left)
  upload(edit before, "later", segment_of(20, 30))
  dispute = dispute_of(clip_of(start, 25), upload_count)
  may_open = is_allowed(before, "sue", state => state.disputes.put("d", dispute))
  expect may_open == (left == 1ms and upload_count == 1 and start == 19)
}

fn may_restore_as(before: State, user_id: Str, clip: Clip) -> Bool {
  is_allowed(before, user_id, state => {
    _ = state.holds.update("c", hold => { hold.is_restored = true })
    state.clips.put("c", clip)
  })
}

test "a host restores what they withdrew, and support what was taken down from someone else" {
  (user_id, owner) = (each("ann", "bo", "sue", "sam", "admin", ""), each("ann", "sam"))
  is_taken_down = each(true, false)
  var before = with_hold(is_taken_down: is_taken_down)
  before.streams.put("s", stream_of(owner))
  expect may_restore_as(before, user_id, new_hold().clip)
    == ((user_id, owner, is_taken_down) is ("ann", "ann", false)
      | ("sue", _, true)
      | ("sam", "ann", true))
}

test "a clip is restored as it was, in place of a hold that isn't over" {
  expect not may_restore_as(with_hold(), "ann", clip_of(20, 25))
  expect not may_restore_as(with_hold(left: 0ms), "ann", new_hold().clip)
  expect not is_allowed(with_hold(), "ann", state => state.clips.put("c", new_hold().clip))
}

test "a held clip counts toward its stream's limit until its time is up, or it's restored" {
  left = each(0ms, 1ms)
  var before = with_hold(left)
  before.holds.put("1", Hold { ..new_hold(), is_restored: true })
  for i in 1..2_000 { before.clips.insert("{i}", new_hold().clip) }
  may_mark = is_allowed(before, "ann", state => state.clips.insert("last", clip_of(0, 5)))
  expect may_mark == (left == 0ms)
}

// These takedowns have no `footage_end`, as an older build's don't, so they block all their times.
test "a host can't mark a moment that's held after a takedown" {
  (left, is_taken_down) = (each(0ms, 1ms), each(true, false))
  (start, end, overlaps) =
    each((0, 19, false), (0, 20, true), (0, 30, true), (24, 30, true), (25, 30, false))
  may_mark = is_allowed(with_hold(left, is_taken_down), "ann", state => {
    state.clips.put("other", clip_of(start, end))
  })

  expect may_mark == not (left == 1ms and is_taken_down and overlaps)
}

test "a correction adds no moment that's held after a takedown" {
  times = [0, 19, 20, 24, 25, 30]
  (old_start, old_end, start, end) = (each(times), each(times), each(times), each(times))
  if old_start >= old_end or start >= end { return }
  var before = with_hold(is_taken_down: true)
  before.segments.remove("a")
  before.clips.put("other", clip_of(old_start, old_end))
  expect is_allowed(before, "ann", state => state.clips.put("other", clip_of(start, end)))
    == every moment in 19..25 {
      if start <= moment < end { old_start <= moment < old_end }
    }
}

test "a correction's hold has its clip's earlier times, and can't be restored" {
  (named, held_start, new_start) = (each("c", "other"), each(19, 20), each(19, 20))
  hold = Hold { ..new_hold(), clip: clip_of(held_start, 25), corrected_clip: named }
  may_hold = is_allowed(with_clip(), "ann", state => {
    state.clips.put("c", clip_of(new_start, 25))
    state.holds.put("h", hold)
  })

  expect may_hold == (named == "c" and held_start == 19 and new_start == 20)

  var before = sample()
  before.holds.put("c", hold)
  expect not may_restore_as(before, "ann", hold.clip)
}

test "a correction's hold stays while a dispute that was opened during it is open" {
  // An older build's dispute has no `last_correction_order`.
  (last_correction_order, left) = (each<Text?>(none, "v", "w", "x"), each(0ms, 1ms))
  (clip_id, hold) = (each("c", "other"), Hold { ..new_hold(), held_until: Moment.epoch() })
  var before = sample()
  before.holds.put("h", Hold { ..hold, corrected_clip: "c" })
  before.disputes.put("d", Dispute {
    ..open_dispute(),
    clip_id,
    clip: clip_of(30, 40),
    opened_at: hold.held_until - left,
    last_correction_order,
  })

  may_end = is_allowed(before, "", state => {
    state.holds.remove("h")
    release_clip(edit state)
  })

  expect is_allowed(before, "", state => state.segments.remove("a")) == may_end
  expect may_end
    == not (clip_id == "c" and left == 1ms and last_correction_order is some("w" | "x"))
}
