import sim
import tasks
import server/attachments
import server/saved_state
import server/scenarios {
  TestClient, anonymous, count_files_containing, kill, move_clock, power_loss, start, stored_rows,
  wait,
}
import ./rows { clip_over, dispute_of, hold_of, segment_of }
import ./scene {
  ann_and_sue, close_dispute, correct_clip, expect_quick_uploads, go_live, let_footage_expire,
  new_studio, open_dispute, pass, preview, record, send, watch, with_day_holds, with_server,
  without_holds,
}
import ./state { Clip, Dispute, Hold, Segment }

test "unmarked footage lasts for three days from its arrival, and then leaves the disk"
    with scenarios {
  with_server(() => {
    studio = new_studio("ann")
    record(studio.main, [0, 10])
    move_clock(1h)
    record(studio.main, [10, 20])

    move_clock(71h - 1m)
    wait(10s)
    expect stored_rows("segments").size == 2 and count_files_containing("<ann-main 0-10>") == 1

    wait(2m)
    expect watch(studio.host, preview(studio.host, studio.stream, 0, 20), "") == "<ann-main 10-20>"
    expect count_files_containing("<ann-main 0-10>") == 0
  })
}

test "RETENTION sets how long footage lasts" with scenarios {
  with_server(() => {
    studio = new_studio("ann")
    kill()
    start(["RETENTION=1m"])
    record(studio.main, [0, 10])
    wait(70s)
    expect stored_rows("segments").is_empty()
  })
}

test "a new RETENTION applies only to later uploads, and not to a resend" with scenarios {
  with_day_holds(() => {
    studio = new_studio("ann")
    record(studio.main, [0, 4_000])
    start(["RETENTION=3h"])
    record(studio.main, [4_000, 8_000])
    expect send(studio.main, 0, 4_000).status() == 200

    pass(2h)
    expect watch(studio.host, preview(studio.host, studio.stream, 0, 8_000), "")
      == "<ann-main 4000-8000>"
    pass(2h)
    expect stored_rows("segments").is_empty()
  })
}

test "a clip keeps just the segments that it overlaps, from both encoders" with scenarios {
  with_server(() => {
    studio = new_studio("ann")
    record(studio.main, [0, 10, 20, 30])
    record(studio.spare, [5, 11, 19, 25, 35])
    record(go_live(studio.host).main, [10, 20])
    clip = studio.mark("tea", 10, 20)

    let_footage_expire()
    expect stored_rows("segments").size == 4
    expect watch(anonymous(), anonymous().get(clip)) == "<ann-main 10-20>"
  })
}

test "a segment lasts until the last clip that needs it is withdrawn" with scenarios {
  without_holds(() => {
    studio = new_studio("ann")
    record(studio.main, [0, 10, 20, 30])
    record(studio.spare, [0, 5])
    (first, second) = (studio.mark("tea", 0, 15), studio.mark("wok", 15, 30))
    let_footage_expire()

    expect studio.host.delete(first).status() == 204
    power_loss()
    start([])
    wait(10s)
    expect stored_rows("segments").size == 2
    expect watch(anonymous(), anonymous().get(second)) == "<ann-main 10-20><ann-main 20-30>"

    expect studio.host.delete(second).status() == 204
    wait(10s)
    expect stored_rows("segments").is_empty() and stored_rows("releases").is_empty()
  })
}

test "a withdrawn clip's footage is held for 30 days, and then leaves the disk" with scenarios {
  with_server(() => {
    studio = new_studio("ann")
    record(studio.main, [0, 10, 20])
    record(studio.spare, [5, 15])
    clip = studio.mark("tea", 0, 10)
    let_footage_expire()
    expect studio.host.delete(clip).status() == 204

    pass(30 * 24h - 1m)
    expect stored_rows("segments").size == 2 and count_files_containing("<ann-spare 5-15>") == 1

    wait(2m)
    expect stored_rows("segments").is_empty() and count_files_containing("<ann-spare 5-15>") == 0
    expect stored_rows("holds").is_empty() and stored_rows("releases").is_empty()
  })
}

test "a withdrawn mark that ran far too long doesn't keep the rest of the show" with scenarios {
  with_day_holds(() => {
    studio = new_studio("ann")
    record(studio.main, [0, 10])
    expect studio.host.delete(studio.mark("tea", 0, 1 << 50)).status() == 204
    record(studio.main, [10, 20, 30])
    pass(2h)
    expect watch(studio.host, preview(studio.host, studio.stream, 0, 30), "") == "<ann-main 0-10>"
  })
}

test "withdrawing a clip doesn't expire its footage early" with scenarios {
  without_holds(() => {
    studio = new_studio("ann")
    record(studio.main, [0, 10])
    expect studio.host.delete(studio.mark("tea", 0, 10)).status() == 204
    wait(10s)
    expect stored_rows("segments").size == 1
  })
}

test "footage that's released after the clock was set back waits for its time again"
    with scenarios {
  without_holds(() => {
    studio = new_studio("ann")
    record(studio.main, [0, 10])
    clip = studio.mark("tea", 0, 10)
    let_footage_expire()
    move_clock(-1h)
    expect studio.host.delete(clip).status() == 204
    wait(10s)
    expect stored_rows("segments").size == 1

    move_clock(1h)
    wait(10s)
    expect stored_rows("segments").is_empty()
  })
}

test "a mark that races with a withdrawal keeps whatever it first played" with scenarios {
  without_holds(() => {
    studio = new_studio("ann")
    record(studio.main, [0, 10, 20])
    first = studio.mark("tea", 0, 20)
    let_footage_expire()

    (_, seen) = simulate(
      only: [],
      () => tasks.all(
        () => studio.host.delete(first),
        () => { anonymous().get(studio.mark("wok", 0, 20)) },
      ),
    )

    wait(10s)
    expect anonymous().get("/clips/{seen.text_at("clip.id")}").body == seen.body
    expect stored_rows("segments").size == seen.int_at("playlist.segments.size")
  })
}

fn kept_segment(from: Int, to: Int, number: Int) -> Segment {
  Segment { ..segment_of(from, to), number, is_kept: true }
}

test "a long clip is released in batches, to its end and no further" {
  var state = State {}, tx = saved_state.fake_tx("", Moment.epoch())
  for i in 0..1_300 {
    segment = kept_segment(2 * i, 2 * i + 2, number: i + 1)
    state.segments.insert("{i}", Segment { ..segment, encoder: :spare })
  }

  release(edit state, tx, "s", Span { start: 3, end: 2_401 })
  var steps = 0
  while state.releases.all().keys().first() is some(key) {
    continue_release(edit state, edit tx, key)
    steps += 1
  }

  expect steps == 49  // One finds nothing from the main encoder.
  for i in 0..1_300 {
    expect state.segments.get("{i}")?.is_kept == if i < 1 or i > 1_200 { some(true) } else { none }
  }
}

// A stream with 2,000 kept segments, which run from 100,000 to 102,000.
fn with_kept_footage() -> State {
  var state = State {}
  for i in 0..2_000 {
    state.segments.insert("{i}", kept_segment(100_000 + i, 100_001 + i, number: i + 1))
  }

  state
}

test "a turn deletes only a few of the largest segments" {
  var state = State {}, tx = saved_state.fake_tx("", Moment.epoch())
  file = attachments.fake_file("a".repeat(64 << 20))
  for i in 0..30 {
    segment = Segment { ..segment_of(i, i + 1), file, number: i + 1, is_kept: i < 15 }
    state.segments.insert("{i}", segment)
  }

  expire_within(edit state, edit tx, due_segments(state, tx.now, "").items, expiry_budget)
  expect state.segments.size() == 28

  release(edit state, tx, "s", Span { start: 0, end: 15 })
  continue_release(edit state, edit tx, ("s", "main"))
  expect state.segments.size() == 26
}

// Long texts make a row slow to read.
fn wordy_dispute(clip: Clip) -> Dispute {
  Dispute { ..dispute_of(clip, upload_count: 0), reason: "说".repeat(300) }
}

fn wordy_hold(span: Span, upload_count: Int) -> Hold {
  hold_of(Clip { ..clip_over(span), product: "茶".repeat(200) }, upload_count)
}

// Every other writer waits for this work, so it has a limit. Returns how many segments are left.
fn free_quickly(state: State, by_release: Bool) -> Int {
  tasks.isolated(limits: tasks.Limits { cpu: :total(2s) }, () => {
    var after = copy state, tx = saved_state.fake_tx("", Moment.epoch())
    if by_release {
      release(edit after, tx, "s", Span { start: 100_000, end: 102_000 })
      while after.releases.all().keys().first() is some(key) {
        continue_release(edit after, edit tx, key)
      }
    } else {
      for (id, segment) in state.segments.all().to_list() {
        expire(edit after, edit tx, id, after.is_needed(segment, tx.now))
      }
    }

    saved_state.run_rules(state, after, edit tx)
    expect tx.broken_rule is none
    after.segments.size()
  })
}

type Crowd = same | before | after | on_both_sides | on_half

// The stretch of the crowd's member number `i`.
fn Crowd.span(self, i: Int) -> Span {
  match self {
    :same => Span { start: 0, end: 10 }
    :before => Span { start: 9 * i, end: 100_000 }
    :after => Span { start: 102_000, end: 102_001 + i * i }
    :on_both_sides => if i % 2 == 0 { Crowd.before.span(i) } else { Crowd.after.span(i) }
    :on_half => Span { start: 9 * i, end: 101_000 }
  }
}

test "footage is checked quickly, however many clips and disputes its stream has, and wherever" {
  set_time_limit(2m)
  (crowd, is_disputed, by_release) = (each(Crowd.all), each(true, false), each(true, false))
  var state = with_kept_footage()
  for i in 0..10_000 {
    clip = clip_over(crowd.span(i))
    if is_disputed {
      state.disputes.insert("{i}", wordy_dispute(clip))
    } else {
      state.clips.insert("{i}", clip)
    }
  }

  expect free_quickly(state, by_release) == if crowd is :on_half { 1_000 } else { 0 }
}

test "a turn or an upload expires fewer segments only if it has to read many holds for each" {
  (later, by_turn, by_upload) = each((0, 100, 25), (50, 100, 25), (1_000, 10, 1))
  var state = with_kept_footage(), tx = saved_state.fake_tx("", Moment.epoch())
  for id, segment in state.segments.all().to_map() {
    state.segments.put(id, Segment { ..segment, host: "ann", is_kept: false })
  }

  // None needs any footage: those that overlap it were withdrawn before it arrived.
  (beside, over) = (Span { start: 0, end: 10 }, Span { start: 0, end: (1 << 30) + 1 })
  for i in 0..2_000 {
    state.holds.insert(
      "{i}",
      if i < later { wordy_hold(beside, 2_000) } else { wordy_hold(over, 0) },
    )
  }

  expire_within(edit state, edit tx, due_segments(state, tx.now, "").items, expiry_budget)
  expect state.segments.size() == 2_000 - by_turn

  make_room(edit state, edit tx, "ann", 64 << 20)
  expect state.segments.size() == 2_000 - by_turn - by_upload
}

test "footage is checked quickly, wherever its stream's 2,000 holds are, and whenever they began" {
  set_time_limit(2m)
  (crowd, upload_count, by_release) = (each(Crowd.all), each(0, 500, 2_000), each(true, false))
  var state = with_kept_footage()
  for i in 0..2_000 {
    state.holds.insert("{i}", wordy_hold(crowd.span(i), upload_count))
  }

  expect free_quickly(state, by_release)
    == if crowd is :on_half { min(upload_count, 1_000) } else { 0 }
}

// Some of the stretch that `with_kept_footage` has.
fn drawn_span() -> Span {
  from = 100_000 + Sim.below(2_000)
  Span { start: from, end: from + 1 + Sim.below([5, 200, 2_000][Sim.below(3)]) }
}

test "releases free just what's unneeded, in turns that don't grow with the holds that end" (
  run: u8,
) {
  set_time_limit(2m)
  var state = with_kept_footage(), tx = saved_state.fake_tx("", Moment.epoch())
  var needs = List<(Span, Int)>()
  for i in 0..run % 8 {
    clip = clip_over(drawn_span())
    (kind, upload_count) = (Sim.below(3), Sim.below(2_001))
    needs.push((clip.span, if kind == 0 { upload_count } else { 2_000 }))
    match kind {
      0 => state.holds.insert("{i}", wordy_hold(clip.span, upload_count))
      1 => state.clips.insert("{i}", clip)
      else => state.disputes.insert("{i}", wordy_dispute(clip))
    }
  }

  ended = List.filled_by(1 + Sim.below(300), _ => drawn_span())
  for i, span in ended {
    state.holds.insert("ended {i}", Hold { ..wordy_hold(span, 2_000), held_until: tx.now })
  }

  // Footage that no hold had would have expired by itself, unless its time isn't up.
  for (id, segment) in state.segments.all().to_list() {
    if not ended.any(span => span.overlaps(segment.span)) {
      state.segments.put(id, Segment { ..segment, expires_at: tx.now + 1h, is_kept: false })
    }
  }

  // Later holds end while the first ones are being released.
  var turns = 0
  loop {
    end_holds(edit state, edit tx, due_holds(state, tx.now, "").items)
    key = due_release(state, tx.now, "").items.first() else break
    continue_release(edit state, edit tx, key)
    turns += 1
  }

  for i in 0..2_000 {
    moment = 100_000 + i
    is_needed = needs.any(((span, count)) => span.start <= moment < span.end and i < count)
    was_released = ended.any(span => span.start <= moment < span.end)
    expect state.segments.has("{i}") == (is_needed or not was_released)
  }

  expect turns <= (2_000 - state.segments.size()) / 25 + 30
}

// Ends a need for some footage, by closing its dispute or withdrawing its clip.
fn end_need(support: TestClient, path: Str) {
  if path.starts_with("/disputes") {
    expect close_dispute(support, path).status() == 200
  } else {
    expect support.delete(path).status() == 204
  }
}

test "a host's live uploads aren't held up by releases, however many there are" with scenarios {
  set_time_limit(5m)
  (count, is_disputed) = (each(1, 5, 40), each(true, false))
  without_holds(() => {
    (studio, sue) = ann_and_sue()
    record(studio.main, List.filled_by(1_001, at => at))
    var needs = List<Text>()
    for i in 0..count {
      clip = studio.mark("tea", i * 1_000 / count, (i + 1) * 1_000 / count)
      needs.push(if is_disputed { open_dispute(sue, clip) } else { clip })
      if is_disputed { end_need(sue, clip) }
    }

    let_footage_expire()
    live = go_live(studio.host)
    scenarios.set_disk_fault(:slow(10ms))  // as a spinning disk is
    _ = tasks.all(
      () => {
        for path in needs { end_need(sue, path) }
      },
      () => {
        wait(100ms)

        // One takes about 50 ms by itself.
        expect_quick_uploads(live.main, from: 0, count: 20, limit: 250ms, pause: 100ms)
      },
    )

    wait(10s)
    expect stored_rows("segments").size == 20
  })
}

test "after downtime, a host's live uploads aren't held up by their overdue footage"
    with scenarios {
  set_time_limit(5m)
  with_server(() => {
    studio = new_studio("ann")
    (live, clip) = (go_live(studio.host), studio.mark("tea", 0, 10))
    record(studio.main, List.filled_by(1_011, at => at))
    kill()
    move_clock(72h)
    scenarios.set_disk_fault(:slow(10ms))
    start([])
    expect_quick_uploads(live.main, from: 0, count: 20, limit: 250ms, pause: 200ms)

    wait(20s)
    expect stored_rows("segments").size == 10 + 20
    expect anonymous().get(clip).int_at("playlist.covered_ms") == 10
  })
}

test "no backlog holds up a host's live uploads, however it arose and however slow the disk is"
    with scenarios {
  set_time_limit(5m)

  // Of 600 segments, this many are in clips that have just been withdrawn.
  (released, was_down) = each((0, false), (300, false), (300, true), (600, true))
  sync = each(10ms, 40ms)
  without_holds(() => {
    studio = new_studio("ann")
    live = go_live(studio.host)
    record(studio.main, List.filled_by(released + 1, at => at))
    clips = List.filled_by(released / 25, i => studio.mark("tea", 25 * i, 25 * (i + 1)))
    let_footage_expire()
    record(studio.spare, List.filled_by(600 - released + 1, at => 1_000 + at))
    for clip in clips { expect studio.host.delete(clip).status() == 204 }

    if was_down { kill() }
    scenarios.set_disk_fault(:slow(sync))
    move_clock(72h)
    if was_down { start([]) }

    // One takes about five syncs by itself.
    expect_quick_uploads(live.main, from: 0, count: 20, limit: sync * 15, pause: 100ms)

    wait(30s)
    expect stored_rows("segments").size == 20
  })
}

test "expiry keeps up with a host's uploads, however fast they come and whoever else is overdue"
    with scenarios {
  set_time_limit(5m)
  with_server(() => {
    (bo, ann) = (new_studio("bo"), new_studio("ann"))
    record(bo.main, List.filled_by(501, at => at))
    record(ann.main, List.filled_by(201, at => at))
    live = go_live(ann.host)
    kill()
    move_clock(72h)
    start([])

    _ = tasks.map_index(200, at => record(live.main, [at, at + 1]))
    expect preview(ann.host, ann.stream, 0, 200).int_at("covered_ms") == 0
  })
}

test "a release that deletes nothing doesn't wait for its turn again" with scenarios {
  without_holds(() => {
    studio = new_studio("ann")
    record(studio.main, List.filled_by(301, at => at))
    (clip, _) = (studio.mark("tea", 0, 300), studio.mark("wok", 0, 300))
    let_footage_expire()
    expect studio.host.delete(clip).status() == 204
    wait(500ms)
    expect stored_rows("releases").is_empty()
  })
}

test "held corrections that free nothing are soon done with, and don't slow another host's release"
    with scenarios {
  set_time_limit(5m)
  moves_on = each(false, true)
  with_day_holds(() => {
    (ann, bo) = (new_studio("ann"), new_studio("bo"))
    (clip, withdrawn) = (ann.mark("tea", 0, 600), bo.mark("wok", 0, 200))
    record(ann.main, List.filled_by(601, at => at))
    record(bo.main, List.filled_by(201, at => at))
    pass(2h)
    for at in 1..=300 {
      expect correct_clip(ann.host, clip, if moves_on { at } else { 1 }, 600).status() == 200
      if not moves_on or at == 300 { expect correct_clip(ann.host, clip, 0, 600).status() == 200 }
    }

    expect bo.host.delete(withdrawn).status() == 204
    scenarios.set_disk_fault(:slow(5ms))  // so that each turn takes time
    move_clock(24h)
    wait(3s)
    expect stored_rows("segments").size == 600
    expect stored_rows("holds").is_empty() and stored_rows("releases").is_empty()
    expect anonymous().get(clip).json_at("playlist.gaps") == "[]"
  })
}
