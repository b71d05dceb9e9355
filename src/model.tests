// Takes generated steps on the real server and on plain lists, and compares them after each one.
// The model shares only `playlist.build` with the server, which playlist.tests checks by itself.
import codec
import json
import sim
import server/scenarios {
  TestClient, anonymous, count_files_containing, kill, move_clock, power_loss, start, stored_rows,
  wait,
}
import ./playlist { Piece }
import ./scene {
  Damage, Studio, close_dispute, correct_clip, damage_video, held, hire, is_refused, listed,
  logged_in, new_studio, open_dispute, preview, received_at, restore_clip, send, send_bytes,
  set_free_space, with_settings,
}
import ./timeline { Encoder, Span }

with scenarios

// The timeline is short, so that stretches often overlap, touch or coincide.
const moments = 12

data Stretch { stream: Int, span: Span }

data Upload {
  id: Text,
  encoder: Encoder,
  stretch: Stretch,
  video: Text,
  sent_at: Moment,
  answered_at: Moment,
  days_left: Int = 3,
}

data Pitch { path: Text, stretch: Stretch }

data Held {
  clip: Pitch,
  footage: List<Upload>,
  days_left: Int,
  is_taken_down: Bool,
  corrected_clip: Text? = none,  // its path
}

data Case {
  path: Text,
  stretch: Stretch,
  evidence: List<Upload>,
  earlier: List<Upload> = [],
  corrected_clip: Text? = none,
}

type Model {
  studios: List<Studio>,
  support: TestClient,
  hold_days: Int,
  is_disk_full: Bool = false,
  stored: List<Upload> = [],
  expired: List<Upload> = [],
  clips: List<Pitch> = [],  // the live ones
  holds: List<Held> = [],
  disputes: List<Case> = [],  // the open ones
}

fn Stretch.meets(self, other: Stretch) -> Bool {
  @stream == other.stream
    and any moment in @span.start..@span.end { other.span.start <= moment < other.span.end }
}

// Most of them are in the first of the two streams.
fn random_stretch(longest: Int) -> Stretch {
  from = Sim.below(moments)
  span = Span { start: from, end: min(from + 1 + Sim.below(longest), moments) }
  Stretch { stream: Sim.below(4) / 3, span }
}

fn server_time() -> Moment { Moment.from_ms(scenarios.checkpoint().at) }

// An encoder may send a video under the same idempotency key each time.
fn Model.send(self, encoder: Encoder, stretch: Stretch, video: Str) -> scenarios.Reply {
  studio = @studios[stretch.stream]
  sender = if encoder is :main { studio.main } else { studio.spare }
  key = if Sim.below(2) == 0 { codec.hex(video) } else { "" }
  reply = send_bytes(
    sender.with_header("idempotency-key", key),
    stretch.span.start,
    stretch.span.end,
    video,
  )
  if reply.status() is 200 | 201 {
    expect @support.get("{@stream_path(stretch)}/segments/{reply.text_at("id")}").body == video
  }

  reply
}

// This changes nothing in the lists, whether or not the video was damaged.
fn Model.resend(self) {
  if @stored.is_empty() { return }
  upload = @stored[Sim.below(@stored.size)]
  if Damage.all.get(Sim.below(4)) is some(damage) { damage_video(upload.video, damage) }
  if Sim.below(2) == 0 {
    expect is_refused(@send(upload.encoder, upload.stretch, "<other>"), 409, "overlap")
  }

  reply = @send(upload.encoder, upload.stretch, upload.video)
  expect reply.status() == 200 and reply.text_at("id") == upload.id
}

fn Model.upload(edit self) {
  (stretch, encoder) = (random_stretch(longest: 3), Encoder.all[Sim.below(2)])
  video = "<video {@stored.size + @expired.size}>"
  sent_at = server_time()
  reply = @send(encoder, stretch, video)
  if @stored.any(it => it.encoder == encoder and it.stretch.meets(stretch)) {
    expect reply.status() == 409
  } else {
    expect reply.status() == 201
    id = reply.text_at("id")
    @stored.push(Upload { id, encoder, stretch, video, sent_at, answered_at: server_time() })
  }
}

// Whether the stretch has a moment of a takedown that's before the end of some of its footage.
fn Model.is_taken_down(self, stretch: Stretch) -> Bool {
  any start in stretch.span.start..stretch.span.end {
    moment = Stretch { ..stretch, span: Span { start, end: start + 1 } }
    @holds.any(hold => {
      hold.is_taken_down
        and hold.clip.stretch.meets(moment)
        and hold.footage.any(it => start < it.stretch.span.end)
    })
  }
}

fn Model.mark(edit self) {
  stretch = random_stretch(longest: 8)
  reply = @studios[stretch.stream].try_to_mark("tea", stretch.span.start, stretch.span.end)
  if @is_taken_down(stretch) {
    expect is_refused(reply, 409, "taken_down")
  } else {
    @clips.push(Pitch { path: "/clips/{reply.text_at("id")}", stretch })
  }
}

fn Model.correct(edit self) {
  if @clips.is_empty() { return }
  at = Sim.below(@clips.size)
  Pitch { path, stretch: earlier } = copy @clips[at]
  later = Stretch { ..earlier, span: random_stretch(longest: 8).span }
  reply = correct_clip(@studios[later.stream].host, path, later.span.start, later.span.end)
  for start in later.span.start..later.span.end {
    moment = Stretch { ..later, span: Span { start, end: start + 1 } }
    if @is_taken_down(moment) and not moment.meets(earlier) {
      expect is_refused(reply, 409, "taken_down")
      return
    }
  }

  expect reply.status() == 200
  @clips[at].stretch = later
  footage = @stored.filter(it => it.stretch.meets(earlier))
  if @hold_days > 0 and footage.any(it => not it.stretch.meets(later)) {
    clip = Pitch { path: listed(@support.get("/withdrawn?product=tea"))[0], stretch: earlier }
    @holds.push(Held {
      clip,
      footage,
      days_left: @hold_days,
      is_taken_down: false,
      corrected_clip: path,
    })
  }
}

fn Model.withdraw(edit self) {
  if @clips.is_empty() { return }
  clip = @clips.remove(Sim.below(@clips.size))
  is_taken_down = Sim.below(2) == 0
  client = if is_taken_down { @support } else { @studios[clip.stretch.stream].host }
  expect client.delete(clip.path).status() == 204
  footage = @stored.filter(it => it.stretch.meets(clip.stretch))
  @holds.push(Held { clip, footage, days_left: @hold_days, is_taken_down })
}

fn Model.restore(edit self) {
  if @holds.is_empty() { return }
  (at, by_support) = (Sim.below(@holds.size), Sim.below(2) == 0)
  clip = @holds[at].clip
  client = if by_support { @support } else { @studios[clip.stretch.stream].host }
  reply = restore_clip(client, clip.path)
  if by_support and not @holds[at].is_taken_down {
    expect is_refused(reply, 403, "wrong_role")
  } else if not by_support and (@holds[at].is_taken_down or @is_taken_down(clip.stretch)) {
    expect is_refused(reply, 409, "taken_down")
  } else if @holds[at].corrected_clip is not none {
    expect is_refused(reply, 409, "corrected")
  } else {
    expect reply.status() == 200
    @clips.push(@holds.remove(at).clip)
  }
}

// What the clip's held corrections have now, apart from this footage.
fn Model.earlier_footage(self, clip: Pitch, footage: [Upload]) -> List<Upload> {
  corrections = @holds.filter(hold => hold.corrected_clip == clip.path)
  had = corrections.flat_map(hold => hold.footage.map(it => it.id))
  @stored.filter(upload => had.has(upload.id) and not footage.any(it => it.id == upload.id))
}

fn Model.dispute(edit self) {
  if @clips.is_empty() { return }
  clip = @clips[Sim.below(@clips.size)]
  path = open_dispute(@support, clip.path)
  earlier = @earlier_footage(clip, @stored.filter(it => it.stretch.meets(clip.stretch)))
  @disputes.push(Case { path, stretch: clip.stretch, evidence: @stored, earlier })
}

fn Model.dispute_held(edit self) {
  if @holds.is_empty() { return }
  hold = @holds[Sim.below(@holds.size)]
  path = open_dispute(@support, hold.clip.path)
  @disputes.push(Case {
    path,
    stretch: hold.clip.stretch,
    evidence: hold.footage,
    earlier: @earlier_footage(hold.clip, hold.footage),
    corrected_clip: hold.corrected_clip,
  })
}

fn Model.close(edit self) {
  if @disputes.is_empty() { return }
  dispute = @disputes.remove(Sim.below(@disputes.size))
  expect close_dispute(@support, dispute.path).status() == 200
}

fn Model.pass_two_days(edit self) {
  move_clock(48h)
  for edit upload in @stored { upload.days_left -= 2 }
  for edit hold in @holds { hold.days_left -= 2 }

  // A session lasts 30 days, and a run may take longer.
  @support = logged_in("sue")
  for edit studio in @studios { studio.host = logged_in(studio.host.name) }
}

fn Model.expire(edit self) {
  @holds.retain(hold => hold.days_left > 0)
  needed = @clips.map(it => it.stretch) + @disputes.map(it => it.stretch)
  for upload in replace(edit @stored, []) {
    is_held = @holds.any(hold => hold.footage.any(it => it.id == upload.id))
      or @disputes.any(case => case.earlier.any(it => it.id == upload.id))
    if upload.days_left > 0 or is_held or needed.any(it => it.meets(upload.stretch)) {
      @stored.push(upload)
    } else {
      @expired.push(upload)
    }
  }
}

// The JSON for the playlist of a stretch, when these are all of the uploads.
fn playlist_json(uploads: [Upload], stretch: Stretch, path: Str) -> Text {
  own = uploads.filter(it => it.stretch.stream == stretch.stream).sorted_by(it => it.encoder.name)
  offered = own.map(it => Piece { id: it.id, encoder: it.encoder, span: it.stretch.span })
  built = playlist.build(stretch.span, offered)
  covered = stretch.span.end - stretch.span.start - built.gaps.sum(gap => gap.end - gap.start)
  switches = max(built.pieces.chunks_by(piece => piece.encoder).size - 1, 0)
  segments = built.pieces.map(it => {
    "\{\"encoder\":\"{it.encoder.name}\",{times(it.span)},\"url\":\"{path}/segments/{it.id}\"}"
  })

  gaps = built.gaps.map(gap => "\{{times(gap)}}")
  "\{\"covered_ms\":{covered},\"switches\":{switches},"
    + "\"segments\":[{segments.join(",")}],\"gaps\":[{gaps.join(",")}]}"
}

fn times(span: Span) -> Text { "\"start_ms\":{span.start},\"end_ms\":{span.end}" }

fn Model.stream_path(self, stretch: Stretch) -> Text {
  "/streams/{@studios[stretch.stream].stream}"
}

// A held clip is read as a dispute is.
fn Model.cases(self) -> List<Case> {
  @disputes + @holds.map(it => Case {
    path: held(it.clip.path),
    stretch: it.clip.stretch,
    evidence: it.footage,
  })
}

fn Model.expect_same_holds(self) {
  latest_first = @holds.reversed().map(it => it.clip)
  expect listed(@support.get("/withdrawn?product=tea")) == latest_first.map(it => it.path)
  for stream, studio in @studios {
    expect listed(studio.host.get("/streams/{studio.stream}/withdrawn"))
      == latest_first.filter(it => it.stretch.stream == stream).map(it => it.path)
  }

  for hold in @holds {
    expect anonymous().get(hold.clip.path).status() == 404
    for upload in hold.footage {
      expect anonymous().get("{hold.clip.path}/segments/{upload.id}").status() == 404
    }
  }
}

fn Model.expect_same_playlists(self) {
  for clip in @clips {
    expect anonymous().get(clip.path).json_at("playlist")
      == playlist_json(@stored, clip.stretch, clip.path)
  }

  for case in @cases() {
    expect @support.get(case.path).json_at("playlist")
      == playlist_json(case.evidence, case.stretch, @stream_path(case.stretch))
  }

  stretch = random_stretch(longest: moments)
  studio = @studios[stretch.stream]
  expect preview(studio.host, studio.stream, stretch.span.start, stretch.span.end).body
    == playlist_json(@stored, stretch, @stream_path(stretch))
}

// Support is led to every upload that a disputed or held clip had, and to no other.
fn Model.expect_same_footage(self, case: Case) {
  reply = @support.get(case.path)
  @expect_list(reply, "footage", case.evidence.filter(it => it.stretch.meets(case.stretch)))
  if case.path.starts_with("/disputes") {
    @expect_list(reply, "earlier_footage", case.earlier)
    expect reply.json_at("dispute.corrected_clip")
      == (case.corrected_clip.map(path => json.quote(path.trim_prefix("/clips/"))) else "null")
  }
}

fn Model.expect_list(self, reply: scenarios.Reply, list: Str, had: [Upload]) {
  expect reply.int_at("{list}.size") == had.size
  for at, upload in had.sorted_by(it => (it.stretch.span.start, it.encoder is :spare)) {
    item = "{list}.{at}"
    expect reply.text_at("{item}.encoder") == upload.encoder.name
    expect reply.int_at("{item}.start_ms") == upload.stretch.span.start
    expect reply.int_at("{item}.end_ms") == upload.stretch.span.end
    expect upload.sent_at <= received_at(reply, at, list) <= upload.answered_at
    expect @support.get(reply.text_at("{item}.url")).body == upload.video
  }
}

// A restart may come before the background jobs have followed up on the last step.
fn Model.settle_and_compare(edit self) {
  // If a sync finds the disk full, the store saves nothing after its next start until it has room
  // to copy its journal.
  if not @is_disk_full and Sim.below(6) == 0 {
    if Sim.below(2) == 0 { kill() } else { power_loss() }
    start([])
  }

  wait(5s)
  @expire()
  expect stored_rows("segments").size == @stored.size and stored_rows("releases").is_empty()
  @expect_same_playlists()
  @expect_same_holds()
  for case in @cases() { @expect_same_footage(case) }
}

fn Model.expect_same_video(self) {
  wait(1m)
  for upload in @stored {
    expect @support.get("{@stream_path(upload.stretch)}/segments/{upload.id}").body == upload.video
  }

  for upload in @expired { expect count_files_containing(upload.video) == 0 }
}

fn compare_steps(hold_days: Int, count: Int, step: fn(edit Model)) {
  with_settings(["HOLD={hold_days}d"], () => {
    var model = Model {
      studios: [new_studio("ann"), new_studio("bo")],
      support: hire("sue", "support").client,
      hold_days,
    }

    for _ in 0..count {
      step(edit model)
      model.settle_and_compare()
    }

    model.expect_same_video()

    // Every run ends with all of its footage past its time, and then ends each need for it.
    for _ in 0..2 { model.pass_two_days() }
    model.settle_and_compare()
    while not model.clips.is_empty() or not model.disputes.is_empty() {
      if not model.clips.is_empty() and Sim.below(3) > 0 { model.withdraw() } else { model.close() }
      model.settle_and_compare()
    }

    while not model.holds.is_empty() {
      model.pass_two_days()
      model.settle_and_compare()
    }

    expect model.stored.is_empty()
    model.expect_same_video()
  })
}

test "the server agrees with plain lists, after any order of steps and restarts" (run: u8) {
  set_time_limit(5m)
  compare_steps([0, 3, 5, 7][run % 4], 38, model => match Sim.below(22) {
    0..=4 => model.upload()
    5 | 6 => model.mark()
    7 | 8 => model.withdraw()
    9 | 10 => model.dispute()
    11 => model.close()
    12 => model.dispute_held()
    13 | 14 => model.restore()
    15..=17 => model.correct()
    18 | 19 => model.resend()
    else => model.pass_two_days()
  })
}

test "the server agrees with plain lists, when a few clips are often corrected and disputed" (
  run: u8,
) {
  set_time_limit(5m)
  compare_steps([3, 5][run % 2], 20, model => {
    if model.clips.size <= run % 3 / 2 { model.mark() }
    model.upload()
    match Sim.below(12) {
      0..=4 => model.correct()
      5 | 6 => model.dispute()
      7 => model.dispute_held()
      8 => model.withdraw()
      9 => model.close()
      else => model.pass_two_days()
    }
  })
}

// Whatever it saved for each hold, enough holds would use up the store's reserve.
test "on a full disk, the end of a hold frees the same footage, and saves nothing for the hold" (
  run: u8,
) {
  set_time_limit(5m)
  var steps = 0
  compare_steps([3, 5][run % 2], 16, model => {
    steps += 1
    if steps <= 8 {
      if Sim.below(2) == 0 { model.mark() }
      model.upload()
      return model.correct()
    }

    if not model.is_disk_full { set_free_space(0) }
    model.is_disk_full = true
    match Sim.below(8) {
      0 => model.dispute()
      1 => model.dispute_held()
      2 | 3 => model.withdraw()
      4 => model.close()
      else => {
        rows = stored_rows("holds")
        model.pass_two_days()
        wait(5s)
        expect stored_rows("holds") == rows
      }
    }
  })
}
