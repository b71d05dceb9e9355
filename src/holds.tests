// Withdrawals and restores. takedowns.tests and corrections.tests have the other kinds of hold.
import tasks
import time
import server/scenarios { Reply, anonymous, kill, move_clock, start, stored_rows, wait }
import ./scene {
  Studio, ann_and_sue, close_dispute, expect_gone, expect_quick_uploads, footage_of, go_live, held,
  hire, is_refused, listed, logged_in, new_studio, open_dispute, pass, record, restore_clip,
  signed_up, try_to_dispute, watch, with_day_holds,
}

with scenarios

fn time_at(reply: Reply, path: Str) -> Moment {
  time.parse(reply.text_at(path)) else panic("it isn't a time")
}

test "its host and support can play a withdrawn clip until the time that was set at its withdrawal" {
  with_day_holds(() => {
    (studio, sue) = ann_and_sue()
    clip = studio.mark("tea", 1_000, 9_000)
    record(studio.main, [0, 4_000])
    record(studio.spare, [0, 4_000, 7_000])
    record(studio.spare, [9_000, 12_000])
    pass(2h)
    live = anonymous().get(clip)
    expect studio.host.delete(clip).status() == 204
    for url in [
      clip,
      live.text_at("playlist.segments.0.url"),
      live.text_at("playlist.segments.1.url"),
    ] {
      expect anonymous().get(url).status() == 404
    }

    start(["HOLD=1h"])
    pass(23h)
    for client in [studio.host, sue] {
      expect client.delete(clip).status() == 404
      reply = client.get(held(clip))
      expect reply.json_at("clip") == live.json_at("clip")
        and reply.json_at("taken_down") == "false"
      expect time_at(reply, "held_until") - time_at(reply, "withdrawn_at") == 24h
      expect watch(client, reply) == "<ann-spare 0-4000><ann-spare 4000-7000>"
      expect reply.int_at("playlist.covered_ms") == 6_000 and reply.int_at("playlist.switches") == 0
      expect reply.json_at("playlist.gaps") == `[{"start_ms":7000,"end_ms":9000}]`
      expect footage_of(client, held(clip)) == [
        "main 0-4000 <ann-main 0-4000>",
        "spare 0-4000 <ann-spare 0-4000>",
        "spare 4000-7000 <ann-spare 4000-7000>",
      ]
    }

    move_clock(
      time_at(sue.get(held(clip)), "held_until") - Moment.from_ms(scenarios.checkpoint().at)
    )
    expect_gone(studio, sue, clip)
    wait(10s)
    expect stored_rows("segments").is_empty()
  })
}

// Returns the clip, and a link that a shopper was given to the spare's segment.
fn withdraw_between_uploads(studio: Studio) -> (Text, Text) {
  clip = studio.mark("tea", 0, 8_000)
  record(studio.spare, [0, 4_000])
  link = anonymous().get(clip).text_at("playlist.segments.0.url")
  expect studio.host.delete(clip).status() == 204
  record(studio.main, [0, 8_000])
  (clip, link)
}

test "a held clip neither shows nor keeps later uploads" {
  with_day_holds(() => {
    studio = new_studio("ann")
    (clip, _) = withdraw_between_uploads(studio)
    for _ in 0..2 {
      reply = studio.host.get(held(clip))
      expect watch(studio.host, reply) == "<ann-spare 0-4000>"
      expect reply.json_at("playlist.gaps") == `[{"start_ms":4000,"end_ms":8000}]`
      expect footage_of(studio.host, held(clip)) == ["spare 0-4000 <ann-spare 0-4000>"]
      pass(2h)
      expect stored_rows("segments").size == 1
    }
  })
}

test "a dispute about a held clip has the footage from its withdrawal, and outlasts the hold" {
  with_day_holds(() => {
    (studio, sue) = ann_and_sue()
    (clip, _) = withdraw_between_uploads(studio)
    undisputed = studio.host.get(held(clip))
    opened = try_to_dispute(sue, clip)
    expect opened.status() == 201 and studio.host.get(held(clip)).body == undisputed.body

    dispute = "/disputes/{opened.text_at("id")}"
    evidence = sue.get(dispute)
    for part in ["playlist", "footage"] {
      expect evidence.json_at(part) == undisputed.json_at(part)
    }

    pass(48h)
    expect studio.host.get(held(clip)).status() == 404 and sue.get(dispute).body == evidence.body
    expect watch(sue, evidence) == "<ann-spare 0-4000>"
    expect footage_of(sue, dispute) == ["spare 0-4000 <ann-spare 0-4000>"]

    expect close_dispute(sue, dispute).status() == 200
    wait(10s)
    expect stored_rows("segments").is_empty()
  })
}

test "a restored clip is live as before, and withdrawing it again starts a new hold" {
  with_day_holds(() => {
    (studio, sue) = ann_and_sue()
    (clip, link) = withdraw_between_uploads(studio)
    written = sue.get(held(clip)).json_at("clip")
    expect restore_clip(hire("bo", "host").client, clip).status() == 404
    expect is_refused(restore_clip(sue, clip), 403, "wrong_role")
    restored = restore_clip(studio.host, clip)
    expect restored.status() == 200 and restored.body == written
    expect restore_clip(studio.host, clip).status() == 404

    live = anonymous().get(clip)
    expect watch(anonymous(), live) == "<ann-main 0-8000>" and live.json_at("playlist.gaps") == "[]"
    expect anonymous().get(link).body == "<ann-spare 0-4000>"
    for path in ["/withdrawn?product=tea", "/streams/{studio.stream}/withdrawn"] {
      expect listed(sue.get(path)).is_empty()
    }

    pass(20h)
    expect studio.host.delete(clip).status() == 204
    pass(10h)
    expect footage_of(sue, held(clip))
      == ["main 0-8000 <ann-main 0-8000>", "spare 0-4000 <ann-spare 0-4000>"]
  })
}

test "a clip that's withdrawn straight after its restore gets a whole new hold" {
  with_day_holds(() => {
    studio = new_studio("ann")
    (clip, _) = withdraw_between_uploads(studio)
    for _ in 0..3 {
      pass(23h)
      expect restore_clip(studio.host, clip).status() == 200
      expect studio.host.delete(clip).status() == 204
    }

    expect watch(studio.host, studio.host.get(held(clip))) == "<ann-spare 0-4000>"
    pass(24h)
    expect stored_rows("segments").is_empty() and stored_rows("holds").is_empty()
  })
}

test "a dispute doesn't stop a restore, and isn't changed by it" {
  with_day_holds(() => {
    (studio, sue) = ann_and_sue()
    (clip, _) = withdraw_between_uploads(studio)
    dispute = open_dispute(sue, clip)
    evidence = sue.get(dispute).body
    expect restore_clip(studio.host, clip).status() == 200 and sue.get(dispute).body == evidence
  })
}

test "whatever fails, a clip that's restored, disputed and withdrawn at once is never lost" {
  set_time_limit(5m)
  with_day_holds(() => {
    (studio, sue) = ann_and_sue()
    (clip, _) = withdraw_between_uploads(studio)
    pass(2h)
    (_, _, opened) = simulate(
      () => tasks.all(
        () => restore_clip(studio.host, clip),
        () => studio.host.delete(clip),
        () => try_to_dispute(sue, clip),
      )
    )

    wait(2m)
    expect opened.end is not :status(404)
    found = [sue.get(clip), sue.get(held(clip))].filter(reply => reply.status() == 200)
    expect found.size == 1 and watch(sue, found[0]) == "<ann-spare 0-4000>"
  })
}

test "held clips are listed by product and by stream, with the latest withdrawal first" {
  with_day_holds(() => {
    (ann, bo) = (new_studio("ann"), new_studio("bo"))
    sue = hire("sue", "support").client
    (a, b, c) = (ann.mark("tea", 0, 10), ann.mark("wok", 0, 10), ann.mark("tea", 0, 10))
    d = bo.mark("tea", 0, 10)
    expect bo.host.delete(bo.mark("teapot", 0, 10)).status() == 204
    for (studio, clip) in [(ann, c), (bo, d), (ann, b), (ann, a)] {
      expect studio.host.delete(clip).status() == 204
      move_clock(-2m)  // The order doesn't depend on the clock.
    }

    first = sue.get("/withdrawn?product=tea&limit=2")
    second = sue.get("/withdrawn?product=tea&limit=2&from={first.text_at("next")}")
    expect listed(first) == [a, d] and listed(second) == [c] and second.json_at("next") == "null"
    for client in [ann.host, sue] {
      expect listed(client.get("/streams/{ann.stream}/withdrawn")) == [a, b, c]
    }

    for clip in [c, a] { expect restore_clip(ann.host, clip).status() == 200 }
    live = anonymous().get("/clips?product=tea")
    expect [0, 1].map(at => "/clips/{live.text_at("items.{at}.id")}") == [c, a]
  })
}

test "only support lists a product's held clips, and only they or its host see a stream's" {
  with_day_holds(() => {
    (ann, bo) = (new_studio("ann"), hire("bo", "host").client)
    others = [signed_up("cy").client, logged_in("admin")]
    clip = ann.mark("tea", 0, 10)
    expect ann.host.get(held(clip)).status() == 404
    expect ann.host.delete(clip).status() == 204

    (by_product, by_stream) = ("/withdrawn?product=tea", "/streams/{ann.stream}/withdrawn")
    expect is_refused(ann.host.get(by_product), 403, "wrong_role")
    expect bo.get(by_stream).status() == 404 and bo.get(held(clip)).status() == 404
    for path in [held(clip), by_stream, by_product] {
      expect anonymous().get(path).status() == 401
      for other in others { expect is_refused(other.get(path), 403, "wrong_role") }
    }
  })
}

test "with HOLD=0 a withdrawn clip is gone at once, even if it had been held before" {
  was_held = each(false, true)
  with_day_holds(() => {
    (studio, sue) = ann_and_sue()
    record(studio.main, [0, 10])
    clip = studio.mark("tea", 0, 10)
    pass(2h)
    if was_held { expect studio.host.delete(clip).status() == 204 }
    start(["HOLD=0"])
    if was_held { expect restore_clip(studio.host, clip).status() == 200 }

    expect studio.host.delete(clip).status() == 204
    expect_gone(studio, sue, clip)
    wait(1s)
    expect stored_rows("segments").is_empty()
  })
}

test "2,000 holds that end while the server is down are gone at once, and hold up no upload" {
  set_time_limit(10m)
  with_day_holds(() => {
    (studio, sue) = ann_and_sue()
    live = go_live(studio.host)
    for encoder in [studio.main, studio.spare] { record(encoder, List.filled_by(2_001, at => at)) }
    marked = List.filled_by(2_000, at => studio.mark("tea", at, at + 1))
    for clip in marked { expect studio.host.delete(clip).status() == 204 }
    dispute = open_dispute(sue, marked[7])
    pass(2h)
    expect stored_rows("segments").size == 4_000

    kill()
    move_clock(24h)
    scenarios.set_disk_fault(:slow(10ms))
    start([])
    expect_gone(studio, sue, marked[1_999])
    expect not stored_rows("holds").is_empty()  // So that didn't depend on the job.
    var at = 0
    while not stored_rows("releases").is_empty() {
      expect_quick_uploads(live.main, from: at, count: 200, limit: 250ms, pause: 200ms)
      wait(200ms)
      at += 200
    }

    expect stored_rows("segments").size == 2 + at
    expect footage_of(sue, dispute) == ["main 7-8 <ann-main 7-8>", "spare 7-8 <ann-spare 7-8>"]
  })
}

test "the longest HOLD that can be set still gives a clip that can be read" {
  with_day_holds(() => {
    studio = new_studio("ann")
    start(["HOLD=13000000d"])
    clip = studio.mark("tea", 0, 10)
    expect studio.host.delete(clip).status() == 204
    start([])

    // This is the last year that a Moment can have.
    expect studio.host.get(held(clip)).text_at("held_until").starts_with("+020237-")
  })
}
